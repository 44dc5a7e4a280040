// Makes up a year's transfer students at Larkfield University. The seed is fixed, so that everyone
// sees the same students, and saved trials still apply after a reload.
import csv
import random { Rng }
import ../files/reading
import ../files/sheets { Sheet, Sheets }
import ../rules/records { Degree }

const seed = 7
const student_count = 240

const catalog: Str = embed "catalog.csv"
const requirements: Str = embed "requirements.csv"
const offerings_file: Str = embed "offerings.csv"

// A course that every sending college teaches, under one of `titles`. `like` is the course of ours
// that it really matches, whether or not anyone has noticed.
data Offering { like: Text?, subject: Text, prefix: Text, credits: Int, titles: Text }
Offering is csv.Csv

// `reviewed` is the chance that a course which matches one of ours is on file as that.
table College | title: Str       | share: F64 | reviewed: F64 | first_number: Int {
  cedar       | "Cedar Valley"   | 0.3        | 0.93          | 100
  harbor      | "Harbor City"    | 0.25       | 0.82          | 1010
  juniper     | "Juniper Ridge"  | 0.16       | 0.74          | 140
  millbrook   | "Millbrook Tech" | 0.14       | 0.6           | 210
  prairie     | "Prairie Lakes"  | 0.15       | 0.85          | 1300
}

const given_names =
  "Aaliyah Amir Ana Bao Carlos Chloe Dario Deja Elena Emeka Farah Gabe Hana Imani Ivan Jonah"

const family_names = "Abara Bishop Castillo Dang Eriksen Flores Greene Haddad Ito Kowalski Lund Mensah Nair Okafor Park Reyes Sato"
const grades: List<Text> = ["A", "A", "A-", "B+", "B", "B", "B-", "C+", "C"]

pub fn sheets() -> Sheets {
  offerings = csv.decode<Offering>(offerings_file, ',') catch _ {
    panic("the offerings can't be read")
  }

  var rng = random.new(seed)
  equivalences = make_equivalences(offerings, edit rng)
  empty = Sheets { catalog, requirements, equivalences, transcripts: Sheet.transcripts.header }
  records = reading.read(empty) catch _ { panic("the sample contradicts itself") }
  Sheets { ..empty, transcripts: make_transcripts(offerings, records.degrees, edit rng) }
}

fn College.code_of(self, offerings: [Offering], at: Size) -> Text {
  "{offerings[at].prefix} {@first_number + at}"
}

// These colleges teach the sciences below as a lecture, and a lab that has one of its credits.
const with_labs: List<College> = [:harbor, :millbrook]
const lab_sciences: List<Text> = ["BIOL 111", "BIOL 112", "BIOL 201", "CHEM 121", "PHYS 131"]

fn College.has_lab_for(self, offering: Offering) -> Bool {
  with_labs.has(self) and offering.like is some(code) and lab_sciences.has(code)
}

fn College.title_of(self, offering: Offering) -> Text {
  titles = offering.titles.split(';').list()
  titles[Int(self) % titles.size].trim()
}

fn make_equivalences(offerings: [Offering], edit rng: Rng) -> Text {
  var file = "{Sheet.equivalences.header}\n"
  for college in College.all {
    for at, offering in offerings {
      theirs = college.code_of(offerings, at)
      lab = if college.has_lab_for(offering) { " + {theirs}L" } else { "" }
      course = "{college.title},{theirs}{lab}"
      if offering.like is some(code) and rng.chance(college.reviewed) {
        file.add("{course},{code}\n")
      } else if rng.chance(if offering.subject == "Career skills" { 0.35 } else { 0.65 }) {
        file.add("{course},{reading.elective}\n")
      }
    }
  }

  file
}

fn make_transcripts(offerings: [Offering], degrees: Map<Text, Degree>, edit rng: Rng) -> Text {
  var file = "{Sheet.transcripts.header}\n"
  for number, name in rng.sample(all_names(), student_count) {
    college = College.all[rng.weighted(College.all.map(it => it.share)) else 0]
    major = pick(degrees.keys(), edit rng)

    // Some students began in another major, and took its courses.
    first_major = if rng.chance(0.3) { pick(degrees.keys(), edit rng) } else { major }
    for at in choose_courses(offerings, degrees[major], degrees[first_major], edit rng) {
      offering = offerings[at]
      grade = if rng.chance(0.04) { pick(["C-", "D"], edit rng) } else { pick(grades, edit rng) }
      who = "T{1001 + number},{name},{major},{college.title}"
      (code, title) = (college.code_of(offerings, at), college.title_of(offering))
      has_lab = college.has_lab_for(offering)
      credits = offering.credits - if has_lab { 1 } else { 0 }
      file.add("{who},{code},{title},{offering.subject},{credits},{grade}\n")

      // Now and then a student left before taking the lab.
      if has_lab and (number + at) % 6 != 0 {
        file.add("{who},{code}L,{title} Lab,{offering.subject},1,{grade}\n")
      }
    }
  }

  file
}

// Returns positions in `offerings`: most are aimed at a degree, and a few are taken on a whim.
fn choose_courses(
  offerings: [Offering],
  degree: Degree,
  first_degree: Degree,
  edit rng: Rng,
) -> List<Size> {
  places = rng.sample(degree.places, rng.between(9, 14)) + rng.sample(first_degree.places, 4)
  var wanted = Set<Text>(), chosen = List<Size>()
  for place in places { _ = wanted.add(pick(place.courses, edit rng)) }
  for at, offering in offerings {
    is_taken = if offering.like is some(code) {
      wanted.has(code) or rng.chance(0.04)
    } else {
      rng.chance(0.25)
    }

    if is_taken { chosen.push(at) }
  }

  chosen
}

fn all_names() -> List<Text> {
  given_names.words()
    .list()
    .flat_map(given => family_names.words().map(family => "{given} {family}"))
}

fn pick(choices: [Text], edit rng: Rng) -> Text { choices[rng.below(choices.size)] }

test "the sample can be read, and is the same each time" {
  expect reading.read(sheets()).students.size == 240
  expect sheets() == sheets()
}
