# Reviews

## 2027-01-09, at 96be3ed

I read the code, and ran the built page in Chromium with files of my own. I tried duplicates that
meet sets, electives and each other, lab titles, odd names through the download and back, the same
transcript twice, Stop all and Undo, two tabs, replacing files and going back, 6 MB of files, and up
to 3,000 students or 12 sets each. I also ran 4,000 drawn colleges, full of ties, sets and
duplicates, through five trials each. Nothing panicked, no trial met fewer requirements, and every
trial's totals matched a fresh audit's.

Figures are required, elective, surplus and refused, in that order.

### Bugs

**1. Composition gets credit twice, if the duplicate is also in a set that counts as something else.**

- *Input.* The ticket's files, where Ada has Elm's ENG 1 (3 credits) and Oak's WRI 10 (4), and both
  count as ENGL 101. She also passed Elm's ENG 2 (Verse, English, 3 credits, A). Add the line
  `Elm,ENG 1 + ENG 2,ENGL 150`.
- *Right.* ENG 1 is refused as "Duplicate of Oak WRI 10", so at least 3 credits are refused. The
  ticket and README.md both say that each of the others is refused. README.md spares a duplicate that
  a requirement needs, and a losing set's course that's in a winning set. Here ENG 1 loses by itself,
  and its set beats nobody and meets no requirement.
- *Seen.* 4, 6, 0, 0, and ENG 1 reads "Elective, Not needed as ENGL 101 or ENGL 150". With `ELECTIVE`
  on that line it's 4, 3, 0, 3. If this is meant, it's a rule that the owner hasn't been asked about.

**2. Sets make every Try many times slower than README.md says.**

- *Input.* For k from 1 to n, the catalog has SCI k, LEC k and LAB k, and the equivalences are
  `Elm,B k + L k,SCI k`, `Elm,B k,LEC k` and `Elm,L k,LAB k`. Nursing needs 4 of the SCI courses (3
  if n is 3), needs 4 of all those courses, and has 30 elective credits. Each of 2,500 students
  passed every B k (3 credits) and L k (1), and five more courses that look like ours and aren't on
  file. So the ranking has five gaps. Open the files, press **Try**, and rule out a gap.
- *Right.* README.md says that a trial takes up to a second at 3,000 students, and that three
  complete sets each add about half. The ticket for sets asked that they at most double the waits.
- *Seen.* The page is frozen for this many seconds:

  | Lectures with labs | Set lines | Open | Try | Rule out |
  |-|-|-|-|-|
  | 3 | left out | 0.7 | 0.4 | 0.3 |
  | 3 | on file | 2.9 | 2.5 | 1.8 |
  | 6 | left out | 1.0 | 0.7 | 0.5 |
  | 6 | on file | 27 | 23 | 18 |

  A more varied college had 3,000 students with 20 lines each, 25 sending colleges and 1,400 gaps. A
  Try took 2.5 s with no sets, and 8 s with three each. With six each, 300 students took 6 s.

**3. Some punctuation hides a lab, so the ranking suggests the 1-credit lab as our whole course.**

- *Input.* Nursing needs BIOL 110 (Biology I, Biology). Ada passed Elm's BIO 1 (Biology I, Biology,
  3 credits) and BIO 1L (Biology, 1 credit), and neither is on file. The lab's title is
  `Biology I—Lab`, `Biology I [Lab]` or `Biology I Lab*`.
- *Right.* The ranking has BIO 1 + BIO 1L (1 repeat, 4 credits), then BIO 1, and never the lab alone,
  as it does for `Biology I - Lab`. README.md says that in judging labs, punctuation separates words
  and is otherwise ignored.
- *Seen.* It has BIO 1, and then BIO 1L alone as BIOL 110 (1 repeat, 1 credit). The set is missing.
  With `Biology I – Lab` (an en dash) or `Biology I; Lab`, the lab isn't suggested, but nor is the set.

### For the owner to decide

Each follows the rules as they're written, and I saw each on the page.

1. **A set that wins can give credit twice without being used.** Elm's ENG 1 + ENG 2 (6 credits) and
   Oak's WRI 10 (4) count as ENGL 101, and ENG 2 alone as ENGL 150. The degree needs both of ours.
   WRI 10 is kept for Writing and ENG 2 meets Poetry. ENG 1, which counts only toward ENGL 101, is an
   elective too: 7, 3, 0, 0. This goes further than README.md's first question.
2. **Passing a lab can cost 3 credits,** as in README.md's second question: 5, 3, 0, 0 becomes
   5, 0, 0, 4. It breaks an earlier ticket's must-hold, and is still unanswered.
3. **A set that loses takes down a course that's ours in its own right.** ENG 1 + ENG 2 (4 credits)
   loses ENGL 101 to WRI 10 (5). ENG 2 alone counts as ENGL 150, Poetry, which nothing else does, yet
   it's refused as "Duplicate of Oak WRI 10" when the degree doesn't need Poetry.
4. **Two courses that each count as either of two of ours earn credit once,** unless the degree needs
   both. With ENG 1 and WRI 10 each on file as ENGL 101 and ENGL 150, it's 4, 0, 0, 3.
5. **The rule for labs misses common titles.** The lab `Biology Lab I` is suggested alone as
   Biology I. The 4-credit `Biology I w/ Lab` is taken for a lab, and isn't suggested at all. Their
   lecture `Biology I` is suggested as our `Biology I Lab`, and is said to spare a repeat.
6. **A line whose status is "Denied" gives credit,** with no warning. The owner asked that every line
   count, but the examples were "Proposed" and "Under review".
7. **Trials drop out of sight, without a word, if new transcripts write `ELM` for `Elm`,** though
   capitals matter nowhere else. They come back with the old spelling.
8. **A transcript that's in the file twice doubles the credits earned,** and each copy is counted as
   lost, under "The files agree".
9. **`BIO 1+BIO 1L`, without spaces, is one unknown code.** Both courses are refused, with no warning.
10. **A pass for 0 credits meets a requirement.**

The owner has already accepted that a choir counts once, that most typing slips go unnoticed, and
that files over 5 MB last only until a reload. Those behave as README.md says. After that reload, the
earlier files are back, under the same words "Your own files".

## 2027-01-09, at 9185a9e

The code is the same as in the review above, so its three bugs stand. I looked elsewhere, on the
built page in Chromium: odd and damaged CSV, extra columns, the words on a student's sheet, sorting,
searching and paging, short windows, the form by keyboard, double clicks while the page is busy,
nearly full storage, files replaced under an open dialog, 400 trials, and a catalog of 4,000 courses.
I also wrote a model from README.md, and compared it with 4,400 sheets and table rows, and 2,481
gaps in the ranking, from 150 drawn colleges with sets, duplicates and trials. Every figure agreed,
though the model allows bug 1 above. Nothing panicked.

Bugs 1, 3 and 4 start from the files in the ticket for sets. The catalog has BIOL 110, BIOL 100 and
SCI 105. Nursing needs Biology (BIOL 110), Science (BIOL 100) and Methods (SCI 105), and here has
room for 6 elective credits. Ada passed Elm's BIO 1 (3 credits) and BIO 1L (1).

### Bugs

**1. A set that ends in blanks is let through, and its courses are refused without a warning.**

- *Input.* The one equivalence is `Elm,BIO 1 + BIO 1L +  + ,BIOL 110`. A spreadsheet writes that
  when it joins four columns with " + ", and two are empty.
- *Right.* README.md says that a blank course in a set is a problem on that line. `BIO 1 +  + BIO 1L`
  does get "Equivalences, line 2: a course in the set is blank."
- *Seen.* "The files agree", with no warning. All 4 credits are refused as "Needs + too", Biology is
  open, and the ranking is empty. With one blank at either end the files agree too, and all 4 are
  refused, but there's a warning of a code such as "BIO 1L +".

**2. On a laptop or a phone, the form's buttons are cut off, however far it's scrolled.**

- *Input.* On the sample, in a window whose page is 1,366 by 650 pixels, click the first gap's name.
  Scroll the form to its end.
- *Right.* **Try it** and **Cancel** are in view.
- *Seen.* The form runs off the bottom of the window. Only the top 13 of the buttons' 32 pixels show,
  and their words can't be read. It's 6 pixels at 1,280 by 710, and 7 at 390 by 700. They show whole
  at 1,366 by 768 and 390 by 800. Enter in the last field still tries it.

**3. A sheet says that a course is "Not needed as BIOL 110", beside "Needs BIOL 110".**

- *Input.* Ada also passed BIO 2 (3 credits). The equivalences are
  `Elm,BIO 1 + BIO 1L + BIO 2,BIOL 110`, `Elm,BIO 1,BIOL 100` and `Elm,BIO 1L,SCI 105`. That's the
  ticket's case 7, with elective room. Open her sheet.
- *Right.* BIO 2 is an elective because the rest of its set meets other requirements. She does need
  BIOL 110, so the reason mustn't say otherwise.
- *Seen.* The figures are right, but Biology is open with "Needs BIOL 110", and BIO 2 reads "Elective,
  Not needed as BIOL 110". Nothing on the sheet says why her complete set doesn't meet it.

**4. A sound catalog is turned away, for its extra columns.**

- *Input.* Choose a catalog whose header is `course,title,subject,credits,college,grade`, with lines
  such as `BIOL 110,Biology I,Biology,3,Sciences,Letter`.
- *Right.* It's read as the catalog. It has all three of the columns, and README.md allows extra ones.
- *Seen.* "Transcripts, line 1: there's no column called “student”." If it's chosen with the other
  three, it's "More than one file holds transcripts", and neither is taken. Without `college` it's
  read.

### For the owner to decide

I saw each on the page.

1. **A course that's needed by a major and by `All majors` leaves one of them open for ever.** With
   BIOL 110 as the only course of each, Ada meets one, and the other says "Needs BIOL 110". No student
   could meet both, and the files get no warning.
2. **An open requirement asks for a course that the student already has.** If Science needs two of
   BIOL 110 and BIOL 100, and she has BIOL 110, the second says "Needs BIOL 110 or BIOL 100".
3. **The download leaves out a trial, without a word, once new transcripts lack its course.** Try two
   gaps, and open next term's transcripts, where nobody took one of them. Only the other is saved.
4. **Subjects that are named differently empty the ranking.** With `BIO` in the transcripts and
   `Biology` in the catalog, Biology I isn't suggested as Biology I. There's no warning, and the page
   says "No lookalike course costs these students anything."
5. **Lower courses are ranked as higher ones, and said to spare a repeat:** Pre-Calculus as
   Calculus I, Elementary Algebra as College Algebra, Elementary Spanish I as Intermediate Spanish I,
   and Introduction to Psychology as Abnormal Psychology.
6. **One code with two titles stops the files from being used,** even for different students, as with
   "Topics: Bees" and "Topics: Ferns". README.md doesn't give this rule.
7. **A student who failed everything is counted in some places and not others.** With Ada and one
   such student, the headline has 1 student and the table has her "1 of 2", but "Requirements met, all
   students" is "1 of 4".
8. **Long lists of courses slow a Try,** with no sets. For 2,500 students with 20 lines each and
   1,000 gaps, six requirements that list 200 courses each make it 4 to 5 s. With 5 courses each, and
   720 gaps, it's the second that README.md gives.
9. **A file downloaded from Files has lost its UTF-8 mark,** which Excel needs to read accents. The
   download of trials has one.
