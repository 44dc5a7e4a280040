# Credits Lost in Transfer

Transfer students often find that the credits they bring don't get them any closer to a degree. This
page is for the evaluator who wants to know why. It fits each student's courses into their degree,
shows where the credits went, and ranks the missing *equivalences* that cost students most. An
equivalence says that another college's course, or a *set* such as a lecture with its lab, counts as
one of ours.

Every credit that a student earned ends up as one of four things:

- **Required** credit meets a requirement of the degree.
- **Elective** credit is accepted, and fits in the degree's room for free electives.
- **Surplus** credit is accepted, but the degree has no use for it.
- **Refused** credit isn't accepted at all.

Surplus and refused credits are *lost*. A **repeat** is a course that a student has to take again
because a requirement is open, so each requirement that's newly met spares one repeat.

## Running it

```sh
stet run
```

Open the address that it prints. The page has no server, and keeps your files and trials in the
browser. It's written in Stet, whose pages are experimental.

### An example

1. The page opens on a made-up university, where 240 students brought 12,695 credits. Of those,
   7,713 are required, 1,929 elective, 988 surplus and 2,065 refused. The students meet 2,370 of
   their 3,966 requirements.
2. The first gap under **Missing equivalences** is Harbor City's ENG 1010 as ENGL 101, which costs
   35 repeats and 67 credits. Click its name to see who would gain.
3. Press **Try** on it, and its students are fitted again. The credits become 7,818 required, 1,891
   elective, 921 surplus and 2,065 refused. That's 35 repeats spared, 67 credits recovered, and
   2,405 requirements met.
4. Press **Download** to save the equivalences with this trial. The first line below the header is:

   ```
   Harbor City,ENG 1010,ENGL 101,Proposed,35,67.00
   ```

Click a sending college, a major or a subject to narrow the page down to it, or a student to see
their *sheet*, which says what became of each course. **Try any equivalence** tries one of your own.

### Your own files

Press **Files**, choose any of these four CSV files, and press **Use these files** once they agree.
You can download the sample's there, to see how they look.

| File | Columns | What a line says |
|-|-|-|
| Transcripts | student, name, major, college, course, title, subject, credits, grade | A student took a course. |
| Equivalences | college, course, counts as | A course or a set counts as one of our codes, or as `ELECTIVE`. It may have several lines. |
| Requirements | major, requirement, needs, courses | A major needs that many of the courses, which have `;` between them. With `ELECTIVE` for the courses, `needs` is its elective room in credits. |
| Catalog | course, title, subject | This is one of our own courses. |

## The rules

### Reading the files

- The page tells the files apart by their headers, and takes neither of two that are chosen together
  and are of one kind. Extra columns change no figure, but a catalog that also has the columns
  credits, college and grade is taken for transcripts.
- Lines may end in LF, CR LF or CR. Empty rows are passed over, even above the header, but they
  count in a problem's line number.
- Capitals and spaces don't matter in a name or a code, so `MTH 1` and `mth1` are one course, and
  the page shows the first spelling that it reads. Student ids have to match exactly. One code with
  two titles or subjects stops the files from being used.
- Every line of the equivalences gives credit, even if its status is "Proposed" or "Denied".
- A set names two to four of its college's courses, in any order, as in `BIO 1 + BIO 1L`. The plus
  needs a space on each side, so `C++ 1` and `BIO 1+BIO 1L` are one code each. To name a single
  course whose code is `A + B`, write `A+B`, as the download does.
- A set with a fifth course, the same one twice, or a blank, as in `BIO 1 +` or a lone plus, is a
  problem on its line. Files that the browser already kept with a blank at either end of a set still
  open with their old figures, and the page says which line to mend.

The page warns of three kinds of name that may be mistyped. It lists the first five of each, in the
order of their file, and counts the rest. A warning changes nothing, and the files can still be
used.

- A major in the requirements, other than `All majors`, has no student.
- A college has no equivalence at all, though someone earned credit there. A low grade earns credit,
  but a line for 0 credits doesn't.
- An earned course has no equivalence, alone or in a set, but its college has one for a code with
  the same letters and digits, as with `MTH 1` and `MTH-1`. The warning gives the first such code.

Other slips go unnoticed, such as `MHT 1` for `MTH 1`, or a college that's misspelled on some lines.

### What's refused

A line with F, W, I or NP earned nothing, and is passed over. A student who has only such lines
isn't counted in the headline, but their requirements are counted as open. Any other line has a
grade from A+ to D-, or P, and is refused for the first of these reasons that applies:

1. **Its grade is below C.** A P transfers.
2. **It's a retake.** Of a course's passes, only the one with the most credits counts, and of equals
   the last. So a choir counts once, and a line that's in the file twice is earned twice and refused
   once.
3. **It has no equivalence,** of its own or in a set.
4. **Its only equivalences are incomplete sets.** A set is complete once each of its courses has a
   grade that transfers. The sheet says "Needs BIO 1L too", for the set that lacks fewest, and of
   equals the first.
5. **It's a duplicate** of another line that passed the first four tests, as the next section says.

A course that's accepted keeps the credits that it earned, and gets them once, however many sets
it's in.

### Duplicates

Courses or complete sets that count as the same one of ours are *rivals*, even at one college, and
whether or not the degree asks for our course. Each of our courses is *awarded* to one of them at
most, and each of them is awarded one of ours at most. Sets may overlap, with each other and with
their own courses.

A course is accepted if it, or a set that it's in, is awarded one of ours. A course that counts as
none of ours by itself is also accepted if it, or a complete set that it's in, is on file only as
`ELECTIVE`. Any other is refused, as in "Duplicate of Oak WRI 10", even if the winner has fewer
credits. If it lost to several, the sheet names the one with the most credits, and of equals the
first. A set is named whole, as its first line in the equivalences has it.

### Fitting a degree

- A degree has its major's requirements, and then those of `All majors`. "Two humanities courses" is
  two requirements.
- A course or a complete set meets one requirement at most, as the course that it was awarded, and
  all its credits are then required, each under its own subject. No course helps to meet two. So if
  a major and `All majors` both need just ENGL 101, the major's is met and the other stays open.
- Of all the ways to award our courses and meet requirements, the page takes one that meets the most
  requirements, and then accepts the most credit. Even a pass for 0 credits meets a requirement.
- Accepted courses that meet no requirement fill the elective room in transcript order, and one may
  straddle its end. The rest is surplus.

### Ties

Of the fits that meet the most requirements, the *best fit* has the most required credits. Then, in
a trial, it keeps the most requirements that were met. Then it meets the first in the degree, uses
the courses and sets that were in use, and uses those that come first in the transcript. Which of
two suitable requirements a course then meets is arbitrary, and may differ once a set is involved.

Rivals are ranked by their credits, and of equals the first in the transcript is ahead. A set stands
where its first line does, with all its credits. Between courses that count as just one of ours, the
one that's ahead wins. In general, ways that tie are settled in turn:

1. The best fit is made as if nothing were a duplicate, and there had been no trials.
2. What's in that fit takes the course that it meets a requirement as. Then each of the others takes
   the first of ours that's left, in the order of our codes as text. Both rounds go in order of
   rank.
3. A choice that would cost a requirement or any credit is passed over. If it was the fit's, the fit
   is made again without it.
4. The final fit is the best in which nothing takes a course that was awarded to another. In a
   trial, what's in it may then trade our courses, to keep a requirement that was met.

Where a set, or a course that counts as two of ours, has a rival, another way may rarely have had
more required credits.

Two rival sets may begin on the same line and have equal credits, as `ENG 1 + ENG 2` and
`ENG 1 + ENG 3 + ENG 4` might. If neither meets a requirement, the one with more courses is ahead,
and then the one whose next line is first, so ENG 2 is the duplicate. But if they compete for a
requirement, the fit takes the one whose next line is first, so ENG 3 and ENG 4 are the duplicates.

### The ranking

- A course is suggested as one of ours when their subjects are named the same and their titles are
  alike. So `BIO` in the transcripts never finds `Biology` in the catalog. Titles are only a guess,
  and Pre-Calculus is suggested as Calculus I.
- A lab is a course whose title ends in the word "Lab" or "Laboratory", without "with" just before
  it. Capitals don't matter, and any punctuation or sign separates words, so "Biology I (Lab)" is a
  lab. So is "Biology I w/ Lab", but "Biology Lab I" isn't.
- A lab is never suggested alone as a course that isn't a lab, though a lecture may be suggested as
  our lab. A suggested lecture is also suggested with each lab at its college that has the same
  subject and, but for that last word, the same title. The two are ruled out separately.
- A course that already counts as one of ours, alone or in a set, is in no suggestion, but can still
  be tried as another.
- The gaps that help someone are ranked by repeats, and then by credits. Each is measured on top of
  the current trials, so their figures can't be added up. If a major has been clicked, only its
  students are counted.

### Trials

- A trial and its forecast count everyone who took the course, or every course of the set, with any
  grade. A set is the same trial in any order.
- A trial gives the same figures as its line would in the file, though it may meet different
  requirements. Its repeats spared and credits recovered are net, as the ranking's are, so the
  credits may be negative.
- No student ever meets fewer requirements. For one with a complete set, a trial may reopen a
  requirement, or cost credit to meet more. For anyone else, it reopens nothing, and costs credit
  only if they then have rivals, by making a duplicate or by changing what's awarded. The forecast
  and the trial say who pays, without your pressing **Who**, and a sheet marks what's reopened.
- Trials, and what's ruled out, carry over to other files that have all of their courses, spelled
  just the same. Otherwise they're kept out of sight, no button changes them, and they're left out
  of the download.

### The download

- It can replace the file of equivalences. It keeps every column in order, and every cell of each
  line that isn't empty. It adds the columns "status", "repeats spared" and "credits recovered" at
  the end if they're missing, and uses the first if one is there twice.
- The trials come first, as "Proposed", with their figures and nothing in any extra column. Of the
  other lines, only a blank status changes, to "On file".
- It has commas between its cells. One that a spreadsheet would run as a formula gets a single `'`
  before it, which the page passes over.
- It has the UTF-8 mark that Excel needs to read accents. A file downloaded from **Files** doesn't.

### What the page shows

- On a sheet, an open requirement names all of its courses, even one that has been used elsewhere.
  It also lists each incomplete set that could meet it and has a course with a grade that transfers,
  unless another requirement is already met as that course of ours.
- A sheet may say "Not needed as BIOL 110" of a course whose set can't meet that requirement only
  because its other courses are used elsewhere.
- If two choices in the form would read the same, the second has "(2)" after it. If two buttons
  would be spoken alike, each first says where its college ends, as in "Elm A, course B".
- The lists show whole names. In the flow, a name takes as many lines as its band has room for, and
  its tooltip has all of it. Tooltips show on hover and on keyboard focus, but a bar's or a ribbon's
  only on hover.
- Percentages are rounded one by one, so they may not come to 100.

## How sure it is

The proofs begin with records that have been read, and end with the audits of the students, the
trials, the ranking and the totals. They cover the calls that return, and don't rule out a panic.

### Proved

- After any number of trials, each course's credits and each student's add up exactly across the
  four outcomes, and none is negative. Electives never exceed the room, and nothing is surplus while
  there's room.
- A course is refused just when one of the five reasons applies. One that's taken several times is
  accepted once at most, for the pass with the most credits.
- Trials add what was tried, and nothing else. Everyone who took the courses is refitted and listed
  once, with just the requirements that are newly met or reopened. Nobody else's audit changes, and
  nobody's is out of date.
- The repeats spared are the rise in requirements met, and the credits recovered are the fall in
  credits lost, for each trial and for all together. The next trial does just what was forecast for
  it, student by student.
- Given which titles are alike and which are labs, a course is matched with one of ours, alone and
  with each of its labs, just when the rules for suggestions say so. Given their forecasts and
  what's in focus, the ranking has just those that would spare some student a repeat or recover some
  of their credit, in the right order.
- The totals by college, major or subject count each credit in focus once.
- Each course in the form has a label of its own, so none hides another.
- The names that are found for the warnings are just those of the three kinds.

### Checked on every call

The searches for a fit and for what to award aren't proved. Each answer is checked, and a wrong one
would panic rather than be shown. It's proved of any answer that passes:

- No course fills two requirements, none of ours meets two, and no other use of the courses and sets
  would meet more. No other way that meets as many accepts more credit.
- A set counts whole or not at all. It fills a requirement only if it's complete, all its credits
  are then required, and none of its courses fills another.
- A flexible course or set never blocks a place that an unused one could fill, unless moving it
  would award one of our courses twice.
- None of our courses gets credit twice, and no course or set is awarded two. Whatever meets a
  requirement is awarded the course that it meets it as, and any other credit that's accepted has an
  award or is a plain elective's.
- A course is refused as a duplicate only if it, or a set that it's in, counts as one of ours, and
  each of those went to another course or set that's accepted whole.
- For a student with no complete set, and no course that counts as two of ours, each of ours goes to
  the course with the most credits, and of equals the first.
- Another line in a transcript never lowers the credits accepted, unless the student has a complete
  set and then meets more requirements.
- Another equivalence never reduces the number of requirements that a student meets, and meets as
  many in the file as on trial. In a trial, a student with no complete set keeps each one that was
  met.

### Only tested

- The searches pass their checks, and pick the best fit. Fits are compared with trying every fit for
  six courses, or seven with sets, and with a plain model for up to 30. Awards are compared with
  trying every way for five courses. The rest of the rule for ties is tested by examples.
- A trial costs credit only as the rules say, and gives the same credits as its line would in the
  file, and electives go in transcript order. Drawn colleges are compared with a plain model, from
  their files through up to 20 trials to the download.
- What feeds the ranking and the totals is only tested: which titles are alike, which courses are
  labs, leaving out what's ruled out or already counts as ours, each gap's forecast, what's in
  focus, and which name a credit goes under.
- So are reading the files, matching names, the limit on sets, and keeping the trials and what's
  ruled out. Drawn files are compared with their download, cell by cell.
- So are the warnings' letters and digits, their order and number, and that they change no figure.
- So is all that's drawn or worded, including the reasons and names on a sheet, the tooltips and
  what buttons are called. The flow's labels and the dialogs' buttons are measured in Chromium, in
  windows from 360 pixels wide.

`stet prove` runs the proofs, and `stet test` the tests.

## Limits and waits

**A student may have at most 12 complete sets,** so that the fit can be exact. A set counts once,
however many lines it has, and even if it's only `ELECTIVE`. Files or a trial that would pass the
limit are refused, and a saved trial is held back, with the student's name. Such a gap stays in the
ranking, and **Try** says why it can't be tried. One audit with 12 sets can take a second or more,
if they have rivals and compete for the same requirements.

**A browser keeps about 5 MB,** or some 3,000 students. The page warns that it couldn't save larger
files, and after a reload the earlier ones are back.

These waits are in seconds, for 2,500 students with five gaps, in Chromium on a four-core machine.
The lectures and labs also count alone, and compete with their sets. The figure in brackets is for
the same files without the sets. `stet build && slow/waits.mjs` measures them.

| Each student has | Open | Try | Rule out |
|-|-|-|-|
| The same three sets | 0.7 (0.5) | 0.4 (0.3) | 0.01 (0.01) |
| Three sets of ten, with credits and an order of their own | 0.9 (0.5) | 0.7 (0.3) | 0.01 (0.01) |
| Those, where each lecture counts as the same course as its set | 1.1 (0.6) | 0.8 (0.3) | 0.01 (0.01) |
| Those three, and another course that counts as the same as one set | 1.2 (0.5) | 0.9 (0.3) | 0.01 (0.01) |
| The same six sets | 1.1 (0.6) | 0.5 (0.3) | 0.01 (0.01) |
| Six sets of ten, with credits and an order of their own | 1.6 (0.7) | 0.9 (0.4) | 0.01 (0.01) |

The same machine has taken twice as long when it was busy. Three sets can about double a wait. With
rivals they can triple it, since the student is then fitted more than once, and more rivals take
longer. So do more gaps: with 3,000 students from 25 colleges, and three sets each, opening has
taken about 3 seconds, a Try up to 2.5, and ruling out 0.3. Long lists of courses slow a Try too.
With 1,000 gaps, and six requirements that list 200 courses each, it has taken up to 5 seconds.

## A map of the code

All of it is in site/src, and a file's tests are beside it.

| Where | What it does |
|-|-|
| files/ | It reads the four files into records, opens those that were kept, and writes the download. |
| rules/case.stet, candidates.stet | They find which of a student's lines are refused outright, and what the rest could be awarded. Those possible awards are the *candidates*. |
| rules/audit.stet | It gives each credit its outcome. Start reading here. |
| rules/fit.stet | It checks the fit that search.stet proposes, or packing.stet if there are sets. Both play musical chairs, in network.stet and chairs.stet. |
| rules/duplicates.stet | It checks the way of awarding that choosing.stet proposes, against the bound from most_credit.stet and prices.stet. awards.stet and ways.stet have their types. |
| rules/cohort.stet, gaps.stet | They hold everyone's audit, try equivalences, and find and rank the gaps. |
| rules/promises/ | Each file proves one thing that follows from an audit's being right. |
| state.stet, open_gaps.stet, views/ | They hold what the page remembers, and draw it. |
| plain_college.tests, rules/plain_fit.tests, rules/every_way.tests | These slow models are kept apart from the code that they check. |

The page uses Stet's starter look, data_table, uploads, icons, dialog, tabs, combobox and its
MultiSelect, toasts and tooltips. Stet has no part for charts, so the flow is drawn here. These
parts were left out:

- The ranking and a student's requirements aren't data_tables, since each is a list in a fixed
  order, whose items have several lines and their own buttons.
- combobox's SearchableSelect gives its value when a form is sent, but the forecast needs it at
  once.
- uploads' queue and list aren't needed, since no file is sent anywhere.
- The trials aren't sortable, since their order changes which gets the credit, but not the totals.
- panes and zoomable aren't needed, since the flow always fits its panel, and a click narrows it.
