# Credits Lost in Transfer

A dashboard that follows transfer students' credits from earned to accepted to useful, and ranks
the missing course equivalences that cost them most. It opens on a made-up university.

- Click a sending college, a major or a subject to redraw the flow, the ranking and the tables.
- Press **Try** on a missing equivalence to refit its students and see the repeats that it spares.
  Click its name first to see who would gain, or use **Try any equivalence** for one of your own,
  which may be a set, such as a lecture with its lab.
- Click a student to see what became of each course, and which requirements are still open.
- **Download** saves the equivalences with your trials added, and **Files** opens other records.

Run it with `stet run`. It has no server, and keeps your files and trials in the browser. It's
written in Stet, whose pages are experimental.

## Your own files

There are four, in CSV. The page tells them apart by their headers, and uses them only once they
agree. Extra columns change no figure. Download the sample's to see how they look. Lines may end in
LF, CR LF or CR alone, and empty rows are passed over, even above the header. A problem's line
number counts every line of the file.

| File | Columns | Notes |
|-|-|-|
| Transcripts | student, name, major, college, course, title, subject, credits, grade | Grades are A+ to D-, or P. A line with F, W, I or NP earned nothing, and is passed over. |
| Equivalences | college, course, counts as | A course, or a set such as `BIO 1 + BIO 1L`, counts as one of our codes, or as `ELECTIVE`. It may have several lines. |
| Requirements | major, requirement, needs, courses | It needs that many of the courses, which have `;` between them. With `ELECTIVE` for the courses, `needs` is in credits. The major `All majors` adds to every degree. |
| Catalog | course, title, subject | These are our own courses. |

Every line of the equivalences counts, whatever its status. So a line that says "Proposed" or "Under
review" gives credit as soon as its file is opened.

Capitals and spaces don't matter in a name or a code, so `MTH 1` and `mth1` are one course. The page
shows the first spelling that it reads. Student ids have to match exactly.

Beside its verdict on sound files, the page warns of three kinds of name that may be mistyped:

- a major in the requirements, other than `All majors`, that no student has;
- a college with earned credit on a transcript, and no equivalence at all. A low grade still earns
  credit, but a line for 0 credits doesn't;
- an earned course with no equivalence, where its college has one for a code with the same letters
  and digits, in any capitals, as with `MTH 1` and `MTH-1`. If it has several, the first is given.

It lists the first five of each kind, in the order of their file, and counts the rest. The files can
be used all the same, and the names stay different. **Other slips go unnoticed,** such as `MHT 1`
for `MTH 1`, or a college that's misspelled on only some of its equivalences.

A browser keeps about 5 MB, or some 3,000 students. Larger files last until the page is reloaded,
and it warns that they couldn't be saved.

## Waits

These are seconds for 2,500 students with five gaps, in Chromium on a four-core machine. Each
student's lectures and labs also count alone, and compete with their sets for the same requirements.
The figure in brackets is for the same files without the lines for the sets.

| Each student has | Open | Try | Rule out |
|-|-|-|-|
| The same three sets | 1.2 (0.8) | 0.6 (0.5) | 0.01 (0.01) |
| Three sets of ten, with credits and an order of their own | 1.5 (1.0) | 0.9 (0.6) | 0.01 (0.01) |
| Those, where each lecture counts as the same course as its set | 1.8 (1.2) | 1.2 (0.8) | 0.01 (0.01) |
| Those three, and another course that counts as the same as one set | 2.2 (1.2) | 1.3 (0.8) | 0.01 (0.01) |
| The same six sets | 2.0 (1.4) | 0.8 (0.8) | 0.01 (0.01) |
| Six sets of ten, with credits and an order of their own | 3.3 (1.5) | 1.7 (1.0) | 0.01 (0.01) |

`stet build && slow/waits.mjs` measures them. **Sets that have rivals can more than double a wait,**
since the student is then fitted more than once. The fourth row has been up to 2.8 times its figure
without sets, and more rivals take longer. More gaps do too: at 3,000 students with 20 lines and
three sets each, from 25 colleges, opening took about 3 seconds, a Try 1.4 to 2.5, and ruling out
0.3.

## Sets

An equivalence may name a set of two to four of its college's courses, in any order, as in
`BIO 1 + BIO 1L`. The plus needs a space on each side, so `C++ 1` and `BIO 1+` are one code each. A
course that's named twice, a fifth, or a blank one, even at either end as in `BIO 1 +`, is a problem
on that line. A course may be in several sets, and have equivalences of its own. For the warnings, a
course in a set has an equivalence.

- **Credit.** A set is complete for a student who has a grade that transfers in each of its courses.
  Each is then accepted once. An incomplete set gives nothing, and a course with only those is
  refused as "Needs BIO 1L too". That names what's missing from the set that lacks fewest, and of
  equals the first. A low grade or a retake is given as the reason before that.
- **The fit.** A complete set can fill one requirement, and all its credits are then required, each
  under its own subject. Otherwise its courses use their other equivalences, or are spare. The fit
  meets the most requirements, then accepts the most credit, then has the most required credits,
  then, in a trial, keeps the most that were met, and then meets the first in the degree. Where
  courses are rivals, [Duplicates](#duplicates) says how ties go.
- **The limit.** So that the fit can be exact, **a student may have at most 12 complete sets.**
  Files or a trial that would pass that are refused, and the student is named. A set counts once,
  however many lines it has, and even if it's only `ELECTIVE`. One audit with 12 sets can take a
  good part of a second or more, if they have rivals and compete for the same requirements.
- **Trials.** For a student with a complete set, a trial may reopen a requirement, or cost credit to
  meet more requirements. The forecast and the trial say whose. Repeats spared and credits recovered
  are net, so the credits may be negative. For any other student, nothing reopens, and a trial costs
  credit only if two of their courses then count as the same one of ours.
- **Labs.** A lab is a course whose title ends in the word "Lab" or "Laboratory", in any capitals,
  without "with" just before it. It's never suggested alone as a course of ours that isn't a lab. A
  lecture that's suggested is also suggested with each lab at its college that has the same subject
  and, but for that last word, the same title.

## Duplicates

Each of our courses is awarded to one course or complete set at most, and each of those is awarded
one at most. Sets may overlap, with each other and with their own courses. Whatever meets a
requirement is awarded the course that it meets it as. Of all such ways, the page takes one that
meets the most requirements, and then accepts the most credit. A line that's refused for a low grade
or as a retake plays no part.

A course is accepted if it, or a set that it's in, is awarded one of ours. Otherwise it's refused,
as in "Duplicate of Oak WRI 10", even if the winner has fewer credits. That goes for two codes at
one college too, and whether or not the degree asks for our course.

- **Electives.** Being on file as `ELECTIVE` too doesn't save a course that counts as one of ours by
  itself. Any other is accepted if it, or a complete set that it's in, is on file only as
  `ELECTIVE`.
- **Ties.** Between courses that count as just one of ours, the one with the most credits wins, and
  of equals the first in the transcript. In general, ways that tie are settled in turn:
  1. The best fit is made as if nothing were a duplicate, and there had been no trials.
  2. The courses and sets in that fit take what they meet a requirement as. Then each of the others
     takes the first of ours that's left, in the order of our codes as text. In both rounds, those
     with the most credits go first, and of equals the first in the transcript.
  3. A choice that would cost a requirement or any credit is passed over. If it was the fit's, the
     fit is made again without it.
  4. The final fit is the best in which nothing takes a course that was awarded to another. In a
     trial, what's in it may then trade our courses, to keep a requirement that was met.

  So a trial gives the same figures as its line would in the file. Where a set or a course that
  counts as two of ours has a rival, another way may, rarely, have had more required credits.
- **Sets.** A set stands where its first line does, with all its credits. If two begin on the same
  line and have equal credits, the one with more courses is ahead, and then the one whose next line
  is first. A winner is named whole, as its first line in the equivalences has it.
- **Several of ours.** A course that loses to several is called a duplicate of the one with the most
  credits, and of equals the first.
- **Trials.** Credits recovered are net of duplicates, in the ranking too. A trial may cost a
  student credit by making a duplicate, or with nothing refused, by changing what's awarded. The
  forecast and the trial say whose.

## The rules

The proofs are in site/src/rules. They begin with records that have been read, and end with
each student's audit, the trials, the ranking and the totals. They cover the calls that return, and
don't rule out a panic.

### Proved

Of every student, after any number of trials:

- Each course's credits, and each student's, add up exactly across required, elective, surplus and
  refused, and none of the four is negative.
- Electives never exceed the degree's room, and nothing is surplus while there's room.
- A course is refused just when its grade is below C, another pass of it is preferred, it has no
  equivalence of its own or in a complete set, or it's a duplicate, which is neither awarded one of
  ours nor a plain elective.
- A course taken several times is accepted once at most, for the pass with the most credits.

Of trials:

- They add the equivalences that were tried, and nothing else.
- Everyone who took the course, or every course of the set, is refitted, and listed once, with just
  the requirements that are newly met and those that reopen. Nobody else's audit changes, and
  nobody's is out of date.
- The repeats spared are the rise in requirements met, and the credits recovered are the fall in
  credits lost. That holds for each trial, and for all of them together.
- A trial does just what was forecast for it, student by student, if it's the next to be tried.

Of the ranking, the totals and the form:

- Their course is suggested as ours just when the subjects match and the titles are alike, unless
  theirs is a lab and ours isn't. A suggested lecture is also suggested with each of its labs.
- The ranking is in order of repeats, and then of credits. Of the suggestions that it's given, it has
  just those in focus that would spare some student a repeat, net, or recover some of their credit.
- The totals by college, major or subject count each credit in focus once.
- Each course in the form has a label of its own, so none hides another.

What feeds those is only tested: which titles are alike, which courses are labs, leaving out what's
ruled out or already counts as ours, giving each suggestion its forecast, what's in focus, and which
name each credit goes under.

Of the warnings:

- The majors, colleges and courses that are found are just those of the three kinds above. Picking
  out a code's letters and digits, the order, and showing five of each are only tested.

### Checked on every call

The searches for a fit and for what to award aren't proved. Their answers are checked, and a wrong
one would panic rather than be shown. It's proved of any answer that passes:

- No course fills two requirements, and none of our courses meets two. Within those rules, no other
  use of the courses and sets would meet more.
- A set counts whole or not at all. It fills a requirement only if it's complete, all its credits
  are then required, and none of its courses fills another.
- A flexible course or set never blocks a place that an unused one could fill, unless moving it
  would award one of our courses twice.
- None of our courses gets credit twice. Each is awarded to one course or set at most, and each of
  those is awarded one at most. Whatever meets a requirement is awarded the course that it meets it
  as, and any other credit that's accepted has an award or is a plain elective's.
- A course is refused as a duplicate only if it, or a set that it's in, counts as one of ours, and
  each of those went to another course or set that's accepted whole.
- No other way that meets as many requirements accepts more credit.
- Another line in a transcript never lowers the credits accepted, unless the student has a complete
  set and then meets more requirements.
- Of a student with no complete set, and no course that counts as two of ours, just the course with
  the most credits gets each of ours, and of equals the first.
- Adding an equivalence, a set or not, never reduces the number of requirements that a student
  meets. In a trial, a student with no complete set keeps each one that was met. Added to the file,
  it meets as many as it did on trial, but they may be different ones.

### Only tested

- That the searches pass their checks, and pick the most required credits and then the first places.
  The fit is compared with trying every fit for six courses, and with a plain model for 15 to 30
  courses and places, through 30 refits. With sets, it's compared with trying every fit for seven
  courses, down to the last tie. What's awarded is compared with trying every way for five courses.
- That a trial costs credit only where two of a student's courses or sets count as the same one of
  ours, or they have a complete set and meet more requirements. That it gives the same figures as
  its line would in the file, and that electives go in transcript order. Drawn colleges are compared
  with a plain model, from their files through 20 trials to the download, and through 9 where they
  have sets.
- The rest of the rule for ties between duplicates, by examples.
- The limit of 12 complete sets, which set or winner a refusal names, and which begun sets a sheet
  shows.
- That the download loses nothing. Drawn files are compared with it, cell by cell.
- That a warning changes no figure, and never stops files from being used.
- Reading and writing the files, matching their names, and which reason is shown for a refusal.
- Keeping the trials and what's ruled out, and handing the right ones to the rules.
- The tables, the flow, the credits shown as earned, accepted, useful or lost, and all that's drawn.
  The flow's labels are measured in Chromium, at widths from 360 to 1,280 pixels. So is that each
  dialog's buttons can be scrolled wholly into view, in windows from 360 by 400 pixels up.
- That the tables' tooltips can be hovered, and that no two gaps or trials are spoken alike.

## Decisions

The brief leaves these open.

- A course is refused if its grade is below C, it was taken more than once and another line is
  preferred, it has no equivalence, or its only ones are incomplete sets. Failing those four, it may
  be refused as a duplicate. Of a course's lines with a grade that transfers, the one with the most
  credits is preferred, and of equals the last in the transcript.
- A course that's meant to be repeated, such as a choir, counts once.
- "Two humanities courses" is two requirements. Each one newly met is a repeated course spared.
- Spare courses fill the elective room in transcript order, and one may straddle its end.
- An equivalence is suggested when the subjects match and the titles are alike. Each course keeps
  the credits that it earned.
- A course that already counts as one of ours, alone or in a set, is in no suggestion, but can be
  tried as another.
- Each gap is measured on top of the current trials, so the ranking's figures can't be added up.
- The ranking counts just the major that's been clicked. A trial, and its forecast, count everyone.
- Trials, and what's ruled out, carry over to other files that have all of their courses, spelled
  the same. Otherwise they're kept out of sight, and no button changes them.
- A saved trial that would pass the limit on sets in other files is held back, and the page names
  the student. A suggestion that would pass it stays in the ranking, and **Try** says why it can't
  be.
- Where fits still tie, the courses and sets that were in use are preferred, and then those that
  come first in the transcript.
- A set's trial lists the students who took all of its courses, with any grade. What it reopens or
  costs is shown without pressing **Who**, and a sheet marks what's reopened.
- A lecture and its set are ruled out separately. A set is the same trial in any order.
- A set is begun once any of its courses has a grade that transfers. An open requirement lists each
  begun set that counts as one of its courses, unless the student has been awarded that course.
- In judging labs, punctuation separates words and is otherwise ignored, so "Biology I (Lab)" is the
  lab of "Biology I". That goes for every mark, and for signs such as `+` and `|`.
- A transcript's code may have a plus between spaces, such as `A + B`. To name that one course in
  the equivalences, write `A+B`, as the download does. A plus by itself is a set of two blanks.
- Files that the browser kept with a blank at the end of a set still open, with the figures that
  they had, and the page says which line to mend.
- The download can replace the file of equivalences. It keeps every column, in order, and every cell
  of each line that isn't empty. It adds "status", "repeats spared" and "credits recovered" at the
  end if they're missing, and uses the first if one is there twice. Only a blank status becomes "On
  file". The trials come first, as "Proposed", with their figures, and blank in any extra columns.
- The download has commas between its cells. One that a spreadsheet would run as a formula gets a
  `'` before it, just once, which the page passes over.
- If two files of one kind are chosen together, neither is taken.
- If two choices in the form would read the same, the second has "(2)" after it.
- If the buttons for two equivalences would be spoken alike, each says where its college ends, as in
  "Elm A, course B". If they're still alike, the second has "(2)" after it.
- The lists show whole names. In the flow, a name takes as many lines as its band has room for, and
  is shown whole on hover and on keyboard focus.
- A bar's or a ribbon's tooltip shows on hover only. Every other shows on keyboard focus too.
- Percentages are rounded one by one, so they may not come to 100.

## Stet's parts

The page uses the starter's look, data_table, uploads, icons, dialog, tabs, combobox and its
MultiSelect, toasts and tooltips. Stet has no part for charts, so the flow is drawn here. These
might have fitted:

- data_table, for the ranking and a student's requirements. Each is a list in a fixed order, whose
  items have several lines and their own buttons, and it has no columns to sort by.
- combobox's SearchableSelect, which gives its value when a form is sent. The forecast needs the
  choice as it's made, so the fields for one choice are plain Comboboxes.
- uploads' queue and list, since no file is sent anywhere.
- sortable, for the trials. Their order changes which one gets the credit, but not the totals.
- panes and zoomable, since the flow always fits its panel, and a click narrows it down.
