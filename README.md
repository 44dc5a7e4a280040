# Credits Lost in Transfer

A dashboard that follows transfer students' credits from earned to accepted to useful, and ranks
the missing course equivalences that cost them most. It opens on a made-up university.

- Click a sending college, a major or a subject to redraw the flow and the ranking.
- Press **Try** on a missing equivalence to refit its students and see the repeats that it spares.

Run it with `stet run`. It has no server, and keeps your trials in the browser. It's written in
Stet, whose pages are experimental.

## The rules

These are proved of each student's audit, in site/src/rules:

- Each course's credits, and each student's, add up exactly across required, elective, surplus and
  refused, and none of the four is negative.
- Electives never exceed the degree's room, and nothing is surplus while there's room.

The search for a fit isn't proved. Its answer is **checked on every call**, and a wrong one would
panic rather than be shown. It's proved of any answer that passes that:

- No course fills two requirements, and no other use of the courses would meet more.
- A flexible course never blocks a place that an unused course could fill, unless moving it would
  award one of our courses twice.
- Adding an equivalence never reduces the requirements met, and each one that was met stays met.

These are only tested: that the search passes its check and picks the most credits (against trying
every fit), which courses are refused, which students are refitted, reading the files, the totals
across students, the ranking, and all that's drawn.

## Decisions

The brief leaves these open.

- A course is refused if its grade is below C, it was passed again later, or it has no equivalence.
- "Two humanities courses" is two requirements. Each one newly met is a repeated course spared.
- Spare courses fill the elective room in transcript order, and one may straddle its end.
- An equivalence is suggested when the subjects match and the titles are alike. It's one course for
  one, and the course keeps the credits that it earned.
- Each gap is measured on top of the current trials, so the ranking's figures can't be added up.
- Percentages are rounded one by one, so they may not come to 100.
