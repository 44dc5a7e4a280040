# Reviews

## 2027-01-09, at 96be3ed

I read the code, and ran the built page in Chromium with files of my own. I tried duplicates that
meet sets, electives and each other, lab titles, odd names through the download and back, the same
transcript twice, Stop all and Undo, two tabs, replacing files and going back, 6 MB of files, and up
to 3,000 students or 12 sets each. I also ran 4,000 drawn colleges, full of ties, sets and
duplicates, through five trials each. Nothing panicked, no trial met fewer requirements, and every
trial's totals matched a fresh audit's.

Figures are required, elective, surplus and refused, in that order.

### Bugs

**1. Composition gets credit twice, if the duplicate is also in a set that counts as something else.**

- *Input.* The ticket's files, where Ada has Elm's ENG 1 (3 credits) and Oak's WRI 10 (4), and both
  count as ENGL 101. She also passed Elm's ENG 2 (Verse, English, 3 credits, A). Add the line
  `Elm,ENG 1 + ENG 2,ENGL 150`.
- *Right.* ENG 1 is refused as "Duplicate of Oak WRI 10", so at least 3 credits are refused. The
  ticket and README.md both say that each of the others is refused. README.md spares a duplicate that
  a requirement needs, and a losing set's course that's in a winning set. Here ENG 1 loses by itself,
  and its set beats nobody and meets no requirement.
- *Seen.* 4, 6, 0, 0, and ENG 1 reads "Elective, Not needed as ENGL 101 or ENGL 150". With `ELECTIVE`
  on that line it's 4, 3, 0, 3. If this is meant, it's a rule that the owner hasn't been asked about.

**2. Sets make every Try many times slower than README.md says.**

- *Input.* For k from 1 to n, the catalog has SCI k, LEC k and LAB k, and the equivalences are
  `Elm,B k + L k,SCI k`, `Elm,B k,LEC k` and `Elm,L k,LAB k`. Nursing needs 4 of the SCI courses (3
  if n is 3), needs 4 of all those courses, and has 30 elective credits. Each of 2,500 students
  passed every B k (3 credits) and L k (1), and five more courses that look like ours and aren't on
  file. So the ranking has five gaps. Open the files, press **Try**, and rule out a gap.
- *Right.* README.md says that a trial takes up to a second at 3,000 students, and that three
  complete sets each add about half. The ticket for sets asked that they at most double the waits.
- *Seen.* The page is frozen for this many seconds:

  | Lectures with labs | Set lines | Open | Try | Rule out |
  |-|-|-|-|-|
  | 3 | left out | 0.7 | 0.4 | 0.3 |
  | 3 | on file | 2.9 | 2.5 | 1.8 |
  | 6 | left out | 1.0 | 0.7 | 0.5 |
  | 6 | on file | 27 | 23 | 18 |

  A more varied college had 3,000 students with 20 lines each, 25 sending colleges and 1,400 gaps. A
  Try took 2.5 s with no sets, and 8 s with three each. With six each, 300 students took 6 s.

**3. Some punctuation hides a lab, so the ranking suggests the 1-credit lab as our whole course.**

- *Input.* Nursing needs BIOL 110 (Biology I, Biology). Ada passed Elm's BIO 1 (Biology I, Biology,
  3 credits) and BIO 1L (Biology, 1 credit), and neither is on file. The lab's title is
  `Biology I—Lab`, `Biology I [Lab]` or `Biology I Lab*`.
- *Right.* The ranking has BIO 1 + BIO 1L (1 repeat, 4 credits), then BIO 1, and never the lab alone,
  as it does for `Biology I - Lab`. README.md says that in judging labs, punctuation separates words
  and is otherwise ignored.
- *Seen.* It has BIO 1, and then BIO 1L alone as BIOL 110 (1 repeat, 1 credit). The set is missing.
  With `Biology I – Lab` (an en dash) or `Biology I; Lab`, the lab isn't suggested, but nor is the set.

### For the owner to decide

Each follows the rules as they're written, and I saw each on the page.

1. **A set that wins can give credit twice without being used.** Elm's ENG 1 + ENG 2 (6 credits) and
   Oak's WRI 10 (4) count as ENGL 101, and ENG 2 alone as ENGL 150. The degree needs both of ours.
   WRI 10 is kept for Writing and ENG 2 meets Poetry. ENG 1, which counts only toward ENGL 101, is an
   elective too: 7, 3, 0, 0. This goes further than README.md's first question.
2. **Passing a lab can cost 3 credits,** as in README.md's second question: 5, 3, 0, 0 becomes
   5, 0, 0, 4. It breaks an earlier ticket's must-hold, and is still unanswered.
3. **A set that loses takes down a course that's ours in its own right.** ENG 1 + ENG 2 (4 credits)
   loses ENGL 101 to WRI 10 (5). ENG 2 alone counts as ENGL 150, Poetry, which nothing else does, yet
   it's refused as "Duplicate of Oak WRI 10" when the degree doesn't need Poetry.
4. **Two courses that each count as either of two of ours earn credit once,** unless the degree needs
   both. With ENG 1 and WRI 10 each on file as ENGL 101 and ENGL 150, it's 4, 0, 0, 3.
5. **The rule for labs misses common titles.** The lab `Biology Lab I` is suggested alone as
   Biology I. The 4-credit `Biology I w/ Lab` is taken for a lab, and isn't suggested at all. Their
   lecture `Biology I` is suggested as our `Biology I Lab`, and is said to spare a repeat.
6. **A line whose status is "Denied" gives credit,** with no warning. The owner asked that every line
   count, but the examples were "Proposed" and "Under review".
7. **Trials drop out of sight, without a word, if new transcripts write `ELM` for `Elm`,** though
   capitals matter nowhere else. They come back with the old spelling.
8. **A transcript that's in the file twice doubles the credits earned,** and each copy is counted as
   lost, under "The files agree".
9. **`BIO 1+BIO 1L`, without spaces, is one unknown code.** Both courses are refused, with no warning.
10. **A pass for 0 credits meets a requirement.**

The owner has already accepted that a choir counts once, that most typing slips go unnoticed, and
that files over 5 MB last only until a reload. Those behave as README.md says. After that reload, the
earlier files are back, under the same words "Your own files".
