# Reviews

## 2027-01-08, at b980ec6

**No bug found.**

### What was tried, on the built server
- 165,000 random commands in 663 rehearsals, against a separate model that remembers what has been
  sent and confirmed. They aimed at the edges of `sent-through`, of a report's arrival and of 9999:59,
  with sequences, changes of delay and 3,300 kills. Every reply's word or number, every suggested
  delay and every line matched, and each visible change made one update.
- Odd text: tabs, CR LF, signs, huge numbers, bad UTF-8, lines of 512 and 513 bytes, the longest
  sequence, and a line that's cut off or never finished.
- Strangers, wrong roles, a token given to two people, a repeated `ADD`, and 300 races of a `MOVE`, a
  `DROP` and two `DELAY`s over one sequence.
- The clock's pace at speeds 7, 60 and 3600 under a flood of `DELAY`s.
- Kills during pasted sequences, a disk that refuses writes and recovers, two servers on one folder,
  a folder reached by a link or replaced while in use, and each data file cut, damaged or removed.
- 2,000 steps, all in trouble, with 4,000 reports: an edit took 0.02 s. With 100 consoles, no
  instructor's command took over 0.3 s. A console that stalled for 35 s caught up, and one that
  stalled for 70 s was dropped.

### For the owner to decide
Each of these was seen, and could hurt a user. README.md or NOTES.md allows all but the last, which
is how the server library starts.

1. **One mistyped `DELAY` can spoil a rehearsal.** `ADD 10:00 sample` and `DELAY 20:00` (for 0:20) send
   the step for good. `DELAY 0:20` is then `ERR sent`, so nothing can ever be planned before 10:00.
   Likewise at 0:40, with a report for 0:38 on its way, `DELAY 0:02` shows it to the planners, and
   `DELAY 0:20` is then `ERR confirmed`. Should such a `DELAY` ask first?
2. **An ordinary `DELAY` can be refused, though TICKET.md says that the reply is `OK`.** At 0:40, a sent
   step at 0:55 makes `DELAY 0:10` `ERR sent`, and a confirmed report for 0:15 makes `DELAY 0:30`
   `ERR confirmed`. These are NOTES.md's two open questions.
3. **Nor can a `SKIP` or a late `REPORT` be corrected.** After `SKIP 900:00`, `SKIP 9:00` is `ERR past`.
   At 0:40, `REPORT 0:15 idle 90 2000` (for 900) is confirmed at once, and the right one is refused.
4. **Idle reports can use up the room for a step's.** After 4,000 of them, the report that a sample
   failed is `ERR full`, so the planners never learn of it. Reports on their way count too.
5. **A plan in trouble takes edits that are still short.** After a bad report, a `MOVE` that leaves a
   sample at `battery=40` gets `OK`, since it was lower before. A turn can be added at `free=-1400`,
   and has no `trouble=` mark.
6. **A planner can tell that a report was filed,** though not what it says. On a timeline of 3,900
   reports, the next reply took 1.3 ms against 0.3 ms.
7. **A journal that's cut short, as by a bad copy, opens with what's left.** With `state.1` cut to half
   of its data, the server started with 1 of 30 steps. Its log said only that 57 bytes were being
   removed, and consoles were told nothing. No kill caused this, and a journal that was empty or
   damaged in the middle was refused.
