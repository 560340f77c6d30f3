# Reviews

## 2027-01-08, at b980ec6

**No bug found.**

### What was tried, on the built server
- 165,000 random commands in 663 rehearsals, against a separate model that remembers what has been
  sent and confirmed. They aimed at the edges of `sent-through`, of a report's arrival and of 9999:59,
  with sequences, changes of delay and 3,300 kills. Every reply's word or number, every suggested
  delay and every line matched, and each visible change made one update.
- Odd text: tabs, CR LF, signs, huge numbers, bad UTF-8, lines of 512 and 513 bytes, the longest
  sequence, and a line that's cut off or never finished.
- Strangers, wrong roles, a token given to two people, a repeated `ADD`, and 300 races of a `MOVE`, a
  `DROP` and two `DELAY`s over one sequence.
- The clock's pace at speeds 7, 60 and 3600 under a flood of `DELAY`s.
- Kills during pasted sequences, a disk that refuses writes and recovers, two servers on one folder,
  a folder reached by a link or replaced while in use, and each data file cut, damaged or removed.
- 2,000 steps, all in trouble, with 4,000 reports: an edit took 0.02 s. With 100 consoles, no
  instructor's command took over 0.3 s. A console that stalled for 35 s caught up, and one that
  stalled for 70 s was dropped.

### For the owner to decide
Each of these was seen, and could hurt a user. README.md or NOTES.md allows all but the last, which
is how the server library starts.

1. **One mistyped `DELAY` can spoil a rehearsal.** `ADD 10:00 sample` and `DELAY 20:00` (for 0:20) send
   the step for good. `DELAY 0:20` is then `ERR sent`, so nothing can ever be planned before 10:00.
   Likewise at 0:40, with a report for 0:38 on its way, `DELAY 0:02` shows it to the planners, and
   `DELAY 0:20` is then `ERR confirmed`. Should such a `DELAY` ask first?
2. **An ordinary `DELAY` can be refused, though TICKET.md says that the reply is `OK`.** At 0:40, a sent
   step at 0:55 makes `DELAY 0:10` `ERR sent`, and a confirmed report for 0:15 makes `DELAY 0:30`
   `ERR confirmed`. These are NOTES.md's two open questions.
3. **Nor can a `SKIP` or a late `REPORT` be corrected.** After `SKIP 900:00`, `SKIP 9:00` is `ERR past`.
   At 0:40, `REPORT 0:15 idle 90 2000` (for 900) is confirmed at once, and the right one is refused.
4. **Idle reports can use up the room for a step's.** After 4,000 of them, the report that a sample
   failed is `ERR full`, so the planners never learn of it. Reports on their way count too.
5. **A plan in trouble takes edits that are still short.** After a bad report, a `MOVE` that leaves a
   sample at `battery=40` gets `OK`, since it was lower before. A turn can be added at `free=-1400`,
   and has no `trouble=` mark.
6. **A planner can tell that a report was filed,** though not what it says. On a timeline of 3,900
   reports, the next reply took 1.3 ms against 0.3 ms.
7. **A journal that's cut short, as by a bad copy, opens with what's left.** With `state.1` cut to half
   of its data, the server started with 1 of 30 steps. Its log said only that 57 bytes were being
   removed, and consoles were told nothing. No kill caused this, and a journal that was empty or
   damaged in the middle was refused.

## 2027-01-08, a second review, at 7887906

**No bug found.** This one looked where the first didn't.

### What was tried, on the built server
- Three earlier builds (c9abefd, 83f4681 and b98af4a) beside today's, on 36,000 random commands. Every
  reply and timeline was the same. Today's then opened all 24 of their folders and carried on. Going
  back, b98af4a showed the same timeline, and the two from before sequences refused it unharmed.
- Nine consoles sending 58,000 random commands at once, with the clock running. The levels added up
  after every reply, no sent step or confirmed report changed, and the consoles ended in step.
- 13 kills just as the journal was rewritten, on a timeline of 5,990 lines. SIGTERM, SIGINT and SIGHUP
  just after a paste, and a server that was suspended for 70 s. Nothing acknowledged was lost.
- 21 odd settings of `TOKENS`, `--instructor` and `--data`, one rehearsal's folder inside another's,
  the server's own lines sent back to it, and a second `LOGIN` with the instructor's token.
- A command typed a byte at a time between updates, the 60 s limit on a line while updates flow, and
  2,000 commands piped in by a client that then closes its sending side.
- Memory limits of 64 to 512 MB, with 5,990 lines and every connection taken: edits were still saved.
  20,000 sign-ins left no open files behind, and the server at 6 MB.
- The clock's pace over three minutes at speeds 1, 59 and 61, and under a flood of `MOVE`s with 100
  consoles on 5,990 lines. It kept time. With 1,000 consoles it made 16 ticks in 24 s.

### For the owner to decide
Each of these was seen. The first review's seven points still stand.

1. **Two `DELAY`s at the same instant make one update.** Two instructors sent `DELAY 0:30` and
   `DELAY 0:31`. Both got `OK`, and a console that wasn't slow was shown only `delay=0:31`. That
   happened in 98 of 100 such races. TICKET.md, README.md and rule 14 say that every console is shown
   a new delay. It isn't counted as a bug, since the console always ended on the delay in force.
2. **A busy plan can hold off a shorter `DELAY` for hours,** despite README.md's "Move the clock on and
   try again". With a photo every 5 minutes from 0:25 to 10:00, `DELAY 0:15` was refused at every
   minute from 0:05 to 9:44. The delay can also be pinned both ways: at 0:40, with a step at 1:00 and a
   report for 0:20, both 0:19 and 0:21 are refused. This bears on NOTES.md's two open questions.
3. **Instructors can't see a report that's on its way, and can overwrite each other's.** At 0:30, one
   sent `REPORT 0:30 failed 320 1900` and another `REPORT 0:30 done 750 1600`. Both got a plain `OK`,
   and nobody ever saw the failure.
4. **After a restart, the clock runs before anyone has signed in again.** At speed 3600, a planner who
   came back 3 s after the restart found her step at 3:00 already sent. Should it restart held?
5. **The `NOW` line can show a flat battery and no trouble.** With samples at 0:30 and 0:45, `SKIP 0:50`
   and `REPORT 0:30 done 100 1600` give `battery=-110` and no `trouble-sent`, as the step is past. Only
   its `AT` line is marked.
6. **Nothing shows who moved or dropped a step.** Ann's sequence still said `by=ann` after Bob had
   moved it, and his `DROP 2` then removed all four of its steps.
7. **A script that hangs up without reading loses its commands.** Of 50 `ADD`s that were sent before a
   full close, only the first was run. A script that reads the replies loses none.
8. **A very slow link can't load a large timeline.** A console that read 1 KB every second was
   disconnected partway through the 500 KB, as if it had read nothing. At 4 KB a second it caught up.
   That's how the server library measures progress.
