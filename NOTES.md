# Notes

## Rules that must always hold
1. Nobody adds, moves or drops a step at a moment that a command can no longer reach under the delay
   in force, and a step that has been sent never becomes editable again.
2. A number that is labeled confirmed is one that the instructor reported, and it never changes.
3. No planner learns anything from a report, even one that is later replaced, before light could have
   brought it home under the delay in force.
4. No edit drains the predicted battery below its reserve or overflows the memory, at that step or
   at any later one. Where a report has already done so, no edit makes it worse.
5. Every console ends on the delay in force, and is shown the same plan, predicted from the reports
   that have arrived, with each step that is in trouble marked.
6. Only planners change the plan, and only instructors report or move the clock.
7. Nothing that the server has acknowledged or shown is lost in a crash, except the speed.
8. A step keeps its author's name and its number, and a number is never used again.
9. A command that breaks none of the rules is accepted, and does just what it says. A report is
   kept as it was given, unless an instructor replaces it before it arrives.
10. A sequence is never split. Its steps keep their order and spacing, with no other step among
    them, and either all are editable or none is.
11. A sequence is added, moved or dropped whole or not at all. No update shows part of such a
    change, and no crash keeps part of one.
12. A change of delay adds, moves and drops no step, and leaves the time and the speed as they were.
13. Every step whose minute has come can be reported, however many other reports there are.
14. After a restart, the mission time doesn't move until an instructor moves it.
15. An `OK` never hides that a report was replaced.

## Other rules

### Planning
- Any planner may move or drop any step or sequence.
- An edit of a sequence judges each step against its own old shortfall. So a move that helps three
  steps and puts the fourth deeper in trouble is refused.
- `taken` is about the earliest minute that clashes. It names the sequence if that's a waiting minute.
- A `MOVE` that would make a sequence begin before 0:00 is `too-late`.
- Steps that have been sent still count toward the limit of 2,000.

### Predictions and reports
- Predictions assume that every step runs in full, even one in trouble, so a level may be negative.
- A past step with no report of its own stays `sent`, with its prediction and any `trouble=` mark,
  even when a later step of the same sequence is confirmed.
- Reports may be filed in any order. One for an earlier minute never overrides a later one.
- An instructor's command can't be undone, and the server doesn't ask first. A mistyped `SKIP` sends
  steps and confirms reports for good, and a report that's filed after its arrival time is confirmed
  at once.

### The clock
- Mission time stands still while the server can't save, and with no restart goes on at the same
  speed. It falls behind while a save takes over a second, and doesn't catch up. The machine's date
  doesn't affect it. It stops at 9999:59, where its next move sets the speed to 0.
- The clock moves once a real second, and is never ahead of the speed that was set. A change of speed
  drops the part of a real second that had gone, and keeps the part of a mission minute. A `SKIP` to
  a later minute, or a restart, begins its minute afresh. A `DELAY` drops no part of either.

### Starting the server
- A rehearsal that any earlier build saved still opens. After that, a build that saved the speed
  refuses it, so going back takes a copy of the folder from before the upgrade.
- A name is 1 to 32 ASCII letters, digits, `-` or `_`. The server exits with 2 if one isn't, or if no
  instructor is named, or one who has no token.

### Connections
- A connection has 60 seconds to sign in, and one try. After that it may stay silent for ever, a
  mistyped command doesn't close it, and a blank line gets no reply.
- A line may have 512 bytes before its newline, and has to end within 60 seconds of its first byte.
  Otherwise the server closes the connection.
- Commands that are sent together are run in order, and each is answered before the next is run.
- A slow console skips ahead to the latest timeline. It's disconnected if it reads nothing for 60
  seconds while an update waits.
