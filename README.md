# Timeline Behind Light Delay

This is a TCP server on which a team rehearses operating an imaginary spacecraft, one so distant that
commands take many minutes to reach it, and its reports take as long to come back.

**Planners** put turns, photographs and sampling attempts on one shared timeline, and the server
predicts the battery charge and free memory after each of those **steps**. An **instructor** runs the
clock, plays the spacecraft, and reports what really happened. When a report arrives, the server
predicts again from there, and shows everyone which steps are now in trouble and which of them can
still be changed.

## How a rehearsal works

A rehearsal has its own clock, which shows mission time as `H:MM` and starts at 0:00. It's **held**,
which means that it stands still, until an instructor runs it. The **delay** is how long light takes
to travel one way, and is 0:20 at first. Because of it, a step goes through three stages:

1. A step is **editable** while a command could still reach the spacecraft before the step's minute.
   Planners can move it or drop it.
2. It's **sent** once it's too late for that, and then nobody can change it. The last minute that a
   command can no longer reach is called `sent-through`, and is usually the clock plus the delay. So
   at 0:10, a step at 0:30 has been sent, and one at 0:31 is still editable.
3. It's **confirmed** once the instructor's report on its own minute has arrived, which takes one
   delay from that minute. So a report on 0:30 arrives at 0:50. Until then the report is on its way,
   and is on nobody's timeline.

A confirmed minute shows the battery and memory levels that were reported. All other levels are
predictions.

## The spacecraft

The spacecraft starts with a full battery of 1,000 Wh, of which 300 are the reserve, and 2,000 MB of
free memory. Each minute, sunlight adds 2 Wh and the downlink frees 5 MB. A minute has room for one step.

| Step | Battery | Memory |
|-|-|-|
| `turn DEGREES`, from -180 to 180 but not 0 | 1 Wh for each 3 degrees, rounded up | none |
| `photo FRAMES`, from 1 to 100 | 2 Wh a frame | 20 MB a frame |
| `sample` | 250 Wh | 400 MB |

A step is **in trouble** if it's predicted to leave the battery below the reserve, or to overflow the
memory. A turn stores nothing, so only the battery counts for it, even when the memory is overflowing.

The server refuses an edit that would put any step in trouble, so trouble only comes from a report.
Planners can still edit a plan that's in trouble, as long as each new step is safe and no other step
gets any deeper into trouble. A step may be moved even if that doesn't get it all the way out.

## Running a rehearsal

Build the server, give each person a name and a secret token, and start it:

    stet build
    export TOKENS=ann:ann-0123456789abcdef,ivy:ivy-0123456789abcdef
    tmp/main --listen 127.0.0.1:7000 --instructor ivy --data data

Everyone in `TOKENS` is a planner, unless an `--instructor` names them. Use random tokens for a real
rehearsal, and a network or a tunnel that you trust, since nothing is encrypted. The `--data` folder
holds one rehearsal, so give the next one a new folder.

Each person needs a **console**, which is any program that sends and shows lines of text. Open two
more terminals, one for Ann and one for Ivy, and run `nc 127.0.0.1 7000` in each.

In the examples, `ann>` or `ivy>` marks what that person types, and the lines below it are what their
console then shows. The examples on this page follow on from each other, as one rehearsal. First, both
sign in, which they have a minute to do:

    ann> LOGIN ann-0123456789abcdef
    OK ann planner
    NOW 0:00 speed=0 delay=0:20 sent-through=0:20 predicted battery=1000 free=2000
    ivy> LOGIN ivy-0123456789abcdef
    OK ivy instructor
    NOW 0:00 speed=0 delay=0:20 sent-through=0:20 predicted battery=1000 free=2000

The `NOW` line gives the clock, and the levels that are predicted for this minute. Ann plans two
sampling attempts, after finding that 0:15 is too soon:

    ann> ADD 0:15 sample
    ERR too-late commands have already left for every minute through 0:20
    ann> ADD 0:30 sample
    OK 1
    AT 0:30 editable step=1 by=ann action=sample predicted battery=750 free=1600
    NOW 0:00 speed=0 delay=0:20 sent-through=0:20 predicted battery=1000 free=2000
    ann> ADD 1:30 sample
    OK 2
    AT 1:30 editable step=2 by=ann action=sample predicted battery=620 free=1500
    NOW 0:00 speed=0 delay=0:20 sent-through=0:20 predicted battery=1000 free=2000

The first line of each answer is the reply, which only Ann sees. The rest is an **update**, which every
console is sent, so Ivy sees the same `AT` and `NOW` lines.

Ivy skips the clock ahead to the first attempt, and reports that it failed and left only 320 Wh and
1,900 MB. Nobody is shown that until she skips to 0:50, when the report arrives:

    ivy> SKIP 0:30
    OK
    AT 0:30 sent step=1 by=ann action=sample predicted battery=750 free=1600
    NOW 0:30 speed=0 delay=0:20 sent-through=0:50 predicted battery=750 free=1600
    ivy> REPORT 0:30 failed 320 1900
    OK
    ivy> SKIP 0:50
    OK
    AT 0:30 confirmed step=1 by=ann action=sample outcome=failed reported battery=320 free=1900
    AT 1:30 editable step=2 by=ann action=sample predicted battery=190 free=1600 trouble=battery
    NOW 0:50 speed=0 delay=0:20 sent-through=1:10 predicted battery=360 free=2000 trouble-sent=0 trouble-editable=1

Ann sees that her second attempt is in trouble. It's still editable, so she puts it off until the
battery has recovered:

    ann> MOVE 2 2:30
    OK
    GONE 1:30
    AT 2:30 editable step=2 by=ann action=sample predicted battery=310 free=1600
    NOW 0:50 speed=0 delay=0:20 sent-through=1:10 predicted battery=360 free=2000

Ivy could also have let the clock run, with `SPEED 1` for real time or `SPEED 60` for a minute each
second.

To take a break, stop the server, and later start it on the same folder. Whenever it starts, the clock
is held at the time that was saved, and every console sees `speed=0` until an instructor sends `SPEED`.
The speed is the only acknowledged thing that a restart doesn't keep.

## The commands

A console's first line has to be `LOGIN TOKEN`. After that it can send the commands below, in upper
or lower case. Each gets one reply, which is `OK` or `ERR word explanation`. Sequences and changes of
delay have their own sections further down.

| Who | Command | What it does | Its `ERR` words |
|-|-|-|-|
| Planner | `ADD TIME STEP` | Adds a step, and replies with its number | `too-late` `taken` `full` `battery` `memory` |
| Planner | `SEQUENCE TIME ITEM, ITEM, …` | Adds a sequence, and replies with its number. An item is a step or `wait MINUTES` | `too-late` `range` `taken` `full` `battery` `memory` |
| Planner | `MOVE NUMBER TIME` | Moves a step, with the rest of its sequence | `missing` `too-late` `range` `taken` `battery` `memory` |
| Planner | `DROP NUMBER` | Removes a step, with the rest of its sequence | `missing` `too-late` |
| Instructor | `REPORT TIME OUTCOME BATTERY FREE` | Says how a minute really ended. `OUTCOME` is `done` or `failed`, or `idle` if it had no step | `future` `confirmed` `outcome` `full` |
| Instructor | `SPEED N` | Runs the clock at `N` times real time, up to 3600. It starts at 0, which holds it | |
| Instructor | `SKIP TIME` | Moves the clock forward to that time | `past` |
| Instructor | `DELAY TIME` | Sets the one-way light delay (0:20 at first), from 0:01 to 9999:59 | `sent` `confirmed` |

Here is what each of those words means:

| Word | Why the command was refused |
|-|-|
| `too-late` | The edit touches a minute that isn't later than `sent-through` |
| `taken` | Another step or sequence has a minute that the edit needs |
| `missing` | No step has that number |
| `range` | A sequence would end after 9999:59 |
| `battery`, `memory` | A step would be put in trouble, or deeper in it |
| `full` | The plan would have over 2,000 steps. Or the report is `idle` and for a new minute, and the rehearsal already holds 4,000 reports or more, of any kind. A `done` or `failed` report never gets this |
| `future` | The clock hasn't reached that minute |
| `outcome` | The report says `idle` of a minute that has a step, or `done` or `failed` of one that has none |
| `past` | The clock is already later than that |
| `sent` | The new delay would make a sent step editable |
| `confirmed` | A report has already arrived, and the command would change it or put it back on its way |

An edit gets the first of the words in its row that applies, except that `battery` or `memory` is for
the earliest step in new trouble.

Any command may also get `syntax`, `forbidden`, or if the disk fails, `unsaved` or `unsure`. After
`unsure` or no reply it may have been saved, so look at the timeline. Other errors change nothing.

Any instructor can replace a report that's still on its way, by sending another for the same minute.
The reply says what was replaced, as in `OK replaced failed 320 1900`. That's so whoever filed the old
one, and even if the two are the same. Only the sender is told, and there's no update.

## What a console is shown

A console is sent the whole timeline when it signs in, and then whatever changes:

| Line | Meaning |
|-|-|
| `AT TIME …` | Replaces the line for that minute. The levels are those after its step. `trouble=` marks a step that's in trouble |
| `GONE TIME` | That minute no longer has a step |
| `NOW TIME …` | Ends each update, with the clock and the levels predicted for this minute. Those are followed by `trouble=battery` if its battery is below 300, `trouble=memory` if its `free` is negative, or `trouble=battery,memory` for both. If steps after this minute are in trouble, it then counts those that are sent and those that are still editable |
| `BYE reason` | The server is closing the connection |

## Sequences

A real sampling attempt takes several steps, which can be planned as one **sequence**:

    ann> SEQUENCE 9:28 turn 90, photo 20, wait 2, sample, turn -90
    OK 3
    AT 9:28 editable step=3 sequence=3 by=ann action=turn:90 predicted battery=970 free=2000
    AT 9:29 editable step=4 sequence=3 by=ann action=photo:20 predicted battery=932 free=1600
    AT 9:32 editable step=5 sequence=3 by=ann action=sample predicted battery=688 free=1215
    AT 9:33 editable step=6 sequence=3 by=ann action=turn:-90 predicted battery=660 free=1220
    NOW 0:50 speed=0 delay=0:20 sent-through=1:10 predicted battery=360 free=2000
    ann> ADD 9:30 photo 1
    ERR taken sequence 3 is waiting at 9:30

- A sequence has 2 to 20 steps, which get the next numbers. The first is also the sequence's. Each
  step takes a minute, and one `wait` of 1 to 60 minutes may stand between two steps. Spaces around
  the commas are optional.
- Its minutes are its own, from its first step to its last. Nothing else can go in them, and it can't
  be placed around another step.
- `MOVE` and `DROP` take any of its steps, and act on all of it. Here `MOVE 5 10:00` would put the
  sample at 10:00, and so the first turn at 9:56. Only the finished plan is checked for trouble.
- **It leaves as one message.** When the clock plus the delay reaches its first step, all of its steps
  are sent, and `sent-through` jumps to its last minute. A step that fails doesn't cancel the rest.
  **To decide halfway, use two sequences,** such as one that turns and photographs, and a later one
  that samples and turns back.
- Each minute is still reported by itself. A waiting minute is `idle`, and has no line until then.

## Changing the delay

An instructor may send `DELAY` at any time, whether the clock is held or running. It takes effect at
once: `sent-through` is worked out from the new delay, and a report arrives one new delay after its
minute, even if it was already on its way. Every console ends on the delay in force, though changes
that come close together may share one update. Setting the delay that's already in force makes none.

So a longer delay may send steps and hold back reports, and a shorter one may confirm reports and
reopen empty minutes that were `too-late`. **What has been sent or confirmed can't be taken back.** A
`DELAY` is refused if it would make a sent step editable, or put a confirmed report back on its way,
and the refusal names the nearest delay that would be accepted:

    ivy> SKIP 2:15
    OK
    AT 2:30 sent step=2 by=ann action=sample predicted battery=310 free=1600
    NOW 2:15 speed=0 delay=0:20 sent-through=2:35 predicted battery=530 free=2000
    ivy> DELAY 2:00
    ERR confirmed the report for 0:30 has already arrived, so for now the delay can be at most 1:45
    ivy> DELAY 0:14
    ERR sent the step at 2:30 has already left, so for now the delay has to be at least 0:15

To get the delay that you want, **accept the one that the refusal names, move the clock on a minute,
and ask again,** as often as it takes:

    ivy> DELAY 0:15
    OK
    NOW 2:15 speed=0 delay=0:15 sent-through=2:30 predicted battery=530 free=2000
    ivy> SKIP 2:16
    OK
    NOW 2:16 speed=0 delay=0:15 sent-through=2:31 predicted battery=532 free=2000
    ivy> DELAY 0:14
    OK
    NOW 2:16 speed=0 delay=0:14 sent-through=2:30 predicted battery=532 free=2000

That may gain nothing while every minute has a step or a report. To begin a later attempt, `SKIP`
first and then set the delay.

## What's proved

The program is written in Stet, whose compiler proves claims about the code for every possible input.
`stet prove --thorough` checks the proofs. What a command can reach, and when a report arrives, both
go by the delay that's in force.

These hold for every change that's saved, including those of any command that's added later:

- No step is added, moved or dropped at a minute that a command can't reach, which includes every
  minute of a sequence that has been sent. A sent step never becomes editable again, and the clock
  never goes back.
- No report is filed before its minute, or ever removed. Once it has arrived, it's never changed or
  put back on its way.
- No edit puts any step in trouble, or deeper in it. For `ADD`, `SEQUENCE` and `MOVE`, this holds
  because the edited plan is checked on every call. A `DROP` is proved to need no check.
- No two steps share a number, no number is used again, and a step keeps its author, its action and
  its sequence.
- A sequence never has another step among its own. It keeps the same steps, in the same order and
  spacing, unless it's dropped whole.

These hold for today's commands:

- A command is accepted if it meets these conditions, and otherwise it's refused and changes nothing:
  - An edit comes from a planner, is in time, finds the step and the free minutes that it needs, and
    keeps the rules above. It leaves at most 2,000 steps, and none after 9999:59.
  - Any other command comes from an instructor, and keeps the rules above.
  - A `REPORT` is for a minute that isn't yet confirmed, and says `idle` exactly when that minute has
    no step. If it's `idle` and replaces none, it leaves at most 4,000 reports, counting those on
    their way. So a step can be reported however many other reports there are.
- An accepted command does what it says. An edit acts on its step, or on all of its sequence, and
  leaves the other steps alone. `ADD` and `SEQUENCE` reply with the new number, and a report is kept
  as it was given.
- No command does away with a report unless its reply says what that report held. A `REPORT` gets a
  plain `OK` only if it's the first for its minute.
- A planner's command changes only the plan, and an instructor's never adds, moves or drops a step.
  No command but `SKIP` sets the time, none but `SPEED` the speed, and none but `DELAY` the delay.
- A tick of the clock leaves the plan, the filed reports and the delay alone, and never moves a clock
  that's held.

These hold for the timeline that the server works out for consoles, where each row is an `AT` line:

- There's one row for each minute that has a step or a report that has arrived, and no others. A row
  is confirmed exactly when its report has arrived, and then holds just what was reported. The others
  are editable exactly when a command can reach them, and no sequence is ever partly editable.
- The levels that are worked out for each row, and for the current minute, are right. They start from
  the last confirmed minute up to that one, or else from a fresh spacecraft, and follow the numbers
  under "The spacecraft" a minute at a time.
- A report on its way is secret from planners. Filing or replacing it makes no update. It makes no
  difference to a planner's reply, to any `AT`, `GONE` or `NOW` line, or to whether a `DELAY` is
  accepted.

### Where the proofs stop

- The proofs begin with a parsed command from a signed-in member, and end with its reply and the
  timeline's rows and levels. That those then reach each console, in the right words, is only tested.
- They don't cover the disk. A command that meets every condition may still get `unsaved` or `unsure`.
- They cover calls that return, and don't rule out a panic.
- They trust Stet's store, which holds the saved data, and assume that only this server has written
  the data folder. The store also checks the first two rules above as it saves each change.
- They say nothing of timing. Saving a report takes a moment, so a planner who times replies can
  tell that something was saved, though not what it holds.

## What's only tested

No proof covers the following, so it's only known to hold in the cases that the tests try.

- Only someone with a token can sign in, they get the right role, and a connection is held to its
  limits.
- A line is read as the command that it spells, and a sequence's waits space its steps correctly.
- A refused command gets the right word. A refused `DELAY` names the nearest delay that would do, and
  the advice above reaches the one that you want.
- The store has room for a report on each of 2,000 steps, on top of 4,000 `idle` ones.
- The running clock keeps its pace, even when a `SKIP` or a `SPEED` comes during a tick.
- Each line has the right text, including the `trouble=` marks and every field of the `NOW` line, and
  the consoles stay in step with each other.
- Nothing that was acknowledged or shown is lost in a crash, except the speed, and no update or crash
  leaves part of an edit.
- The server starts with the clock held, even on a full disk.
- Rehearsals that earlier builds saved still open. The tests open one from before there were
  sequences, and one with 4,000 reports and a running clock.

`stet test --thorough --scripts` runs the tests. They compare random rehearsals with an independent
model. Those have two planners and two instructors, sequences, a running clock, commands from the
wrong role, and delays that start at up to 90 minutes and change along the way. Other tests compare
the clock with a perfect one under random speeds and skips, and simulate races and disk faults. The
scripts run the built server with a full timeline and 100 consoles, and play the examples on this page.
