# Timeline Behind Light Delay

A TCP server for rehearsing operations with a spacecraft so distant that commands take many minutes
to reach it. Planners put turns, photographs and sampling attempts on one timeline, and the server
predicts battery charge and free memory. An instructor reports what really happened. When a report
arrives, every console is shown which steps are now in trouble, and which can still be changed.

## Running it

    stet build
    export TOKENS=ann:ann-0123456789abcdef,ivy:ivy-0123456789abcdef
    tmp/main --listen 127.0.0.1:7000 --instructor ivy --data data

Everyone in `TOKENS` is a planner, unless an `--instructor` names them. Use random tokens for a real
rehearsal, and a network or a tunnel that you trust, since nothing is encrypted. The folder holds one
rehearsal, so give the next one a new folder.

Whenever the server starts, the clock is held at the time that was saved, and every console sees
`speed=0` until an instructor sends `SPEED`. The speed is the only acknowledged thing that a restart
doesn't keep.

A console is any program that sends lines, such as `nc 127.0.0.1 7000`. This is Ann's, with `>`
before what she types:

    > LOGIN ann-0123456789abcdef
    OK ann planner
    NOW 0:00 speed=0 delay=0:20 sent-through=0:20 predicted battery=1000 free=2000
    > ADD 0:15 sample
    ERR too-late commands have already left for every minute through 0:20
    > ADD 0:30 sample
    OK 1
    AT 0:30 editable step=1 by=ann action=sample predicted battery=750 free=1600
    NOW 0:00 speed=0 delay=0:20 sent-through=0:20 predicted battery=1000 free=2000
    > ADD 1:30 sample
    OK 2
    AT 1:30 editable step=2 by=ann action=sample predicted battery=620 free=1500
    NOW 0:00 speed=0 delay=0:20 sent-through=0:20 predicted battery=1000 free=2000

Ivy signs in on another console, and sends `SKIP 0:50` and then `REPORT 0:30 failed 320 1900`. Ann
sees her second attempt get into trouble, and puts it off until the battery has recovered:

    AT 0:30 sent step=1 by=ann action=sample predicted battery=750 free=1600
    NOW 0:50 speed=0 delay=0:20 sent-through=1:10 predicted battery=790 free=1700
    AT 0:30 confirmed step=1 by=ann action=sample outcome=failed reported battery=320 free=1900
    AT 1:30 editable step=2 by=ann action=sample predicted battery=190 free=1600 trouble=battery
    NOW 0:50 speed=0 delay=0:20 sent-through=1:10 predicted battery=360 free=2000 trouble-sent=0 trouble-editable=1
    > MOVE 2 2:30
    OK
    GONE 1:30
    AT 2:30 editable step=2 by=ann action=sample predicted battery=310 free=1600
    NOW 0:50 speed=0 delay=0:20 sent-through=1:10 predicted battery=360 free=2000

## Sequences

A sampling attempt takes several steps, which can be planned as one sequence. In a new rehearsal:

    > SEQUENCE 1:28 turn 90, photo 20, wait 2, sample, turn -90
    OK 1
    AT 1:28 editable step=1 sequence=1 by=ann action=turn:90 predicted battery=970 free=2000
    AT 1:29 editable step=2 sequence=1 by=ann action=photo:20 predicted battery=932 free=1600
    AT 1:32 editable step=3 sequence=1 by=ann action=sample predicted battery=688 free=1215
    AT 1:33 editable step=4 sequence=1 by=ann action=turn:-90 predicted battery=660 free=1220
    NOW 0:00 speed=0 delay=0:20 sent-through=0:20 predicted battery=1000 free=2000
    > ADD 1:30 photo 1
    ERR taken sequence 1 is waiting at 1:30

- A sequence has 2 to 20 steps, which get the next numbers. The first is also the sequence's. Each
  step takes a minute, and one `wait` of 1 to 60 minutes may stand between two steps. Spaces around
  the commas are optional.
- Its minutes are its own, from its first step to its last. Nothing else can go in them, and it can't
  be placed around another step.
- `MOVE` and `DROP` take any of its steps, and act on all of it. Here `MOVE 3 2:00` would put the
  sample at 2:00, and so the first turn at 1:56. Only the finished plan is checked for trouble.
- **It leaves as one message.** When the clock plus the delay reaches its first step, all of its steps
  are sent, and a step that fails doesn't cancel the rest. **To decide halfway, use two sequences,**
  such as one that turns and photographs, and a later one that samples and turns back.
- Each minute is still reported by itself. A waiting minute is `idle`, and has no line until then.

## Changing the delay

An instructor may send `DELAY` at any time, whether the clock is held or running. It takes effect at
once: `sent-through` is worked out from the new delay, and a report arrives one new delay after its
minute, even if it was already on its way. Every console ends on the delay in force, though changes
that come close together may share one update. Setting the delay that's already in force makes none.

So a longer delay may send steps, and a shorter one may confirm reports. **Neither can be taken back.**
A `DELAY` is refused if it would make a sent step editable, or put a confirmed report back on its way.
At 0:40, with a sent step at 0:55 and a confirmed report for 0:15:

    > DELAY 0:14
    ERR sent the step at 0:55 has already left, so for now the delay has to be at least 0:15
    > DELAY 0:26
    ERR confirmed the report for 0:15 has already arrived, so for now the delay can be at most 0:25

To get the delay that you want, **accept the one that the refusal names, move the clock on a minute,
and ask again,** as often as it takes. Here that's `DELAY 0:15`, `SKIP 0:41` and `DELAY 0:14`. It may
gain nothing while every minute has a step or a report.

To begin a later attempt, `SKIP` first and then set the delay.

## The spacecraft

It starts with a full battery of 1,000 Wh, of which 300 are the reserve, and 2,000 MB of free memory.
Each minute, sunlight adds 2 Wh and the downlink frees 5 MB. A minute has room for one step.

| Step | Battery | Memory |
|-|-|-|
| `turn DEGREES`, from -180 to 180 but not 0 | 1 Wh for each 3 degrees, rounded up | none |
| `photo FRAMES`, from 1 to 100 | 2 Wh a frame | 20 MB a frame |
| `sample` | 250 Wh | 400 MB |

## The protocol

Times are mission time, as `H:MM`. The first line has to be `LOGIN TOKEN`. Commands may be in either
case, and each gets one reply, which is `OK` or `ERR word explanation`.

| Who | Command | What it does | Its `ERR` words |
|-|-|-|-|
| Planner | `ADD TIME STEP` | Adds a step, and replies with its number | `too-late` `taken` `full` `battery` `memory` |
| Planner | `SEQUENCE TIME ITEM, ITEM, …` | Adds a sequence, and replies with its number. An item is a step or `wait MINUTES` | `too-late` `range` `taken` `full` `battery` `memory` |
| Planner | `MOVE NUMBER TIME` | Moves a step, with the rest of its sequence | `missing` `too-late` `range` `taken` `battery` `memory` |
| Planner | `DROP NUMBER` | Removes a step, with the rest of its sequence | `missing` `too-late` |
| Instructor | `REPORT TIME OUTCOME BATTERY FREE` | Says how a minute really ended. `OUTCOME` is `done` or `failed`, or `idle` if it had no step | `future` `confirmed` `outcome` `full` |
| Instructor | `SPEED N` | Runs the clock at `N` times real time, up to 3600. It starts at 0, which holds it | |
| Instructor | `SKIP TIME` | Moves the clock forward to that time | `past` |
| Instructor | `DELAY TIME` | Sets the one-way light delay (0:20 at first), from 0:01 to 9999:59 | `sent` `confirmed` |

Any command may also get `syntax`, `forbidden`, or if the disk fails, `unsaved` or `unsure`. After
`unsure` or no reply it may have been saved, so look at the timeline. Other errors change nothing.

An edit gets the first of its words that applies, except that `battery` or `memory` is for the
earliest step in new trouble. `range` means that a sequence would end after 9999:59.

A `done` or `failed` report never gets `full`. An `idle` report for a new minute does, once the
rehearsal holds 4,000 reports or more, of any kind.

A step is **editable** while its time is later than `sent-through`, and **sent** from then on. That's
the clock plus the delay, or the last minute of a sequence that has been sent, if that's later. A
report arrives one delay after its minute, and only then is that minute **confirmed**. Until then
it's on nobody's timeline, and any instructor can replace it.

A `REPORT` that replaces one says what it replaced, as in `OK replaced failed 320 1900`. That's so
whoever filed the old one, and even if the two are the same. Only the sender is told, and there's no
update.

A console is sent the whole timeline when it signs in, and then whatever changes:

| Line | Meaning |
|-|-|
| `AT TIME …` | Replaces the line for that minute. The levels are those after its step. `trouble=` marks a step that's predicted to go below the reserve or overflow the memory |
| `GONE TIME` | That minute no longer has a step |
| `NOW TIME …` | Ends each update, with the clock and the levels predicted for this minute. Those are followed by `trouble=battery` if its battery is below 300, `trouble=memory` if its `free` is negative, or `trouble=battery,memory` for both. If future steps are in trouble, it then counts those that are sent and those that are still editable |
| `BYE reason` | The server is closing the connection |

## What's proved

A step is *in trouble* if it's predicted to leave the battery below the reserve, or to overflow the
memory. A turn stores nothing, so only the battery counts for it, even where `free=` is negative.
What a command can reach, and when a report arrives, both go by the delay that's in force. So a
shorter delay may reopen empty minutes that were `too-late`, and bring reports in sooner.

These hold for every change that's saved, including those of any command that's added later:

- No step is added, moved or dropped at a minute that a command can't reach, which includes every
  minute of a sequence that has been sent. A sent step never becomes editable again, and the clock
  never goes back.
- No report is filed before its minute, or ever removed. Once it has arrived, it's never changed or
  put back on its way.
- No edit puts any step in trouble, or deeper in it. For `ADD`, `SEQUENCE` and `MOVE`, this holds
  because the edited plan is checked on every call. A `DROP` is proved to need no check.
- No two steps share a number, no number is used again, and a step keeps its author, its action and
  its sequence.
- A sequence never has another step among its own. It keeps the same steps, in the same order and
  spacing, unless it's dropped whole.

These hold for today's commands:

- A command is accepted if it meets these conditions, and otherwise it's refused and changes nothing:
  - An edit comes from a planner, is in time, finds the step and the free minutes that it needs, and
    keeps the rules above. It leaves at most 2,000 steps, and none after 9999:59.
  - Any other command comes from an instructor, and keeps the rules above.
  - A `REPORT` is for a minute that isn't yet confirmed, and says `idle` exactly when that minute has
    no step. If it's `idle` and replaces none, it leaves at most 4,000 reports, counting those on
    their way. So a step can be reported however many other reports there are.
- An accepted command does what it says. An edit acts on its step, or on all of its sequence, and
  leaves the other steps alone. `ADD` and `SEQUENCE` reply with the new number, and a report is kept
  as it was given.
- No command does away with a report unless its reply says what that report held. A `REPORT` gets a
  plain `OK` only if it's the first for its minute.
- A planner's command changes only the plan, and an instructor's never adds, moves or drops a step.
  No command but `SKIP` sets the time, none but `SPEED` the speed, and none but `DELAY` the delay.
- A tick of the clock leaves the plan, the filed reports and the delay alone, and never moves a clock
  that's held.

These hold for the timeline that the server works out for consoles, where each row is an `AT` line:

- There's one row for each minute that has a step or a report that has arrived, and no others. A row
  is confirmed exactly when its report has arrived, and then holds just what was reported. The others
  are editable exactly when a command can reach them, and no sequence is ever partly editable.
- The levels that are worked out for each row, and for the current minute, are right. They start from
  the last confirmed minute up to that one, or else from a fresh spacecraft, and follow the numbers
  under "The spacecraft" a minute at a time.
- A report on its way is secret from planners. Filing or replacing it makes no update. It makes no
  difference to a planner's reply, to any `AT`, `GONE` or `NOW` line, or to whether a `DELAY` is
  accepted.

### Where the proofs stop

- They begin with a parsed command from a signed-in member, and end with its reply and the timeline's
  rows and levels. That those then reach each console, in the right words, is only tested.
- They don't cover the disk. A command that meets every condition may still get `unsaved` or `unsure`.
- They cover calls that return, and don't rule out a panic.
- They trust Stet's store, which holds the saved data, and assume that only this server has written
  the data folder. The store also checks the first two rules above as it saves each change.
- They say nothing of timing. Saving a report takes a moment, so a planner who times replies can
  tell that something was saved.

### What's only tested

- Signing in, the role that it gives, and a connection's time limits.
- Parsing, including how waits space a sequence's steps.
- Which refusal is given, the delay that it suggests, and the advice on reaching the one that you want.
- That the store has room for a report on each of 2,000 steps, on top of 4,000 `idle` ones.
- The pace of the running clock, including when a `SKIP` or `SPEED` comes during a tick.
- The text of the lines, including the `trouble=` marks and every field of the `NOW` line, and that
  consoles stay in step.
- That nothing acknowledged or shown is lost in a crash, except the speed, and that no update or crash
  leaves part of an edit.
- That the server starts with the clock held, even on a full disk.

The tests compare random rehearsals with an independent model, with and without sequences, with
delays that start at up to 90 minutes and change along the way, two planners, two instructors, a
running clock and commands from the wrong role. They compare the clock with a perfect one, under
random speeds and skips. They also simulate races and disk faults, run the built server with a full
timeline and 100 consoles, and open two rehearsals that earlier builds saved: one from before there
were sequences, and one with 4,000 reports and a running clock.
