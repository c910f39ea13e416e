# Reviews

Since these were written, bugs 1 to 4 and point 6 have been fixed. The owner has decided that the
other points stay as they are.

## 2027-01-07, of 94795f3
Two bugs were found. The program wasn't changed.

I ran the built program against shell lines that play a shelf, where a board reads a base plus the
warmth of each job that's running. Unless a case says otherwise, `target` is 65, `critical` 80,
`quiet_limit` 40 with no `quiet_hours`, `poll_seconds` 0.1, `timeout_seconds` 0.4 and
`settle_seconds` 1, and the state folder starts empty. Waits of a day were tried on the tests'
simulated shelf, in a scratch copy.

These showed no bug: the edges of `kick_speed` and `kick_seconds`, misspelled keys, huge times and
costs, odd sensor output, odd job names, nine values of `TZ`, state files with a wrong key or cut
short mid-run, a state folder behind a link, a second governor, `nohup`, and SIGKILL in the middle
of a pause followed by a restart.

### Bug 1. Jobs that take turns lose their measured warmth, and a board goes critical again and again
**Input.** One board, `turn_seconds` 1, and jobs `a` and `b`, each with `allowance_seconds` 0 and
each adding 11 °C. The base is 56 °C, and 58 from the sixth second on. So the board then reads 69
with one job and 80 with both. Nothing fails, and the readings have no noise.

**Right answer.** `learned` shows 10.8 and 10.7 after three seconds, and the jobs never change. They
should go on swapping, with the board at 69 and the fan at 40. SPEC.md has the governor learn from
past pauses, and NOTES.md takes a job to add 5 °C only "until it's measured".

**What it did.** After eight swaps it resumed one job without pausing the other. The board went
critical, and the fan went to 100% in quiet time. That happened at 10, 21, 31, 42 and 53 seconds,
which is every ten settles, or every half hour if the jobs swap at each default settle.

It needs no allowance. With none, 22 °C a job, and a base of 34 and then 38, the board went critical
five times in a minute too. With 14 °C a job and a base of 45 throughout, it only went over its
target, and `learned` could be seen to fall from 13.9 to 5.0 for both jobs, with 8 lessons each,
every ten settles.

### Bug 2. Two spent jobs that take turns can still keep a third paused for good
**Input.** Board `top` has `ceiling` 65 and a base of 52 °C. Its jobs `a` and `b` have
`allowance_seconds` 0 and add 8 °C each. Job `c` has no allowance, adds 6 °C to board `low`, whose
base is 45, and adds nothing to `top`. A third board, `far`, reads 40. `turn_seconds` is 5 and
`timeout_seconds` 0.15. Then either of these:
- `far` fails to answer for 0.7 seconds of every 1.5, like a board on poor Wi-Fi.
- The fan's line fails for 0.2 seconds of every 1.

**Right answer.** `c` gets a turn. The ticket and rule 14 say that "spent jobs that take turns with
each other never keep another job paused for good". With neither fault, `c` resumes after 2 seconds.

**What it did.** It paused `c` after 1 second, and didn't resume it until the exit, a minute later.
Meanwhile `low` read 45, and the log went on with pause `a`, resume `a`, pause `b`, resume `b`, one
at each settle. A day's wait doesn't end it. On the simulated shelf, with `settle_seconds` 1800 and
a fan line that failed for 5 minutes of every 50, the third job stayed paused for the last 49.5
hours of a 50-hour run, while the spent two were paused or resumed 99 times.

### For the owner to decide
Each of these was seen, and is deliberate or follows from README.md or NOTES.md.
1. **The ticket's third job can still wait a day on a cool board.** Take bug 2's jobs with no fault,
   the default ceiling, and a base of 62, so that `top` reads 70. `c` is paused along with `a`, is
   estimated to warm `top` though it doesn't, and isn't measured again while it's paused. On the
   simulated shelf it waited 24 hours while the spent jobs swapped. Should it get a trial sooner?
2. **A kick can be too weak, with no warning.** With `kick_speed` 70, the fan got 40 and then 20, and
   never over 40 with the board at 79 °C. With no `quiet_hours` that's so all day. `check` passes,
   and the log says nothing. This is the open question in NOTES.md.
3. **A kick can delay a rise,** which the ticket says it never may. Take a fan line that needs 2
   seconds, `kick_speed` 70, `quiet_limit` 80, `poll_seconds` 4.2, `timeout_seconds` 3 and
   `settle_seconds` 15. The board reads 57.5, and then 85 at the second poll. The fan took 100 after
   8.0 seconds, against 6.2 with no kick. It waited for the line that ends the kick, as NOTES.md
   allows.
4. **A wavering sensor sets off kick after kick.** With `quiet_limit` 80, and readings that go between
   54.9 and 55.4 °C, the fan got 70, 3, 0, 70, 3, 0 and so on. NOTES.md says that a drop of under 5
   points is ignored, but a drop to `min_speed` isn't, and a test asks for that.
5. **No job is paused while the state can't be saved,** even at 90 °C. Deleting the state folder
   during a run is enough. The log says so at each poll.
6. **A broken `is_running` line passes `check`.** One that exits with 255, as ssh does when it can't
   log in, shows as `not running`, with exit code 0. `run` then left that job alone at 90 °C, and
   never mentioned it.
7. **The turn after a day's wait can make a board critical,** even if the estimate says that it will.
   A job that adds 25 °C to a board at 60 did so, and set off the fan at 100% in quiet time.
8. **A needless pause can come with under 40 jobs,** the limit in README.md. With six boards at 83 °C
   and six like jobs on each, 13 were paused, and 12 of those were enough by the estimates.

## 2027-01-07, of 99af022
Two more bugs were found. The program wasn't changed, so the two above still stand.

I looked where the review above didn't, with the same kind of shelf and the same settings. Waits of
50 hours were tried on the tests' simulated shelf, in a scratch copy.

These showed no bug: an allowance and the report across local midnight, the end of quiet hours, the
variables and files that a line inherits, SIGQUIT in the middle of a pause, SIGTERM, SIGINT or
SIGHUP to the governor and its helper processes together, a name that's twice in paused.json, and
memory and open files over 40 seconds of polls every 0.01. With 40 jobs, 10 boards and ten years of
lost time, `learned` took 1.2 seconds and `report --days 36500` took 0.3.

### Bug 3. A job that was idle when it was measured can keep its neighbor critical for good
**Input.** Board `top` has no job that can be paused, and a base of 67 °C. Board `low` has a base of
40, and a job `a` that's running but idle, as a build server is between builds. `turn_seconds` is 2.
The governor pauses `a` once and resumes it. After 3 seconds the base of `top` falls to 58. After 6,
`a` gets busy, and adds 24 °C to `top` and 20 to `low`. Nothing fails, and there's no noise.

**Right answer.** `a` is paused, which takes `top` from 82 °C to 58. It's the only job on the shelf.
SPEC.md has the governor pause jobs for the cooling needed, and NOTES.md says that a critical board
"gets more jobs paused at each poll". With lessons.json deleted, `a` was paused at once.

**What it did.** It never paused `a` again. `top` stayed critical, with the fan at 100% in quiet
time, for the remaining minute and after a restart. `learned` showed that `a` adds 0.0 to `top`, and
the log didn't say why nothing was paused. On the simulated shelf it was still so after 50 hours.

It needs no idle job. With ten jobs on `low` (base 30) that each add 2 °C there and 0.9 to `top`
(base 60), each was paused once. Then all ten were left running with `top` at 69, over its target.
That much follows from "under 1 °C counts as nothing" in NOTES.md.

### Bug 4. While the state can't be saved, a job on a cold board stays paused for good
**Input.** Boards `top` and `low` each have a base of 55 °C. Job `a` adds 12 °C to `top`, and job `b`
adds 5 to `low`. `turn_seconds` is 3. `a` is paused after a second. After 2.5 seconds the state
folder is deleted, the base of `top` falls to 30, and that of `low` rises to 62.

**Right answer.** `a` resumes. NOTES.md says that a job does so "when that should leave 2 °C under
the target of each board that it warms", and `top` would read 42. It says that a list which can't be
saved stops pauses, but not that it stops resumes. With the folder left in place, `a` resumed a
second after the change.

**What it did.** It left `a` paused until the exit, a minute later, when it resumed it with no
trouble. The log spoke only of failed saves and of a pause that it couldn't make. A full disk does
the same, and a day's wait doesn't end it: on the simulated shelf the job was paused for all of the
50 hours that followed.

### For the owner to decide
Each of these was seen, and is deliberate or follows from the ticket, README.md or NOTES.md.

9. **A slow warm-up wastes the kick.** With `kick_speed` 70, `quiet_limit` 80 and a board that warms
   from 50 to 63 °C, the fan got 0, 70, 4, 8, 16, 32, 48 and 64. The ticket's fan is only said to keep
   turning at 15. If it stops at 4, it stands still from then on, as it did before there were kicks.
   A `min_speed` of 15 avoids that, but then the fan never rests.
10. **One sensor that's stuck at 85 °C stops the whole shelf.** Every job on the other board, which
    was at 39 °C, was paused at once, a spent one too. Nothing was learned from that, and on the
    simulated shelf none had a turn in 50 hours.
11. **A `resume` line that fails for a running job puts that job out of reach.** README.md warns
    against such a line. With one, a single resume that worked but exited with 255 was enough. The
    job wasn't paused again, even at 87 °C or after a restart, and the report charged it 13 seconds
    when it had lost 1.
12. **A pause that takes effect late is undone on a critical board.** With a job that stops 0.3
    seconds after its `pause` line returns, and so three polls later, each pause was followed by a
    resume. The job never stopped, and the board stayed at 85 °C.
13. **A job that gets hotter is resumed into critical several times.** One that had 8 lessons at
    8 °C, and then added 30 to a base of 58, set off the fan at 100% at four turns in a row.
14. **Stopping a suspended governor leaves the fan at 100%.** After SIGSTOP for 2 seconds, then
    SIGTERM and SIGCONT, as with Ctrl-Z and `kill %1`, it exited with 0 and left the fan so in quiet
    time. The board read 45 °C and would have answered, but its last reading was too old.
15. **The state folder doesn't know which config it belongs to.** After a crash, `resume` with
    another shelf's config, which also had a job `backup`, ran that shelf's line and cleared the
    record. `resume` with the right config then exited with 0, and left the job paused.
16. **A `read` line fails if it leaves behind a process that holds its standard output,** though it
    prints a temperature and exits with 0. The log says only `its output may be truncated`.

Not tried: a real fan, real boards or ssh.
