# Notes

## Rules that must always hold
1. A job that I marked essential is never paused.
2. During quiet hours the fan goes over my limit only when a board is critical or its temperature
   is unknown, and never for a kick or a dip. For such a board it does go to full speed.
3. When I stop the governor, every job that it paused is resumed, and no other. If one won't
   resume, I'm told.
4. A crash or a power cut never makes the governor forget a job that it paused.
5. No job is paused until the fan has been asked for all that it's allowed to give.
6. The jobs that are paused are the cheapest ones that give the cooling needed. Those that aren't
   spent go first, down to each target. A spent job is paused only to keep a board that it warms
   from being over its ceiling, and only if the others can't do that.
7. An allowance never delays the pauses that a critical board needs to get down to its ceiling, and
   nothing that was learned keeps a job running while a board stays critical.
8. Neither spent jobs nor a failing save ever keep a job paused for good when it could resume.
9. A board or a job that doesn't answer never holds up the fan, or the other boards' readings.
10. Whether anyone reads the log never changes what happens to the fan or the jobs.
11. A kick never gives the fan less than it's due. A rise waits only for a fan line that's already
    under way, even one that ends a kick.
12. A damaged state file is never overwritten or deleted.
13. Swaps alone never take a measured job back to its first guess.

## Other rules that you may notice
**The fan**
- Outside quiet hours its limit is 100%.
- It rises from `min_speed` to its limit over the last 10 °C below a board's target, and ignores a
  drop of under 5 points. It stays at its limit while a job is waiting or a change is being
  measured.
- Its hold through a dip ends when no board has been over its target for `settle_seconds`. That's
  counted from the first reading that's no longer over.
- If the clocks change just ahead of quiet hours, either of them can make it quiet.
- At the start it's left alone until every board has answered or timed out, or one is critical.
- A temperature is unknown if the board has given no reading yet, or none for twice the sum of the
  poll and the timeout. So one missed poll doesn't count. A reading outside -55 to 150 °C is a miss.

**Kicks**
- The fan is at rest if the last speed that it took was 0, or it has taken none in this run. A speed
  whose line failed wasn't taken. It's due the speed that it would get with no kicks at all.
- When a fan at rest is due more than 0, a kick begins, and the fan gets `kick_speed` or what it's
  due, whichever is higher.
- A kick ends `kick_seconds` after the fan's line first works, even if the fan is due 0 before then.
  The fan then gets what it's due at once, and its next poll isn't put off.
- Time that a kick spends at the fan's limit counts toward `settle_seconds`.
- The exit gives no kick, and doesn't wait for one to end.

**Pausing**
- Jobs are paused or resumed only after the fan has been at its limit, and the jobs unchanged, for
  `settle_seconds`. That time starts again when quiet hours end. A critical board doesn't wait, and
  gets more jobs paused at each poll.
- A dip that's shorter than `settle_seconds` doesn't restart that wait, and jobs are paused at the
  first hot reading after it. Shorter bursts with longer dips pause nothing, unless the fan stays
  at its limit through those dips anyway, as it does if `min_speed` is the limit.
- A plan is dropped if, once it's made, the fan hasn't been asked for all that it may give by then,
  or its time to settle has started again.
- No job is paused for a board that's unknown.
- A job that's being left alone, or doesn't answer, counts as unable to cool a board. So meanwhile a
  spent job may be paused for a ceiling, or a critical board may fall back on the first guesses.
- Even if the search for the cheapest set stops early, no spent job is paused that the rest of the
  set makes needless.
- A job is asked again just before its pause, and is left alone unless it's still running. A line
  that can't be started, or needs the terminal, gives no answer.
- `run` asks the jobs only when it has a plan to make, so on a cool shelf it logs no `no answer`.
- A pause that fails may still have worked, so the job is resumed. So is a paused job that says it's
  running. Either is then left alone for a turn, or for `settle_seconds` while a board is critical.

**Resuming**
- Jobs resume one at a time, on a settled shelf, spent ones first and then longest wait first. Jobs
  that were paused together have waited equally long.
- A spent job that needs spent stand-ins, or a turn over a ceiling, gives way to a job that has
  waited longer and can resume, even if that one has to wait for the shelf's pauses first. The one
  that has waited longer may be spent too.
- A job that isn't spent resumes when that should leave 2 °C under the target of each board that it
  warms.
- A job's turn comes after `turn_seconds`, or sooner in proportion to its cost. If it isn't spent,
  the cheapest others that aren't spent are then paused in its place. If they can't make room, it
  runs over the target for one `settle_seconds`, provided that should stay 5 °C under critical, or
  it has waited a whole day.
- A job that isn't spent waits up to a day while a board that it warms is over its target, even if
  a spent job is what keeps it there. So a board that stays hot gives each such job one turn a day,
  of `settle_seconds`.
- A resume that fails is tried again at each poll, and three times on exit. The job isn't paused
  again until one has worked.
- If a plan's pauses can't be recorded, the first job that needs none resumes instead. A spent one
  needs only room under its ceilings. One that isn't spent, and would have had stand-ins, waits for
  them. After a day's wait either resumes anyway, though it can't be paused until a save works.
- A disk that's slow or stalls holds up pauses, turns and resumes. On exit a save gets 10 seconds,
  so it only delays the tries.
- Another Ctrl-C, SIGTERM or SIGHUP doesn't cut those tries short, in `run` or in `resume`. Ctrl-\
  and SIGKILL do, and count as a crash.
- A new run first resumes whatever the last one left paused. If such a job has lost its commands in
  the config, it's reported until they're put back.

**Spent jobs**
- A job is spent once today's lost time, before it's rounded, reaches its allowance. Time that a
  crash or a damaged lost.json drops from the report is given back.
- A spent job doesn't wait for its turn, or for a board to get down to its target. The cheapest jobs
  that aren't spent are paused in its place, to keep each board that it warms at its target or as
  near as they can. It resumes if those boards should then be at or below their ceilings.
- Otherwise, at its turn, the cheapest spent jobs stand in too, if that keeps those ceilings.
- If it still can't resume, it holds up no other job. Only after a whole day's wait does it get a
  turn over a ceiling, however low that's set, and only jobs that aren't spent stand in for that.
- Any other pauses that the shelf needs are chosen and made together with its stand-ins. If one of
  them fails, its resume is dropped, and the rest stay paused until the shelf has settled again.
- A spent job may also be paused if a board is still critical a poll after the other jobs were.
- `has used its allowance` is logged within about a poll, once a day. It isn't logged for an
  allowance of 0, or for a job that was already spent at the start.

**Learning and the report**
- Until it's measured, a job is taken to add 5 °C to its own board and 1 °C to the others. Under
  1 °C counts as nothing, but a job always counts for 1 °C on its own board.
- Estimates come from each job's last 8 changes or more. A change isn't used if the fan's speed or
  another job changed too, except that a resume which makes a board critical is.
- What those changes leave open is settled by the estimates from before older ones were dropped.
- Jobs that only swap are never paused or resumed alone just to measure them.
- The estimates are fitted at the start and after each measured change. The fan goes on meanwhile,
  but jobs wait for the fit. A critical board waits only a second, and then gets the old ones.
- Lost time is counted only while the governor runs, and the report may be about a minute behind.
  It runs from a pause that's known to have worked until the start of the resume that works, or on
  exit until the first try.

**Damaged state**
- A file is damaged if it isn't JSON of the shape that this version saves.
- Each save first reads the file that it would replace. If that has been damaged since the start,
  `run` renames it as it does at the start, even paused.json, and saves what it knows. If the file
  can't be read or renamed, or the command is `resume`, the save fails.

**The log**
- When the backlog is full, its older half is dropped, and one line in that place says so. First the
  reader gets 0.1 seconds to catch up, during which a line that prints over 64 KB may have to wait.
- A log that's closed, as when `less` is quit, or on a full disk, counts as unread.
- On exit the rest is written for as long as it's being read. It's dropped once nothing has been
  read for half a second, or at another signal.
- If a line has left a process behind, a `cat` stays after the exit to pass on what it prints, and
  ends when it does. After a crash there's none, so that process finds its standard error closed.
