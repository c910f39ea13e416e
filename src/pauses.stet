// The jobs that the governor owes a resume. Only this module pauses or resumes a job.
import json { Json }
import tasks
import ./commands
import ./config { Config, Job }
import ./store { Store, time_to_save_on_exit }

const file_name = "paused.json"

// How often a resume is tried before the governor exits without it.
pub const final_tries = 3
pub const time_between_tries = 2s

data Saved { paused: List<Text> }

Saved is Json { is_saved = true }

pub type Hold =
  | kept(since: MonotonicTime)  // It's paused, and waits for its turn.
  | ending                      // It's paused, and is to be resumed as soon as that works.
  | unsure                      // It may be paused, and is to be resumed in case it is.

pub type Pauses {
  store: Store,
  pub readonly holds: Map<Text, Hold>,
  // The file may list jobs that have no hold any more.
  is_file_stale: Bool = false,
}

// Each pause so far has been undone since, or its job is still owed a resume.
pub spec fn are_all_owed(holds: Map<Text, Hold>) -> Bool {
  after try_pause(job, _, _) returned _ {
    holds.has(job.name) or commands.resume(_, job.name) returned _
  }
}

// The job's resume was tried. If that didn't work, its owner was told, and so is the caller.
pub spec fn is_dealt_with(name: Text, reports_success: Bool) -> Bool {
  commands.resume(_, name) returned _
    or (commands.resume(_, name) called
      and report_still_paused(name) called
      and not reports_success)
}

// The governor paused this job, in this run or in one that left it on record.
pub spec fn is_ours(name: Text) -> Bool {
  (any try_pause(job, _, _) returned _ { job.name == name })
    or any Pauses.load returned left { left.holds.has(name) }
}

// Whatever an earlier run left paused is due to be resumed.
pub fn Pauses.load(state: Store) -> Pauses {
  claim if succeeds {
    last Store.load<Saved>(_, from) returned found and from == file_name and every name: Text {
      result.holds.has(name) == (found is some(saved) and saved.paused.has(name))
    }
  }

  saved = state.load<Saved>(file_name) else Saved { paused: [] }
  Pauses { store: state, holds: Map.of(saved.paused, name => (copy name, Hold.unsure)) }
}

// The jobs that are known to be paused.
pub fn Pauses.paused(self) -> List<Text> {
  @holds.keys().filter(name => @holds[name] is not :unsure)
}

pub fn Pauses.has_waiting_jobs(self) -> Bool { @holds.any((_, hold) => hold is :kept(_)) }

fn record(state: Store, names: List<Text>) {
  claim if succeeds {
    any Store.save<Saved>(_, name, saved) returned _ { name == file_name and saved.paused == names }
  }

  state.save(file_name, Saved { paused: names })
}

fn try_pause(job: Job, is_spent: Bool, timeout: Duration) -> Bool {
  proved require not job.essential

  commands.pause(job, timeout) catch e {
    Log.line("can't pause {job.name}: {e}")
    return false
  }

  Log.line(if is_spent { "paused {job.name} despite its allowance" } else { "paused {job.name}" })
  true
}

pub type Outcome = paused | refused | not_running | no_answer

// The job is asked again, since its owner may have stopped it while the plan was being made.
fn pause_if_running(job: Job, is_spent: Bool, timeout: Duration) -> Outcome {
  require not job.essential
  claim before try_pause(paused, _, _) {
    paused == job and commands.expect_running(job, _) returned _
  }

  activity = commands.activity(job, timeout)
  if activity is :no_answer { return :no_answer }
  if activity is not :running { return :not_running }

  // A pause that was cut short might take effect after the resume that's meant to undo it.
  if tasks.uncanceled(forever, () => try_pause(job, is_spent, timeout)) {
    :paused
  } else {
    :refused
  }
}

// Pauses the jobs that are still running, all at once, and returns what came of each, in order.
// If it can't write their names down first, it fails and pauses none.
pub fn Pauses.pause(edit self, jobs: [Job], spent: Set<Text>, timeout: Duration) -> List<Outcome> {
  proved require every job in jobs { not job.essential }

  // A job is on disk before it's paused, along with all those that were paused before.
  claim before commands.pause(job, _) {
    last record(_, names) returned _
      and names.has(job.name)
      and every name, _ in old @holds { names.has(name) }
  }

  // It's asked whether it's running only after that save, which may be long.
  claim before pause_if_running(_, _, _) { last record returned _ }

  claim if fails {
    commands.pause never called and identical(@holds, old @holds)
  }

  // Each of these jobs is tried, unless it no longer says that it's running.
  claim if succeeds {
    every job in jobs {
      try_pause(job, _, _) returned _ or commands.expect_running(job, _) failed _
    }
  }

  // Exactly those that are tried join those that are owed a resume, even if their pauses failed.
  claim every name, _ in old @holds { @holds.has(name) }
  claim before try_pause(job, _, _) { jobs.has(job) }
  claim every try_pause(job, _, _) returned _ { @holds.has(job.name) }
  claim every name, _ in @holds { (old @holds).has(name) or is_ours(name) }

  // A save that fails may still have taken effect.
  @is_file_stale = true
  record(@store, @holds.keys() + jobs.map(job => copy job.name))
  @is_file_stale = false

  outcomes = tasks.map(jobs, job => pause_if_running(job, spent.has(job.name), timeout))
  prove every try_pause(job, _, _) returned _ {
    any at, outcome in outcomes { jobs[at] == job and outcome is :paused | :refused }
  }

  prove every at, outcome in outcomes {
    outcome is :not_running | :no_answer or try_pause(jobs[at], _, _) returned _
  }

  now = Clock.monotonic()  // None of these jobs has waited longer than another.
  for at, job in jobs {
    invariant every done in 0..at {
      outcomes[done] is :not_running | :no_answer or @holds.has(jobs[done].name)
    }

    match outcomes[at] {
      :paused => @holds[job.name] = :kept(now)
      :refused => @holds[job.name] = :unsure
      :not_running | :no_answer => @is_file_stale = true
    }
  }

  outcomes
}

// Makes a job due to be resumed, if the governor paused it.
pub fn Pauses.end(edit self, name: Str) {
  claim every job: Text { @holds.has(job) == (old @holds).has(job) }
  claim every job, hold in @holds {
    if hold is :kept(_) { job != name and hold == (old @holds)[job] }
  }

  if edit @holds.get(name) is some(hold) and hold is :kept(_) { hold = :ending }
}

// Notes that a paused job seems to be running. It still gets its resume, in case that's wrong.
pub fn Pauses.doubt(edit self, name: Str) {
  claim every job: Text { @holds.has(job) == (old @holds).has(job) }

  if edit @holds.get(name) is some(hold) { hold = :unsure }
}

fn try_resume(shelf: Config, name: Str) -> Bool {
  claim before commands.resume(of, resumed) { of == shelf and resumed == name }
  claim commands.resume(_, name) called and result == (commands.resume(_, name) returned _)
  claim result or commands.resume failed _

  commands.resume(shelf, name) catch e {
    if not tasks.is_canceled() { Log.line("can't resume {name}: {e}") }
    return false
  }

  Log.line("resumed {name}")
  true
}

// Resumes the jobs that are due, all at once. One that won't resume stays due.
pub fn Pauses.resume_due(edit self, shelf: Config, time_to_save: Duration = forever) {
  // Only a job that the governor paused is resumed, and none is let go until that has worked.
  claim before commands.resume(of, name) { of == shelf and (old @holds).has(name) }
  claim every name, _ in @holds { (old @holds).has(name) }
  claim every name, _ in old @holds { @holds.has(name) or commands.resume(_, name) returned _ }

  // Each job that's due is tried, and the others go on waiting.
  claim every name, hold in old @holds { hold is :kept(_) or commands.resume(_, name) called }
  claim every name, hold in @holds { hold == (old @holds)[name] }
  claim commands.resume failed _ or every _, hold in @holds { hold is :kept(_) }
  claim not @is_file_stale or record failed _

  // A job's name doesn't leave the disk until it's resumed.
  claim before record(_, names) {
    every name, _ in old @holds { names.has(name) or commands.resume(_, name) returned _ }
  }

  due = @holds.keys().filter(name => @holds[name] is not :kept(_))
  worked = tasks.map(due, name => try_resume(shelf, name))
  prove every at, name in due { not worked[at] or commands.resume(_, name) returned _ }
  prove every name, hold in @holds { hold is :kept(_) or due.has(name) }
  prove commands.resume failed _ or every has_worked in worked { has_worked }
  for at, name in due {
    invariant every done in 0..at { not worked[done] or not @holds.has(due[done]) }
    invariant every held, _ in old @holds {
      @holds.has(held) or commands.resume(_, held) returned _
    }

    if worked[at] {
      prove commands.resume(_, name) returned _
      @holds.swap_remove(name)
      @is_file_stale = true
    }
  }

  prove every name, hold in @holds { hold is :kept(_) or commands.resume failed _ } by {
    prove hold is :kept(_) or due.has(name)
  }

  if not @is_file_stale { return }
  tasks.limit_waits(time_to_save, () => record(@store, @holds.keys())) catch e {
    if not tasks.is_canceled() { Log.line("can't update the list of paused jobs: {e}") }
    return
  }

  @is_file_stale = false
}

// Resumes every job that the governor paused. Returns whether they're all running, and the file
// says so.
pub fn Pauses.resume_all(edit self, shelf: Config) -> Bool {
  claim before commands.resume(of, name) { of == shelf and (old @holds).has(name) }
  claim if result {
    every name, _ in old @holds { commands.resume(_, name) returned _ }
  }

  // Every job is tried, and its owner is told of each one that didn't resume.
  claim every name, _ in old @holds {
    commands.resume(_, name) called
      and (commands.resume(_, name) returned _ or report_still_paused(name) called)
  }

  // It reports failure only if a resume or a save failed.
  claim result or commands.resume failed _ or record failed _

  names = @holds.keys()
  for at, name in names {
    invariant every done in names[..at] { @holds[done] is not :kept(_) }

    @end(name)
  }

  for attempt in 0..final_tries {
    invariant every name, hold in @holds { (old @holds).has(name) and hold is not :kept(_) }
    invariant every name, _ in old @holds {
      @holds.has(name) or commands.resume(_, name) returned _
    }

    invariant attempt == 0 or every name, _ in old @holds { commands.resume(_, name) called }
    invariant attempt == 0 or commands.resume failed _ or record failed _

    if attempt > 0 { _ = tasks.sleep(time_between_tries) }
    @resume_due(shelf, time_to_save_on_exit)
    if @holds.is_empty() and not @is_file_stale { return true }
  }

  for name, _ in @holds { report_still_paused(name) }
  false
}

fn report_still_paused(name: Str) {
  claim Log.line called

  Log.line("{name} may still be paused. To try again: governor resume")
}
