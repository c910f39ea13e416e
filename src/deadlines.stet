// Works out when the fan has to be set next.

pub type Deadlines {
  poll: MonotonicTime,
  hold_end: MonotonicTime? = none,
  kick_end: MonotonicTime? = none,
}

pub fn Deadlines.new() -> Deadlines { Deadlines { poll: MonotonicTime.distant_past() } }

// What follows from setting the fan. The ends are those of the hold through a dip and of the kick,
// if either goes on.
pub data Round {
  started: MonotonicTime,
  finished: MonotonicTime,
  hold_end: MonotonicTime?,
  kick_end: MonotonicTime?,
}

pub fn Deadlines.note(edit self, round: Round, poll: Duration) {
  // If the end of a kick put off the next poll, it could delay a rise.
  only_ended_kick = @kick_end is some(end) and end <= round.started < @poll
  if not only_ended_kick { @poll = round.finished + poll }
  @hold_end = round.hold_end
  @kick_end = round.kick_end
}

// A hold has to end on time too, or the next burst could be taken for part of the last.
pub fn Deadlines.earliest(self) -> MonotonicTime {
  min(@poll, min(@hold_end else @poll, @kick_end else @poll))
}
