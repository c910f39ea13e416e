// Gives a fan that's at rest a higher speed for a moment, to get it going.
import ./config { Fan, Percent }

// A kick's time doesn't run until the fan has taken it.
type Kick = off | not_taken | until(MonotonicTime)

pub type Kicker { is_at_rest: Bool, kick: Kick }

pub fn Kicker.new() -> Kicker { Kicker { is_at_rest: true, kick: :off } }

// The speed to send to a fan that's `due` a speed, and may be kicked to no more than `limit`.
pub fn Kicker.speed(
  edit self,
  fan: Fan,
  due: Percent,
  limit: Percent,
  now: MonotonicTime,
) -> Percent {
  // A kick never gives the fan less than it's due, and never takes it over the limit.
  claim due <= result <= max(due, limit)

  claim {
    begins = old @is_at_rest and due > 0
    goes_on = old @kick is :not_taken or (old @kick is :until(end) and now < end)
    if fan.kick_speed is some(kick_speed) and (begins or goes_on) {
      result == max(due, min(kick_speed, limit))
    } else {
      result == due
    }
  }

  kick_speed = fan.kick_speed else return due
  if @is_at_rest and due > 0 { @kick = :not_taken }
  if @kick is :until(end) and now >= end { @kick = :off }
  if @kick is :off { due } else { max(due, min(kick_speed, limit)) }
}

pub fn Kicker.note_taken(edit self, fan: Fan, speed: Percent, now: MonotonicTime) {
  @is_at_rest = speed == 0
  if @kick is :not_taken { @kick = :until(now + fan.kick_time_or_default()) }
}

// When the kick that the fan has taken is to end, if there is one.
pub fn Kicker.end(self) -> MonotonicTime? {
  if @kick is :until(end) { end } else { none }
}
