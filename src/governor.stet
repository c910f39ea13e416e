// Runs the governor's tasks side by side, and tidies up after them.
import tasks
import zone { Zone }
import ./config { Config }
import ./fan_control
import ./sensors { LatestSamples, Samples }

// How long `govern` may need after it's canceled.
pub fn time_to_stop(shelf: Config) -> Duration { shelf.timeout + 10s }

// Governs the shelf until the task is canceled. Returns whether it left everything as it should.
pub fn govern(shelf: Config, local: Zone) -> Bool {
  with Samples = LatestSamples.new() {
    // The fan waits for this first poll, or every start would find the boards unknown.
    answered = sensors.poll_once(shelf)
    if tasks.is_canceled() { return true }

    _ = tasks.all(
      () => fan_control.keep_driving(shelf, local),
      () => sensors.keep_polling(shelf, answered),
    )

    last_readings = sensors.readings(shelf)
    tasks.uncanceled(forever, () => fan_control.park(shelf, last_readings))
  }
}
