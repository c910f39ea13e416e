// Runs the governor's tasks side by side, and tidies up after them.
import tasks
import zone { Zone }
import ./commands
import ./config { Config }
import ./fan_control { FanRecord, FanState }
import ./job_control { JobControl }
import ./pauses { Pauses }
import ./sensors { LatestSamples, Samples }
import ./store { Store, time_to_save_on_exit }

// How long `govern` may need after it's canceled: for a pause that's under way, and then for each
// try at resuming and saving.
pub fn time_to_stop(shelf: Config) -> Duration {
  (shelf.timeout + time_to_save_on_exit + pauses.time_between_tries) * (1 + pauses.final_tries)
    + 30s
}

// Governs the shelf until the task is canceled. Returns whether it left everything as it should.
pub fn govern(shelf: Config, local: Zone, state: Store) -> Bool {
  claim before fan_control.keep_driving(of, zone) { of == shelf and identical(zone, local) }
  claim before fan_control.park(of) { of == shelf }

  claim before commands.pause(job, _) { job_control.may_pause(shelf, job) }
  claim before commands.resume(of, name) { of == shelf and pauses.is_ours(name) }

  // Every job that this run paused, or that the last one left paused, is resumed on the way out.
  claim after pauses.try_pause(job, _, _) returned _ {
    succeeds and pauses.is_dealt_with(job.name, result)
  }

  claim if succeeds { Pauses.load returned _ }
  claim after Pauses.load returned left {
    succeeds and every name, _ in left.holds { pauses.is_dealt_with(name, result) }
  }

  var jobs = JobControl.load(shelf, local, state)
  with Samples = LatestSamples.new(), FanState = FanRecord.new() {
    _ = tasks.all(
      () => jobs.keep_governing(),
      () => fan_control.keep_driving(shelf, local),
      () => sensors.keep_polling(shelf),
    )

    // If it's stopped during the first poll, the boards only seem unknown.
    was_fan_driven = fan_control.has_started()
    (are_resumed, is_parked) = tasks.uncanceled(forever, () => {
      tasks.all(() => jobs.finish(), () => not was_fan_driven or fan_control.park(shelf))
    })

    are_resumed and is_parked
  }
}
