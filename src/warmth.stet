// Estimates how much each job warms each board.
import ./config { Board, Job }
import ./temperature { Warmth, degree }

// What's assumed of a job until it has been seen to stop or start.
pub fn guess(job: Job, board: Board) -> Warmth {
  if job.board == board.name { 5 * degree } else { degree }
}
