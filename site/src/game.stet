// The state of play, and everything that changes it.
import ./jobs { Job }
import ./shift { Shift }

pub var shift = Shift(:dewdrop)

// This counts the shifts, so that whatever belongs to one can start over with the next.
pub var shift_number = 0

pub fn start(job: Job) {
  @shift = Shift(job)
  @shift_number += 1
}
