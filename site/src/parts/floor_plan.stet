// Where each post is on the board. There's a row for each job, and each shift has as many columns
// as its fullest job needs.
import ../rules/jobs { Job, Shift, Slot }
import ../rules/people { staffing }

pub data Spot { row: Int, column: Int }

pub const columns: Int = Shift.all.sum(width)

pub fn width(shift: Shift) -> Int {
  Job.all.map(job => staffing.count(((slot, _)) => slot == Slot { job, shift })).max() else 0
}

const spots: List<Spot> = List.filled_by(staffing.size, post => find_spot(post))

pub fn spot(post: Size) -> Spot { spots[post] }

fn find_spot(post: Size) -> Spot {
  slot = staffing[post].0
  shift_start = Shift.all[..Int(slot.shift)].sum(width)
  Spot {
    row: Int(slot.job),
    column: shift_start + staffing[..post].count(((other, _)) => other == slot),
  }
}

test "every post has a spot of its own" {
  expect Set.of(spots).size == staffing.size and spots.all(it => it.column < columns)
}
