// Adds up a state's worth of floats. A plain running total of 2^26 can be off by 1e-9, so the loops
// in this folder add at most a few thousand numbers in a row, and pass those totals to a Sum.
import parallel

// The loops work on a *stretch* of neighboring amplitudes at a time, which takes 16 KB.
pub const stretch_positions = 10

const most_shares = 64
const least_parts_per_share = 1 << 17

// A total that keeps what each addition rounds away.
pub type Sum { rounded: F64 = 0.0, lost: F64 = 0.0 }

pub fn Sum.new() -> Sum { Sum {} }

// This is Knuth's two-sum.
pub inline fn Sum.add(edit self, number: F64) {
  total = @rounded + number
  added = total - @rounded
  @lost += (@rounded - (total - added)) + (number - added)
  @rounded = total
}

// After an overflow, `lost` is NaN.
pub fn Sum.value(self) -> F64 {
  if @rounded.is_finite() { @rounded + @lost } else { @rounded }
}

// Returns `width` totals, to which each of the jobs adds. `parts_read` is how much work they are in
// all. It alone decides how they're shared out, so no bit depends on the number of cores.
pub inline fn add_up(
  job_count: Size,
  parts_read: Int,
  width: Size,
  add_job: pure fn(edit List<Sum>, Int),
) -> List<F64> {
  shares = (parts_read / least_parts_per_share).clamp(1, most_shares)
  sums = parallel.fold(
    job_count,
    shares,
    List.filled(width, Sum()),
    add_job,
    (edit all, take later) => {
      for at, sum in later { all[at].add(sum.value()) }
    },
  )

  sums.map(sum => sum.value())
}

test "numbers that are too small to change a total one at a time still count" {
  totals = add_up(1001, each(0, 1 << 30), 1, (edit sums, job) => {
    sums[0].add(if job == 0 { 1.0 } else { 1e-17 })
  })

  expect (totals[0] - (1.0 + 1e-14)).abs() < 3e-16
}
