// Has the next panel fetched while this one is worked on. Without that, memory is idle for all but
// a panel's first step.
import ../bits { next_subset }

// The rows are at `corner` plus each subset of `mask`. A prefetch is only a hint, so they may be
// past the end of this block, in the next one.
pub type Fetch { corner: Size, mask: Size, next: Size = 0, left: Int }

pub fn Fetch.nothing() -> Fetch { Fetch { corner: 0, mask: 0, left: 0 } }

pub fn Fetch.panel(corner: Size, inside: Size) -> Fetch {
  mask = inside & ~7
  Fetch { corner, mask, left: 1 << mask.count_ones() }
}

// A kernel calls this in each pass of its loop, with one row for each four of its own. That's about
// as fast as memory can go.
pub inline fn Fetch.rows<n>(edit self, block: [F64]) {
  if @left <= 0 { return }
  for _ in 0..n {
    block.prefetch(@corner + @next)
    @next = next_subset(@next, @mask)
  }

  @left -= n
}
