// Has the next block fetched from memory while this one is worked on. Without that, memory is idle
// for all but a block's first step.

// The parts that are still to fetch, counted from the start of this block. A prefetch is only a
// hint, so it may be past the block's end.
pub type Fetch { next: Size, end: Size }

pub fn Fetch.nothing() -> Fetch { Fetch { next: 0, end: 0 } }

pub fn Fetch.after(block_size: Size) -> Fetch { Fetch { next: block_size, end: 2 * block_size } }

// A kernel calls this in each pass of its loop, with one row for each four of its own. That's about
// as fast as memory can go.
pub inline fn Fetch.rows<n>(edit self, block: [F64]) {
  if @next >= @end { return }
  for row in 0..n { block.prefetch(@next + 8 * row) }
  @next += 8 * n
}
