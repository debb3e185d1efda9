// Runs steps a *block* at a time, on every core. A block is the amplitudes whose indexes differ
// only in the low positions, and it stays in the last cache for all of a stage's steps. Neighboring
// steps that go across few positions also run a *panel* at a time, which stays in the core's own
// cache.
import ../bits { each_subset, next_subset }
import ./fetch { Fetch }
import ./kernels { Pattern }
import ./steps { Step, run_panel }

// A panel has 2^`positions` amplitudes, in stretches of at least 2^`least_stretch`. It has room for
// any one step.
pub data PanelShape { positions: Size = 15, least_stretch: Size = 10 }
  where 2 <= least_stretch <= positions - 3

// Some neighboring steps, and the bits of an index that tell apart their panels in a block.
data Run { start: Size, end: Size, corner_mask: Size }

// A thread takes a share of neighboring blocks, so that it knows which one to fetch next.
const most_shares = 64

pub fn share_size(part_count: Size, block_positions: Size) -> Size {
  max(2 << block_positions, part_count / most_shares)
}

pub fn run_steps(
  edit parts: [F64],
  steps: [Step],
  block_positions: Size,
  shape: PanelShape = PanelShape {},
) {
  if steps.is_empty() { return }
  block_size = 2 << block_positions
  runs = cut_into_runs(steps, block_size, shape)
  parts.parallel_chunks(share_size(parts.size, block_positions), (start, edit share) => {
    for at in 0..share.size by block_size {
      end = at + block_size
      has_next = end < share.size
      run_block(edit share[at..end], start + at, steps, runs, has_next)
    }
  })
}

fn cut_into_runs(steps: [Step], block_size: Size, shape: PanelShape) -> List<Run> {
  stretch: Size = (2 << shape.least_stretch) - 1
  var runs = List<Run>(), start: Size = 0, span = stretch
  for at, step in steps {
    if (span | step.span()).count_ones() > shape.positions + 1 {
      runs.push(Run { start, end: at, corner_mask: corners(span, block_size, shape) })
      (start, span) = (at, stretch)
    }

    span |= step.span()
  }

  runs.push(Run { start, end: steps.size, corner_mask: corners(span, block_size, shape) })
  runs
}

// A panel has the bits of `span`, and then the lowest others.
fn corners(span: Size, block_size: Size, shape: PanelShape) -> Size {
  var inside = span
  for _ in span.count_ones()..shape.positions + 1 { inside |= inside + 1 }
  (block_size - 1) & ~inside
}

fn run_block(edit block: [F64], start: Size, steps: [Step], runs: [Run], has_next: Bool) {
  low = block.size - 1
  for number, run in runs {
    each_subset(run.corner_mask, corner => {
      var fetch = if corner != run.corner_mask {
        Fetch.panel(next_subset(corner, run.corner_mask), low & ~run.corner_mask)
      } else if runs.get(number + 1) is some(next) {
        Fetch.panel(0, low & ~next.corner_mask)
      } else if has_next {
        Fetch.panel(block.size, low & ~runs[0].corner_mask)
      } else {
        Fetch.nothing()
      }

      panel = Pattern { mask: run.corner_mask, value: corner }
      run_panel(edit block, start, panel, steps[run.start..run.end], edit fetch)
    })
  }
}
