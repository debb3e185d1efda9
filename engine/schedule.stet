// Chooses the order of a stage's pieces, so that each sweep over a block does as much as it can.
//
// A phase is put off until a piece has to pass it, since it can then usually share that piece's
// sweep. The qubits in the lanes are taken out for as long as they're needed, and then put back.
//
// A qubit is *in use* once it may be 1. Each qubit that isn't halves the work of a sweep, so pieces
// on those that are come first.
import ../circuit/operation { Operation }
import ../planning/layout { Layout, Swap }
import ../planning/planner { Qubits }
import ./bits { each_bit }
import ./draft { Draft }
import ./fans { add_phase_steps }
import ./kernels { Pattern }
import ./pieces { Phase, Piece }
import ./queue { Queue }
import ./steps { Step, add_steps, lane_qubits, skip_zeros }
import ./sweeps { lane_count }

// A flip can name three qubits, and two others have to be left to go in the lanes.
pub const least_block_positions = 7

pub data Schedule { steps: List<Step>, put_off: List<Phase>, in_use: Qubits }

type Scheduler {
  queue: Queue,
  // Where the qubits are after the steps so far.
  layout: Layout,
  block_positions: Size,
  in_use: Qubits,
  // The positions that the lanes' own qubits are in, while they're out.
  lanes_out: (Size, Size)? = none,
  // The pieces that could run next, in their first order, and the phases' qubits in each one's way.
  offers: List<(Size, Qubits)> = [],
  steps: List<Step> = [],
}

// The pieces may change only qubits in the block, unless they're whole diagonal gates. The steps
// leave each qubit where they found it. Phases that no piece has to pass are returned as they are.
pub fn schedule(
  take pieces: List<Piece>,
  operations: [Operation],
  layout: Layout,
  block_positions: Size,
  in_use: Qubits,
) -> Schedule {
  require least_block_positions <= block_positions <= layout.qubit_count()

  queue = Queue.new(pieces, layout.qubit_count())
  var scheduler = Scheduler { queue, layout, block_positions, in_use }
  while scheduler.advance(operations) {}

  scheduler.put_lanes_back()
  all = scheduler.all_qubits()
  scheduler.queue.take_phases(all, all)
  put_off = scheduler.queue.taken
  Schedule { steps: take scheduler.steps, put_off, in_use: scheduler.in_use }
}

fn Scheduler.all_qubits(self) -> Qubits { (1 << @layout.qubit_count()) - 1 }

// Runs at least one piece, or returns false if only phases are left.
fn Scheduler.advance(edit self, operations: [Operation]) -> Bool {
  @find_offers(@all_qubits())
  needs_new_qubit = not @offers.any(offer => @changes_only(offer.0, @in_use))
  allowed = if needs_new_qubit { @all_qubits() } else { @in_use }
  (oldest, _) = @offers.first_where(offer => @changes_only(offer.0, allowed)) else return false

  // The lanes stay out while anything can run, unless the state is growing and they hold zeros.
  are_wasted = needs_new_qubit and (lane_qubits(@layout) & ~@in_use) != 0
  if are_wasted or not @offers.any(offer => @can_run(offer.0, allowed)) { @put_lanes_back() }
  if @lanes_out is none and @is_kept_by_lanes(oldest) { @take_lanes_out(oldest) }

  (number, in_the_way) = @offers.first_where(offer => @can_run(offer.0, allowed))
    else panic("the oldest piece can run, if no other can")
  if @queue.pieces[number].kind is :whole(operation) {
    @clear_the_way(number)
    @take_change(number)
    first_new = @steps.size
    add_steps(edit @steps, operations[operation], @layout)
    skip_zeros(edit @steps, first_new, @in_use, @layout)
  } else {
    @add_sweep(number, in_the_way, allowed)
  }

  true
}

fn Scheduler.changes_only(self, number: Size, allowed: Qubits) -> Bool {
  (@queue.pieces[number].changes & ~allowed) == 0
}

fn Scheduler.can_run(self, number: Size, allowed: Qubits) -> Bool {
  @changes_only(number, allowed) and not @is_kept_by_lanes(number)
}

fn Scheduler.take_change(edit self, number: Size) {
  @in_use |= @queue.pieces[number].changes
  @queue.take_change(number)
}

fn Scheduler.find_offers(edit self, qubits: Qubits) {
  @offers.clear()
  each_bit(qubits, qubit => {
    number = @queue.next_change(qubit)
    if number == @queue.pieces.size or @queue.pieces[number].changes.trailing_zeros() != qubit {
      return
    }

    in_the_way = @queue.phases_in_the_way(number) else return
    @offers.insert(@offers.partition_point(offer => offer.0 < number), (number, in_the_way))
  })
}

// The qubits that have to be out of the lanes for a piece to run in whole rows.
fn Scheduler.outside_lanes(self, number: Size) -> Qubits {
  piece = @queue.pieces[number]
  if piece.kind is :flip { piece.changes | piece.reads } else { piece.changes }
}

fn Scheduler.is_kept_by_lanes(self, number: Size) -> Bool {
  (@outside_lanes(number) & lane_qubits(@layout)) != 0
}

// Lets this piece run, by filling the lanes with the two qubits that change latest.
fn Scheduler.take_lanes_out(edit self, number: Size) {
  var unfit = @outside_lanes(number), chosen: [Size; 2] = [0; 2]
  for edit choice in chosen {
    var latest = -1
    for position in lane_count..@block_positions {
      qubit = @layout.qubit_at[position]
      if (unfit >> qubit) % 2 == 0 and @queue.next_change(qubit) > latest {
        (choice, latest) = (position, @queue.next_change(qubit))
      }
    }

    unfit |= 1 << @layout.qubit_at[choice]
  }

  @trade_lanes(chosen[0], chosen[1])
  @lanes_out = (chosen[0], chosen[1])
}

fn Scheduler.put_lanes_back(edit self) {
  if @lanes_out.take() is some((first, second)) { @trade_lanes(first, second) }
}

fn Scheduler.trade_lanes(edit self, first: Size, second: Size) {
  @layout.swap(Swap { low: 0, high: first })
  @layout.swap(Swap { low: 1, high: second })
  pattern = Pattern { mask: (2 << first) | (2 << second), value: 0 }
  @steps.push(Step { pattern, action: :trade_lanes(2 << first, 2 << second) })
  skip_zeros(edit @steps, @steps.size - 1, @in_use, @layout)
}

// Runs the phases in a piece's way, by themselves.
fn Scheduler.clear_the_way(edit self, number: Size) {
  @queue.take_phases(@queue.pieces[number].changes, @all_qubits())
  first_new = @steps.size
  add_phase_steps(edit @steps, @queue.taken, @layout)
  skip_zeros(edit @steps, first_new, @in_use, @layout)
}

// Runs a turn or a flip, along with whatever else fits in its sweep.
fn Scheduler.add_sweep(edit self, lead: Size, in_the_way: Qubits, allowed: Qubits) {
  var draft = Draft.new(@layout)
  piece = @queue.pieces[lead]
  if not draft.fits(piece.changes, piece.reads | in_the_way) { @clear_the_way(lead) }

  if piece.kind is :flip {
    @add_flip(edit draft, lead)
  } else {
    @add_turns(edit draft, lead, allowed)
  }

  while @next_flip(draft) is some(number) { @add_flip(edit draft, number) }

  if draft.ends_with_table() {
    @queue.take_phases(draft.in_registers, draft.named)
    draft.add_after(@queue.taken)
  }

  var block: Qubits = 0
  for qubit in @layout.qubit_at[..@block_positions] { block |= 1 << qubit }
  for choice in [draft.named & @in_use, @in_use, block] { draft.pad(@layout, block & choice) }
  first_new = @steps.size
  draft.each_step(@layout, (take step) => @steps.push(step))
  skip_zeros(edit @steps, first_new, @in_use, @layout)
}

// The lead fits, since its way has been cleared if it didn't.
fn Scheduler.add_turns(edit self, edit draft: Draft, lead: Size, allowed: Qubits) {
  var flipped: Qubits = 0
  for at in 0..@offers.size {
    (number, in_the_way) = @offers[at]
    if draft.is_full() { break }
    piece = @queue.pieces[number]
    :turn(turn, factor, is_flipped) = piece.kind else continue
    fits = number == lead
      or (number > lead and draft.is_like(turn) and draft.fits(piece.changes, in_the_way))
    if not fits or not @can_run(number, allowed) { continue }
    target = piece.changes
    draft.add_turn(target, turn, factor)
    if is_flipped { flipped |= target }
    @queue.take_phases(target, @all_qubits())
    draft.add_before(@queue.taken)
    @take_change(number)
  }

  each_bit(flipped, qubit => draft.add_flip(1 << qubit, 0))
}

fn Scheduler.next_flip(edit self, draft: Draft) -> Size? {
  @find_offers(if draft.is_full() { draft.in_registers } else { @in_use })
  for (number, in_the_way) in @offers {
    piece = @queue.pieces[number]
    if piece.kind is :flip
        and not @is_kept_by_lanes(number)
        and draft.fits(piece.changes, piece.reads | in_the_way) {
      return number
    }
  }

  none
}

fn Scheduler.add_flip(edit self, edit draft: Draft, number: Size) {
  (target, controls) = (@queue.pieces[number].changes, @queue.pieces[number].reads)
  @queue.take_phases(target, @all_qubits())
  draft.add_after(@queue.taken)
  draft.add_flip(target, controls)
  @take_change(number)
}
