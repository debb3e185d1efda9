// Chooses the order of a stage's pieces, so that each sweep over a block does as much as it can.
//
// A phase is put off until a piece has to pass it, since it can then usually share that piece's
// sweep. The bottom qubits are taken out for as long as they're needed, and then put back.
//
// A qubit is *in use* once it may be 1. Each qubit that isn't halves the work of a sweep, so pieces
// on those that are come first.
import ../../circuit/limits { index_bits, most_qubits }
import ../../circuit/operation { Operation }
import ../../planning/layout { Layout, Swap }
import ../../planning/planner { Qubits }
import ../../proofs/bit_facts { is_set, one_more_bit }
import ../bits { take_lowest }
import ./draft { Draft }
import ./fans { add_phase_steps }
import ./kernels { Pattern }
import ./pieces { Phase, Piece, any_changes, are_from }
import ./queue { Queue, first_change_is_offered, offers_lead_their_lines }
import ./steps { Step, add_skipping_zeros, add_steps, bottom_qubits, bottom_trades }
import ./sweeps { bottom_positions }

part proofs/offers

// A flip can name three qubits, and two others have to be left to go to the bottom.
pub const least_block_positions = 7

pub data Schedule {
  steps: List<Step>,
  put_off: List<Phase>,
  in_use: Qubits,
  // The phases that the steps were made from.
  phases_run: ProofOnly<List<Phase>>,
}

// A piece that changes qubits, and waits only for phases that could run now.
data Offer {
  number: Size,
  // The qubits of those phases.
  in_the_way: Qubits,
}

type Scheduler {
  queue: Queue,
  // Where the qubits are after the steps so far.
  layout: Layout,
  // The qubit in each position before the steps.
  home: ProofOnly<List<Size>>,
  block_positions: Size,
  in_use: Qubits,
  // The positions that the bottom's own qubits are in, while they're out.
  bottom_out: (Size, Size)? = none,
  // The pieces that could run next, in their first order.
  offers: List<Offer> = [],
  steps: List<Step> = [],
  // The phases that those steps were made from.
  phases_run: ProofOnly<List<Phase>> = proof_only([]),
}
  claim least_block_positions <= @block_positions <= @layout.qubit_count() == @queue.qubit_count()
  claim if @bottom_out is some((first, second)) {
    bottom_positions <= min(first, second) and first != second
  }
  claim @layout.qubit_at == after_trades(@home, bottom_trades(@steps))
  claim every method except [trade_bottom] {
    @knows_the_way_home() or not (old self).knows_the_way_home()
  }
  claim every method { @queue.follows(old @queue) }
  // A qubit is in use from when a piece changes it.
  claim every number, piece in @queue.pieces {
    every qubit: Int {
      if @queue.has_run[number] and is_set(piece.changes, qubit) { is_set(@in_use, qubit) }
    }
  }
  claim every method {
    every qubit: Int { is_set(@in_use, qubit) or not is_set(old @in_use, qubit) }
  }
  // Each phase that's taken from the queue goes into a step, perhaps by way of a draft.
  claim every method except [add_turns, add_flip] {
    every phase: Phase { @in_hand(phase) == (old self).in_hand(phase) }
  }

// The pieces may change only qubits in the block, unless they're whole diagonal gates. The steps
// leave each qubit where they found it. Phases that no piece has to pass are returned as they are.
internal fn schedule(
  take pieces: List<Piece>,
  operations: [Operation],
  layout: Layout,
  block_positions: Size,
  in_use: Qubits,
) -> Schedule {
  require least_block_positions <= block_positions <= layout.qubit_count()
  proved require layout.qubit_count() <= most_qubits
  proved require every piece in pieces { piece.is_valid((1 << layout.qubit_count()) - 1) }
  proved require are_from(pieces, operations)
  claim terminates

  // Every qubit that a piece changes ends up in use.
  claim every qubit: Int {
    if is_set(in_use, qubit) or any_changes(old pieces, qubit) { is_set(result.in_use, qubit) }
  }

  // The bottom qubits are put back.
  claim after_trades(layout.qubit_at, bottom_trades(result.steps)) == layout.qubit_at

  // Each phase is either run or put off.
  claim every phase: Phase {
    result.phases_run.count_of(phase) + result.put_off.count_of(phase)
      == (old pieces).count(piece => piece.is_phase(phase))
  }

  claim every phase in result.put_off { phase.is_valid((1 << layout.qubit_count()) - 1) }

  queue = Queue.new(pieces, layout.qubit_count())
  var scheduler = Scheduler {
    queue,
    layout,
    home: proof_only(layout.qubit_at),
    block_positions,
    in_use,
  }

  while scheduler.advance(operations) {
    // No phase is left in a draft between two advances.
    invariant every phase: Phase { scheduler.in_hand(phase) == 0 }
    invariant scheduler.knows_the_way_home()
    decreases scheduler.queue.waiting_count()
  }

  scheduler.put_bottom_back()
  all = scheduler.all_qubits()
  scheduler.queue.take_phases(all, all)
  put_off = scheduler.queue.taken

  // No piece is left in the queue.
  prove not scheduler.queue.has_run.has(false)
  Schedule {
    steps: take scheduler.steps,
    put_off,
    in_use: scheduler.in_use,
    phases_run: scheduler.phases_run,
  }
}

fn Scheduler.all_qubits(self) -> Qubits { (1 << @layout.qubit_count()) - 1 }

// Runs at least one piece, or returns false if only phases are left.
fn Scheduler.advance(edit self, operations: [Operation]) -> Bool {
  proved require are_from(@queue.pieces, operations)
  claim if result { @has_progressed(old self) } else { @queue.has_only_phases() }

  @find_offers(@all_qubits())
  proof if @offers.is_empty() { no_offer_means_no_change(@queue) }
  needs_new_qubit = not @offers.any(offer => @changes_only(offer.number, @in_use))
  allowed = if needs_new_qubit { @all_qubits() } else { @in_use }
  oldest = @offers.first_where(offer => @changes_only(offer.number, allowed)) else return false

  // The bottom qubits stay out while anything can run, unless the state is growing and a qubit that
  // took their place is still 0.
  are_wasted = needs_new_qubit and (bottom_qubits(@layout) & ~@in_use) != 0
  if are_wasted or not @offers.any(offer => @can_run(offer.number, allowed)) { @put_bottom_back() }
  if @bottom_out is none and @is_kept_by_bottom(oldest.number) { @take_bottom_out(oldest.number) }

  next = @first_that_can_run(allowed)
  if @queue.pieces[next.number].kind is :whole(operation) {
    @clear_the_way(next.number)
    @take_change(next.number)
    add_skipping_zeros(edit @steps, @in_use, @layout, (edit steps) => {
      add_steps(edit steps, operations[operation], @layout)
    })
  } else {
    @add_sweep(next, allowed)
  }

  true
}

fn Scheduler.first_that_can_run(self, allowed: Qubits) -> Offer {
  proved require @has_true_offers() and any offer in @offers { @is_runnable(offer.number, allowed) }
  claim never panics
  claim @offers.has(result) and @is_runnable(result.number, allowed)

  @offers.first_where(offer => @can_run(offer.number, allowed))
    else panic("the oldest piece can run, if no other can")
}

fn Scheduler.changes_only(self, number: Size, allowed: Qubits) -> Bool {
  (@queue.pieces[number].changes & ~allowed) == 0
}

fn Scheduler.can_run(self, number: Size, allowed: Qubits) -> Bool {
  @changes_only(number, allowed) and not @is_kept_by_bottom(number)
}

fn Scheduler.take_change(edit self, number: Size) {
  proved require @queue.is_ready(number)
  claim @queue.has_run[number]
  claim @has_progressed(old self)
  claim every other: Int {
    other == number or @queue.is_offered(other) or not (old @queue).is_offered(other)
  }

  @in_use |= @queue.pieces[number].changes
  @queue.take_change(number)
}

fn Scheduler.find_offers(edit self, qubits: Qubits) {
  claim identical(@queue, old @queue) and @has_true_offers()
  claim has_offers_on(@offers, @queue, qubits, 0)

  @offers.clear()
  var rest = qubits
  while rest != 0 {
    invariant @has_true_offers() and has_offers_on(@offers, @queue, qubits, rest)
    invariant every offer in @offers {
      not is_set(rest, @queue.pieces[offer.number].changes.trailing_zeros())
    }

    decreases rest

    qubit = take_lowest(edit rest)
    number = @queue.next_change(qubit)
    prove every other, piece in @queue.pieces {
      if @queue.is_offered(other) and piece.changes.trailing_zeros() == qubit { other == number }
    } by {
      offers_lead_their_lines(@queue, other)
    }

    if number == @queue.pieces.size or @queue.pieces[number].changes.trailing_zeros() != qubit {
      continue
    }

    in_the_way = @queue.phases_in_the_way(number) else continue
    @offers.insert(@offers.partition_point(offer => offer.number < number), Offer {
      number,
      in_the_way,
    })
  }
}

// The qubits that have to be out of the bottom positions for a piece to run in whole rows.
fn Scheduler.needs_above_bottom(self, number: Size) -> Qubits {
  piece = @queue.pieces[number]
  if piece.kind is :flip { piece.changes | piece.reads } else { piece.changes }
}

fn Scheduler.is_kept_by_bottom(self, number: Size) -> Bool {
  (@needs_above_bottom(number) & bottom_qubits(@layout)) != 0
}

// Lets this piece run, by filling the bottom positions with the two qubits that change latest.
fn Scheduler.take_bottom_out(edit self, number: Size) {
  proved require @bottom_out is none
  claim @avoids_the_bottom(number)

  unfit = @needs_above_bottom(number)
  first = @latest_to_change(unfit)
  proof one_more_bit(unfit, @layout.qubit_at[first])
  second = @latest_to_change(unfit | (1 << @layout.qubit_at[first]))
  proof neither_is_set(unfit, @layout.qubit_at[first], @layout.qubit_at[second])
  @trade_bottom(first, second)
  @bottom_out = (first, second)
}

// Returns a position in the block and above the bottom, whose qubit isn't one of `unfit`.
fn Scheduler.latest_to_change(self, unfit: Qubits) -> Size {
  proved require unfit.count_ones() < least_block_positions - bottom_positions
  claim bottom_positions <= result < @block_positions
    and not is_set(unfit, @layout.qubit_at[result])

  proof some_qubit_is_fit(@layout, unfit, least_block_positions)
  var choice: Size = 0, latest = -1
  for position in bottom_positions..@block_positions {
    invariant if latest < 0 {
      every passed in bottom_positions..position { is_set(unfit, @layout.qubit_at[passed]) }
    } else {
      bottom_positions <= choice < position and not is_set(unfit, @layout.qubit_at[choice])
    }

    qubit = @layout.qubit_at[position]
    if ((unfit >> qubit) & 1) == 0 and @queue.next_change(qubit) > latest {
      (choice, latest) = (position, @queue.next_change(qubit))
    }
  }

  choice
}

fn Scheduler.put_bottom_back(edit self) {
  if @bottom_out.take() is some((first, second)) { @trade_bottom(first, second) }
}

fn Scheduler.trade_bottom(edit self, first: Size, second: Size) {
  proved require bottom_positions <= min(first, second) and first != second
  claim @layout.qubit_at == with_bottom_traded(old @layout.qubit_at, first, second)

  @layout.swap(Swap { low: 0, high: first })
  @layout.swap(Swap { low: 1, high: second })
  pattern = Pattern { mask: (2 << first) | (2 << second), value: 0 }
  prove (2 << first).trailing_zeros() == first + 1 and (2 << second).trailing_zeros() == second + 1
  add_skipping_zeros(edit @steps, @in_use, @layout, (edit steps) => {
    steps.push(Step { pattern, action: :trade_bottom(2 << first, 2 << second) })
  })
}

// Runs the phases in a piece's way, by themselves.
fn Scheduler.clear_the_way(edit self, number: Size) {
  proved require @queue.is_offered(number)
  claim @queue.is_ready(number) and every other: Int {
    @queue.is_offered(other) or not (old @queue).is_offered(other)
  }

  @queue.take_phases(@queue.pieces[number].changes, @all_qubits())
  add_skipping_zeros(edit @steps, @in_use, @layout, (edit steps) => {
    add_phase_steps(edit steps, edit @phases_run, @queue.taken, @layout)
  })
}

// Runs a turn or a flip, along with whatever else fits in its sweep.
fn Scheduler.add_sweep(edit self, lead: Offer, allowed: Qubits) {
  proved require @has_true_offers() and @offers.has(lead) and @is_runnable(lead.number, allowed)
  proved require @queue.pieces[lead.number].kind is not :whole(_)
  claim @has_progressed(old self)

  var draft = Draft.new(@layout)
  piece = @queue.pieces[lead.number]
  if not draft.fits(piece.changes, piece.reads | lead.in_the_way) { @clear_the_way(lead.number) }

  if piece.kind is :flip {
    @add_flip(edit draft, lead.number)
  } else {
    @add_turns(edit draft, lead.number, allowed)
  }

  while @next_flip(draft) is some(number) {
    invariant @queue.follows(old @queue) and @has_progressed(old self)
    invariant every phase: Phase {
      @in_hand(phase) == (old self).in_hand(phase) + draft.phases().count_of(phase)
    }

    invariant @uses_all_of(draft)
      and every qubit: Int { is_set(@in_use, qubit) or not is_set(old @in_use, qubit) }
    decreases @queue.waiting_count()

    @add_flip(edit draft, number)
  }

  if draft.ends_with_table() {
    @queue.take_phases(draft.in_registers, draft.named)
    draft.add_after(@queue.taken)
  }

  var block: Qubits = 0
  for qubit in @layout.qubit_at[..@block_positions] { block |= 1 << qubit }
  for choice in [draft.named & @in_use, @in_use, block] { draft.pad(@layout, block & choice) }
  add_skipping_zeros(edit @steps, @in_use, @layout, (edit steps) => {
    draft.add_steps(edit steps, edit @phases_run, @layout)
  })
}

// The lead fits, since its way has been cleared if it didn't.
fn Scheduler.add_turns(edit self, edit draft: Draft, lead: Size, allowed: Qubits) {
  proved require @has_true_offers() and any offer in @offers { offer.number == lead }
  proved require @is_runnable(lead, allowed) and @queue.pieces[lead].kind is :turn(_, _, _)
  proved require @uses_all_of(draft)
  claim @uses_all_of(draft)
  claim @has_progressed(old self) or (old draft).is_full()
  claim @has_drafted_its_phases(draft, old self, old draft)

  var flipped: Qubits = 0
  for at in 0..@offers.size {
    invariant @queue.follows(old @queue)
    invariant @has_drafted_its_phases(draft, old self, old draft)
    invariant @uses_all_of(draft)
    invariant every qubit: Int {
      if is_set(flipped, qubit) or is_set(old @in_use, qubit) { is_set(@in_use, qubit) }
    }

    invariant every later in at..@offers.size { @queue.is_offered(@offers[later].number) }
    invariant @has_progressed(old self)
      or (identical(draft, old draft) and every passed in 0..at { @offers[passed].number != lead })

    Offer { number, in_the_way } = @offers[at]
    if draft.is_full() { break }
    piece = @queue.pieces[number]
    :turn(turn, factor, is_flipped) = piece.kind else continue
    fits = number == lead
      or (number > lead and draft.is_like(turn) and draft.fits(piece.changes, in_the_way))
    if not fits or not @can_run(number, allowed) { continue }
    target = piece.changes
    draft.add_turn(target, turn, factor)
    if is_flipped { flipped |= target }
    @queue.take_phases(target, @all_qubits())
    draft.add_before(@queue.taken)
    @take_change(number)
  }

  while flipped != 0 {
    invariant @uses_all_of(draft) and @has_drafted_its_phases(draft, old self, old draft)
    invariant every qubit: Int { is_set(@in_use, qubit) or not is_set(flipped, qubit) }
    decreases flipped

    draft.add_flip(1 << take_lowest(edit flipped), 0)
  }
}

fn Scheduler.next_flip(edit self, draft: Draft) -> Size? {
  claim identical(@queue, old @queue) and if result is some(found) { @queue.is_offered(found) }

  @find_offers(if draft.is_full() { draft.in_registers } else { @in_use })
  for offer in @offers {
    piece = @queue.pieces[offer.number]
    if piece.kind is :flip
        and not @is_kept_by_bottom(offer.number)
        and draft.fits(piece.changes, piece.reads | offer.in_the_way) {
      return offer.number
    }
  }

  none
}

fn Scheduler.add_flip(edit self, edit draft: Draft, number: Size) {
  proved require @queue.is_offered(number)
  proved require @uses_all_of(draft)
  claim @uses_all_of(draft)
  claim @has_progressed(old self) and @has_drafted_its_phases(draft, old self, old draft)

  (target, controls) = (@queue.pieces[number].changes, @queue.pieces[number].reads)
  @queue.take_phases(target, @all_qubits())
  draft.add_after(@queue.taken)
  draft.add_flip(target, controls)
  @take_change(number)
}
