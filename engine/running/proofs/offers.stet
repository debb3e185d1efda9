// Why the scheduler can always run another piece.
part of schedule

spec fn Scheduler.has_progressed(self, earlier: Scheduler) -> Bool {
  @queue.waiting_count() < earlier.queue.waiting_count()
}

spec fn Scheduler.avoids_the_bottom(self, number: Int) -> Bool {
  piece = @queue.pieces.get(number) else return false
  outside = if piece.kind is :flip { piece.changes | piece.reads } else { piece.changes }
  (outside & ((1 << @layout.qubit_at[0]) | (1 << @layout.qubit_at[1]))) == 0
}

spec fn Scheduler.is_runnable(self, number: Int, allowed: Qubits) -> Bool {
  @avoids_the_bottom(number) and (@queue.pieces[number].changes & ~allowed) == 0
}

spec fn Scheduler.has_true_offers(self) -> Bool {
  every at, offer in @offers {
    @queue.is_offered(offer.number)
      and every other in 0..at { @offers[other].number != offer.number }
  }
}

// Each offered piece is listed, if its lowest qubit is one of `qubits` and isn't one of `rest`.
spec fn has_offers_on(offers: [Offer], queue: Queue, qubits: Int, rest: Int) -> Bool {
  every number, piece in queue.pieces {
    if queue.is_offered(number) and is_set(qubits, piece.changes.trailing_zeros()) {
      is_set(rest, piece.changes.trailing_zeros()) or any offer in offers { offer.number == number }
    }
  }
}

proof fn no_offer_means_no_change(queue: Queue) {
  require has_offers_on([], queue, queue.all_qubits(), 0)
  claim queue.has_only_phases()

  prove every number in 0..queue.pieces.size { not queue.is_offered(number) } by {
    if queue.is_offered(number) { offers_lead_their_lines(queue, number) }
  }

  first_change_is_offered(queue, queue.pieces.size)
}

spec fn with_bottom_traded(order: [Size], first: Int, second: Int) -> [Size] {
  if min(first, second) < bottom_positions or max(first, second) >= order.size { return order }
  order
    .with_item_at(0, order[first])
    .with_item_at(first, order[0])
    .with_item_at(1, order[second])
    .with_item_at(second, order[1])
}

// The qubit in each position after the bottom positions have made these trades.
spec fn after_trades(order: [Size], trades: [(Size, Size)?]) -> [Size] {
  trade = trades.last() else return order
  before = after_trades(order, trades[..trades.size - 1])
  (first, second) = trade else return before
  with_bottom_traded(before, first.trailing_zeros() - 1, second.trailing_zeros() - 1)
}

spec fn Scheduler.knows_the_way_home(self) -> Bool {
  (first, second) = @bottom_out else return @layout.qubit_at == @home
  with_bottom_traded(@layout.qubit_at, first, second) == @home
}

// Each position has a different qubit, so a small set can't have them all.
proof fn some_qubit_is_fit(layout: Layout, unfit: Size, end: Size) {
  require end <= layout.qubit_count() <= most_qubits, unfit.count_ones() < end - bottom_positions
  decreases end
  claim any position in bottom_positions..end { not is_set(unfit, layout.qubit_at[position]) }

  last = layout.qubit_at[end - 1]
  if is_set(unfit, last) {
    one_less_bit(unfit, last)
    some_qubit_is_fit(layout, unfit & ~(1 << last), end - 1)
  }
}

proof fn one_less_bit(mask: Size, bit: Size) {
  require is_set(mask, bit)
  claim (mask & ~(1 << bit)).count_ones() == mask.count_ones() - 1
}

proof fn neither_is_set(mask: Size, first: Size, second: Size) {
  require first < index_bits, second < index_bits, not is_set(mask, first), not is_set(mask, second)
  claim (mask & ((1 << first) | (1 << second))) == 0
}

// How many copies of this phase have left the queue, and aren't yet in a step.
spec fn Scheduler.in_hand(self, phase: Phase) -> Int {
  @queue.times_taken(phase) - @phases_run.count_of(phase)
}

spec fn Scheduler.has_drafted_its_phases(
  self,
  draft: Draft,
  earlier: Scheduler,
  earlier_draft: Draft,
) -> Bool {
  every phase: Phase {
    @in_hand(phase) - earlier.in_hand(phase)
      == draft.phases().count_of(phase) - earlier_draft.phases().count_of(phase)
  }
}

spec fn Scheduler.uses_all_of(self, draft: Draft) -> Bool {
  every qubit: Int { is_set(@in_use, qubit) or not draft.changes(qubit) }
}
