// How the queue's lines stand for the pieces that haven't run.
part of queue

// `numbers` has just the pieces before `end` that name the qubit, in order.
spec fn lists_up_to(numbers: [Size], pieces: [Piece], qubit: Int, end: Int) -> Bool {
  end <= pieces.size
    and is_rising(numbers)
    and every number in numbers { number < end and pieces[number].names(qubit) }
    and every number in 0..end { numbers.has(number) or not pieces[number].names(qubit) }
}

spec fn lists_all(numbers: [Size], pieces: [Piece], qubit: Int) -> Bool {
  lists_up_to(numbers, pieces, qubit, pieces.size)
}

spec fn Line.knows_its_change(self, pieces: [Piece], qubit: Int) -> Bool {
  @start <= @change_at <= @numbers.size
    and every at in @start..@change_at {
      pieces.get(@numbers[at]) is some(piece) and not is_set(piece.changes, qubit)
    }
    and if @change_at == @numbers.size {
      @change == pieces.size
    } else {
      @change == @numbers[@change_at] < pieces.size and is_set(pieces[@change].changes, qubit)
    }
}

spec fn Line.is_current(self, pieces: [Piece], has_run: [Bool], qubit: Int) -> Bool {
  @knows_its_change(pieces, qubit)
    and every at in 0..@start { @numbers[at] < has_run.size and has_run[@numbers[at]] }
    and (@change >= has_run.size or not has_run[@change])
}

spec fn Queue.is_free_phase(self, number: Int) -> Bool {
  is_free(@pieces, @has_run, number) and @pieces[number].changes == 0
}

spec fn Queue.is_unchanged_until(self, qubit: Int, end: Int) -> Bool {
  every number, piece in @pieces {
    number >= end or @has_run[number] or not is_set(piece.changes, qubit)
  }
}

spec fn Queue.has_only_free_phases(self, qubit: Int, end: Int) -> Bool {
  every number, piece in @pieces {
    number >= end or @has_run[number] or not piece.names(qubit) or @is_free_phase(number)
  }
}

// If the piece was a free phase in `earlier`, and has no qubit outside `within`, it has now run.
spec fn Queue.has_taken(self, earlier: Queue, number: Int, within: Int) -> Bool {
  if earlier.is_free_phase(number) and is_subset(earlier.pieces[number].reads, within) {
    number < @has_run.size and @has_run[number]
  } else {
    true
  }
}

spec fn Queue.has_cleared(self, earlier: Queue, qubit: Int, within: Int) -> Bool {
  every number, piece in earlier.pieces {
    not is_set(piece.reads, qubit) or @has_taken(earlier, number, within)
  }
}

// Whatever waits on a qubit ahead of its next change is among the line's readers.
proof fn readers_come_first(queue: Queue, qubit: Size) {
  claim if queue.lines.get(qubit) is some(line) {
    every number in 0..line.change {
      queue.has_run[number]
        or not queue.pieces[number].names(qubit)
        or (not is_set(queue.pieces[number].changes, qubit)
          and any at in line.start..line.change_at { line.numbers[at] == number })
    }
  }
}

proof fn phases_have_qubits(queue: Queue) {
  claim every piece in queue.pieces {
    piece.changes != 0
      or (is_set(piece.reads, piece.reads.trailing_zeros())
        and is_set(queue.all_qubits(), piece.reads.trailing_zeros()))
  }
}

// Only phases wait ahead of the first piece that changes a qubit, so the queue is never stuck.
pub proof fn first_change_is_offered(queue: Queue, end: Size) {
  require every number in 0..end { not queue.is_offered(number) }
  claim every number in 0..end { not queue.is_change(number) }

  if end > 0 { first_change_is_offered(queue, end - 1) }
}

// An offered piece is the next change of its lowest qubit.
pub proof fn offers_lead_their_lines(queue: Queue, number: Int) {
  require queue.is_offered(number)

  spec qubit = queue.pieces[number].changes.trailing_zeros()
  claim is_set(queue.pieces[number].changes, qubit) and is_set(queue.all_qubits(), qubit)
  claim every earlier in 0..number {
    queue.has_run[earlier] or not is_set(queue.pieces[earlier].changes, qubit)
  }

  lowest_bit(queue.pieces[number].changes)
}

// How many of the pieces before `end` are this phase, and have run.
spec fn count_run(pieces: [Piece], has_run: [Bool], phase: Phase, end: Int) -> Int {
  opaque

  require end <= pieces.size == has_run.size
  claim has_run.has(true) or result == 0
  claim has_run.has(false)
    or end < 0
    or result == pieces[..end].count(piece => piece.is_phase(phase))

  if end <= 0 { return 0 }
  count_run(pieces, has_run, phase, end - 1)
    + Int(has_run[end - 1] and pieces[end - 1].is_phase(phase))
}

spec fn Queue.lists_what_it_took(self, earlier: Queue) -> Bool {
  every phase: Phase {
    @times_taken(phase) - earlier.times_taken(phase)
      == @taken.count_of(phase) - earlier.taken.count_of(phase)
  }
}

proof fn one_more_has_run(pieces: [Piece], has_run: [Bool], number: Size, end: Size) {
  require number < pieces.size == has_run.size, not has_run[number], end <= pieces.size
  decreases end
  claim every phase: Phase {
    count_run(pieces, has_run.with_item_at(number, true), phase, end)
      == count_run(pieces, has_run, phase, end)
        + Int(number < end and pieces[number].is_phase(phase))
  }

  if end > 0 { one_more_has_run(pieces, has_run, number, end - 1) }
}
