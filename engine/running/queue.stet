// Keeps the pieces that haven't run, and knows which of them could run next. Pieces are named by
// their numbers in the first order.
import ../../circuit/limits { index_bits, most_qubits }
import ../../planning/planner { Qubits, is_rising }
import ../../proofs/bit_facts { is_set, is_subset, lowest_bit }
import ../bits { take_lowest }
import ./pieces { Phase, Piece }

part proofs/lines

pub type Queue {
  pub readonly pieces: List<Piece>,
  pub readonly has_run: List<Bool>,
  // The phases that the latest `take_phases` took out.
  pub readonly taken: List<Phase> = [],
  lines: List<Line>,
}
  claim @has_run.size == @pieces.size and @lines.size <= most_qubits
  claim every phase in @taken { phase.is_valid((1 << @lines.size) - 1) }
  claim every piece in @pieces { piece.is_valid((1 << @lines.size) - 1) }
  claim every qubit, line in @lines {
    lists_all(line.numbers, @pieces, qubit) and line.is_current(@pieces, @has_run, qubit)
  }
  // No piece has run ahead of an earlier one that it conflicts with.
  claim every number in 0..@pieces.size {
    not @has_run[number] or is_free(@pieces, @has_run, number)
  }

// The pieces that name one qubit. All of them before `start` have run, and those from there up to
// `change_at` only read the qubit. `change` is the piece there, or a number past the last piece.
type Line { numbers: List<Size> = [], start: Size = 0, change_at: Size = 0, change: Size = 0 }

// Nothing is in the piece's way.
spec fn is_free(pieces: [Piece], has_run: [Bool], number: Int) -> Bool {
  0 <= number < pieces.size == has_run.size and every earlier in 0..number {
    has_run[earlier] or not pieces[earlier].conflicts_with(pieces[number])
  }
}

pub spec fn Queue.qubit_count(self) -> Int { @lines.size }

pub spec fn Queue.all_qubits(self) -> Int { (1 << @lines.size) - 1 }

pub spec fn Queue.waiting_count(self) -> Int { @has_run.count(has_run => not has_run) }

// Whether this is a piece that changes qubits, and hasn't run.
pub spec fn Queue.is_change(self, number: Int) -> Bool {
  0 <= number < @pieces.size and @pieces[number].changes != 0 and not @has_run[number]
}

pub spec fn Queue.has_only_phases(self) -> Bool {
  every number in 0..@pieces.size { not @is_change(number) }
}

pub spec fn Queue.is_ready(self, number: Int) -> Bool {
  @is_change(number) and is_free(@pieces, @has_run, number)
}

// The piece waits only for phases that could run now.
pub spec fn Queue.is_offered(self, number: Int) -> Bool {
  opaque

  claim @is_change(number) or not result

  @is_change(number) and every earlier in 0..number {
    @has_run[earlier]
      or not @pieces[earlier].conflicts_with(@pieces[number])
      or @is_free_phase(earlier)
  }
}

// This is the same queue as `earlier`, perhaps with more pieces taken out.
pub spec fn Queue.follows(self, earlier: Queue) -> Bool {
  identical(@pieces, earlier.pieces)
    and @qubit_count() == earlier.qubit_count()
    and @waiting_count() <= earlier.waiting_count()
    and every number in 0..@pieces.size { @has_run[number] or not earlier.has_run[number] }
}

pub spec fn Queue.has_only_lost_phases(self, earlier: Queue) -> Bool {
  @follows(earlier) and every number, piece in @pieces {
    piece.changes == 0 or @has_run[number] == earlier.has_run[number]
  }
}

// How many of the pieces that have been taken out are this phase.
pub spec fn Queue.times_taken(self, phase: Phase) -> Int {
  count_run(@pieces, @has_run, phase, @pieces.size)
}

internal fn Queue.new(take pieces: List<Piece>, qubit_count: Size) -> Queue {
  proved require qubit_count <= most_qubits
    and every piece in pieces { piece.is_valid((1 << qubit_count) - 1) }
  claim identical(result.pieces, old pieces) and result.qubit_count() == qubit_count
  claim not result.has_run.has(true)
  claim every phase: Phase { result.times_taken(phase) == 0 }

  var lines = List.filled_by(qubit_count, _ => Line {})
  for number, piece in pieces {
    invariant every qubit, line in lines { lists_up_to(line.numbers, pieces, qubit, number) }

    var rest: Qubits = piece.changes | piece.reads
    while rest != 0 {
      invariant every other: Int { piece.names(other) or not is_set(rest, other) }
      invariant every other, line in lines {
        lists_up_to(
          line.numbers,
          pieces,
          other,
          if is_set(rest, other) { number } else { number + 1 },
        )
      }

      decreases rest

      qubit = take_lowest(edit rest)
      lines[qubit].numbers.push(number)
    }
  }

  has_run = List.filled(pieces.size, false)
  for qubit in 0..qubit_count { lines[qubit].start_at(0, pieces, qubit) }

  Queue { has_run, pieces, lines }
}

fn Line.start_at(edit self, start: Size, pieces: [Piece], qubit: Size) {
  proved require start <= @numbers.size and qubit < index_bits
  claim @start == start and @numbers == old @numbers and @knows_its_change(pieces, qubit)

  var at = start
  while at < @numbers.size and ((pieces[@numbers[at]].changes >> qubit) & 1) == 0 { at += 1 }

  (@start, @change_at) = (start, at)
  @change = @numbers.get(at) else pieces.size
}

// The next piece that changes the qubit, or a number past the last piece.
pub fn Queue.next_change(self, qubit: Size) -> Size {
  claim result == @pieces.size or (@is_change(result) and is_set(@pieces[result].changes, qubit))
  claim every earlier in 0..result {
    @has_run[earlier] or not is_set(@pieces[earlier].changes, qubit)
  }

  @lines[qubit].change
}

// If a piece that changes qubits waits only for phases that could run now, this returns their
// qubits.
internal fn Queue.phases_in_the_way(self, number: Size) -> Qubits? {
  proved require @is_change(number)
  claim (result is not none) == @is_offered(number)

  proof unfold @is_offered(number)
  piece = @pieces[number]
  if not @sees_no_earlier_change(piece.changes | piece.reads, number) { return none }
  var qubits: Qubits = 0, rest: Qubits = piece.changes
  while rest != 0 {
    invariant every other: Int { is_set(piece.changes, other) or not is_set(rest, other) }
    invariant every other: Int {
      is_set(rest, other)
        or not is_set(piece.changes, other)
        or @has_only_free_phases(other, number)
    }

    decreases rest

    qubit = take_lowest(edit rest)
    qubits |= try @free_readers(qubit)
  }

  qubits
}

// Returns the qubits of the pieces ahead of this qubit's next change, if all are free phases.
inline fn Queue.free_readers(self, qubit: Size) -> Qubits? {
  claim (result is not none) == @has_only_free_phases(qubit, @lines[qubit].change)

  line = @lines[qubit]
  proof readers_come_first(self, qubit)
  var qubits: Qubits = 0

  // The latest reader is the likeliest to be held up.
  for at in reverse line.start..line.change_at {
    earlier = line.numbers[at]
    if @has_run[earlier] { continue }
    qubits |= (try @free_phase(earlier)).qubits()
  }

  qubits
}

inline fn Queue.sees_no_earlier_change(self, qubits: Qubits, number: Size) -> Bool {
  proved require number < @pieces.size
  claim result == every other: Int {
    not is_set(qubits, other) or @is_unchanged_until(other, number)
  }

  var rest = qubits
  while rest != 0 {
    // So an earlier change that's found is on one of the given qubits.
    invariant every other: Int { is_set(qubits, other) or not is_set(rest, other) }

    decreases rest

    qubit = take_lowest(edit rest)
    if @next_change(qubit) < number { return false }
  }

  true
}

inline fn Queue.free_phase(self, number: Size) -> read Phase? {
  claim (result is not none) == @is_free_phase(number)
  claim if result is some(found) { @pieces[number].is_phase(found) }

  :phase(phase) = @pieces[number].kind else return none
  if @sees_no_earlier_change(phase.qubits(), number) { phase } else { none }
}

// Takes out each phase that could run now, is on one of these qubits, and has none outside
// `within`. They're left in `taken`.
pub fn Queue.take_phases(edit self, qubits: Qubits, within: Qubits) {
  claim @has_only_lost_phases(old self)
  claim every other: Int {
    not is_set(qubits, other) or @has_cleared(old self, other, within)
  }

  claim every number: Int { @is_offered(number) or not (old self).is_offered(number) }

  // `taken` has each phase that was taken out, and no other.
  claim every phase: Phase {
    @times_taken(phase) == (old self).times_taken(phase) + @taken.count_of(phase)
  }

  // That clears the way for an offered piece, or leaves nothing if only phases were left.
  claim every number, piece in @pieces {
    if (old self).is_offered(number) and qubits == piece.changes and within == @all_qubits() {
      @is_ready(number)
    }
  }

  claim if (old self).has_only_phases() and qubits == within == @all_qubits() {
    not @has_run.has(false)
  }

  proof phases_have_qubits(self)
  @taken.clear()
  var rest = qubits
  while rest != 0 {
    invariant @has_only_lost_phases(old self)

    invariant every other: Int {
      is_set(rest, other) or not is_set(qubits, other) or @has_cleared(old self, other, within)
    }

    decreases rest

    qubit = take_lowest(edit rest)
    @take_phases_on(qubit, within)
  }
}

inline fn Queue.take_phases_on(edit self, qubit: Size, within: Qubits) {
  claim @has_only_lost_phases(old self) and @has_cleared(old self, qubit, within)
  claim @lists_what_it_took(old self)

  proof readers_come_first(self, qubit)
  for at in @lines[qubit].start..@lines[qubit].change_at {
    invariant @has_only_lost_phases(old self) and @lines == old @lines
    invariant every done in @lines[qubit].start..at {
      @has_taken(old self, @lines[qubit].numbers[done], within)
    }

    @try_to_take_phase(@lines[qubit].numbers[at], within)
  }
}

inline fn Queue.try_to_take_phase(edit self, number: Size, within: Qubits) {
  claim @has_only_lost_phases(old self)
    and @lines == old @lines
    and @has_taken(old self, number, within)
  claim @lists_what_it_took(old self)

  if @has_run[number] or (@pieces[number].reads & ~within) != 0 { return }
  phase = @free_phase(number) else return
  proof one_more_has_run(@pieces, @has_run, number, @pieces.size)
  @taken.push(phase)
  @has_run[number] = true
}

// Takes out a piece that changes qubits, once nothing is in its way.
internal fn Queue.take_change(edit self, number: Size) {
  proved require @is_ready(number)
  claim @follows(old self) and @waiting_count() < (old self).waiting_count()
  claim @has_run == (old @has_run).with_item_at(number, true)
  claim every phase: Phase { @times_taken(phase) == (old self).times_taken(phase) }
  claim every other: Int {
    other == number or @is_offered(other) or not (old self).is_offered(other)
  }

  prove every other, line in @lines {
    not is_set(@pieces[number].changes, other)
      or (line.change == number and every at in 0..line.change_at { @has_run[line.numbers[at]] })
  } by {
    readers_come_first(self, other)
  }

  @has_run[number] = true
  var rest: Qubits = @pieces[number].changes
  while rest != 0 {
    invariant every other: Int {
      is_set(@pieces[number].changes, other) or not is_set(rest, other)
    }

    invariant every other, line in @lines {
      line.numbers == (old @lines)[other].numbers
        and if is_set(rest, other) {
          line == (old @lines)[other]
        } else {
          line.is_current(@pieces, @has_run, other)
        }
    }

    decreases rest

    qubit = take_lowest(edit rest)
    start = @lines[qubit].change_at + 1
    @lines[qubit].start_at(start, @pieces, qubit)
  }
}
