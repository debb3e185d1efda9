// Keeps the pieces that haven't run, and knows which of them could run next. Pieces are named by
// their numbers in the first order.
import ../planning/planner { Qubits }
import ./bits { each_bit }
import ./pieces { Phase, Piece }

pub type Queue { pub readonly pieces: List<Piece>, has_run: List<Bool>, lines: List<Line> }

// The pieces that name one qubit. All of them before `start` have run, and those from there up to
// `change_at` only read the qubit. `change` is the piece there, or a number past the last piece.
type Line { numbers: List<Size> = [], start: Size = 0, change_at: Size = 0, change: Size = 0 }

pub fn Queue.new(take pieces: List<Piece>, qubit_count: Size) -> Queue {
  var lines = List.filled_by(qubit_count, _ => Line {})
  for number, piece in pieces {
    each_bit(piece.changes | piece.reads, qubit => lines[qubit].numbers.push(number))
  }

  var queue = Queue { has_run: List.filled(pieces.size, false), pieces, lines }
  for qubit in 0..qubit_count { queue.find_change(qubit, 0) }
  queue
}

fn Queue.find_change(edit self, qubit: Size, from: Size) {
  edit line = @lines[qubit]
  var at = from
  while at < line.numbers.size and (@pieces[line.numbers[at]].changes >> qubit) % 2 == 0 { at += 1 }
  line.change_at = at
  line.change = line.numbers.get(at) else @pieces.size
}

// The next piece that changes the qubit, or a number past the last piece.
pub fn Queue.next_change(self, qubit: Size) -> Size { @lines[qubit].change }

// If a piece that changes qubits waits only for phases that could run now, this returns their
// qubits.
pub fn Queue.phases_in_the_way(self, number: Size) -> Qubits? {
  piece = @pieces[number]
  if not @sees_no_earlier_change(piece.changes | piece.reads, number) { return none }
  var qubits: Qubits = 0, changes: Qubits = piece.changes
  while changes != 0 {
    decreases changes

    // The latest reader is the likeliest to be held up.
    line = @lines[changes.trailing_zeros()]
    for earlier in reverse line.numbers[line.start..line.change_at] {
      if @has_run[earlier] { continue }
      qubits |= (try @free_phase(earlier)).qubits()
    }

    changes &= changes - 1
  }

  qubits
}

inline fn Queue.sees_no_earlier_change(self, qubits: Qubits, number: Size) -> Bool {
  var is_clear = true
  each_bit(qubits, qubit => { is_clear = is_clear and @lines[qubit].change >= number })
  is_clear
}

inline fn Queue.free_phase(self, number: Size) -> read Phase? {
  :phase(phase) = @pieces[number].kind else return none
  if @sees_no_earlier_change(phase.qubits(), number) { phase } else { none }
}

// Takes out each phase that could run now, is on one of these qubits, and has none outside
// `within`.
pub fn Queue.take_phases(edit self, qubits: Qubits, within: Qubits, use: fn(Phase)) {
  each_bit(qubits, qubit => {
    for at in @lines[qubit].start..@lines[qubit].change_at {
      number = @lines[qubit].numbers[at]
      if @has_run[number] or (@pieces[number].reads & ~within) != 0 { continue }
      phase = @free_phase(number) else continue
      use(phase)
      @has_run[number] = true
    }
  })
}

// Takes out a piece that changes qubits, once nothing is in its way.
pub fn Queue.take_change(edit self, number: Size) {
  @has_run[number] = true
  each_bit(@pieces[number].changes, qubit => {
    start = @lines[qubit].change_at + 1
    @lines[qubit].start = start
    @find_change(qubit, start)
  })
}
