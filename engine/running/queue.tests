import random
import ../../reference/samples
import ./pieces { add_pieces }

fn conflict(left: Piece, right: Piece) -> Bool {
  (left.changes & (right.changes | right.reads)) != 0 or (right.changes & left.reads) != 0
}

// The waiting pieces that have to run before this one.
fn ahead_of(number: Size, waiting: [Size], pieces: [Piece]) -> List<Size> {
  waiting.filter(other => other < number and conflict(pieces[other], pieces[number]))
}

test "a piece is offered just when nothing but free phases is in its way" (seed: u32) {
  var rng = random.new(seed), pieces = List<Piece>()
  for number, operation in samples.random_circuit(edit rng, 5, 20) {
    add_pieces(edit pieces, operation, number, 0b11111)
  }

  var queue = Queue.new(pieces, 5), waiting = List.filled_by(pieces.size, number => Size(number))
  while waiting.any(number => pieces[number].changes != 0) {
    var offered = List<Size>()
    for number in waiting.filter(number => pieces[number].changes != 0) {
      ahead = ahead_of(number, waiting, pieces)
      is_free = ahead.all(other => {
        pieces[other].changes == 0 and ahead_of(other, waiting, pieces).is_empty()
      })

      var qubits = 0
      for other in ahead { qubits |= pieces[other].reads }
      expect queue.phases_in_the_way(number) == if is_free { some(Size(qubits)) } else { none }
      if is_free { offered.push(number) }
    }

    chosen = rng.choice(offered) else panic("the first piece is always free")
    ahead = ahead_of(chosen, waiting, pieces)
    queue.take_phases(pieces[chosen].changes, 0b11111)
    queue.take_change(chosen)
    expect queue.taken.size == ahead.size
    waiting.retain(number => number != chosen and not ahead.has(number))
  }
}
