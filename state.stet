// Makes a state, and looks up its qubits and amplitudes.
part of qubits

const parts_per_page = 512

// Filling or copying less than this isn't worth a thread.
const parts_per_thread = 1 << 18

// A state that's changed in place, and knows where each of its qubits is.
pub type State {
  parts: List<F64>,
  order: Layout,
  locator: Locator,
  // The qubits that may be 1. Gates skip the amplitudes in which any other is, since those are 0.
  in_use: Qubits,
}
  claim @order.qubit_count() <= most_qubits and @parts.size == 2 << @order.qubit_count()
  // The locator is never out of date.
  claim @locator.layout.qubit_at == @order.qubit_at
  // No qubit goes out of use.
  claim every pub method {
    every qubit: Int { is_set(@in_use, qubit) or not is_set(old @in_use, qubit) }
  }

fn State.in_order(take parts: List<F64>, qubit_count: Size, in_use: Qubits) -> State {
  proved require qubit_count <= most_qubits and parts.size == 2 << qubit_count

  order = Layout.new(qubit_count)
  State { parts, locator: Locator.new(order), order, in_use }
}

// The state in which every qubit is 0.
pub fn State.zero(qubit_count: QubitCount) -> State {
  claim result.qubit_count() == qubit_count and result.order.is_original()

  // So no qubit is in use yet.
  claim every at, part in result.parts {
    part == if at == 0 { 1.0 } else { 0.0 }
  }

  var parts = List.filled(2 << qubit_count, 0.0)

  // A new page of memory that's read before it's written costs two faults, so write to each first.
  if parts.size > parts_per_thread {
    parts.parallel_chunks(parts_per_thread, (_, edit chunk) => {
      for at in 0..chunk.size by parts_per_page { chunk[at] = 0.0 }
    })
  }

  parts[0] = 1.0
  State.in_order(parts, qubit_count, in_use: 0)
}

pub fn State.of(amplitudes: [Complex]) -> State fails BadLength {
  claim succeeds == amplitudes.size.is_power_of_two()
  claim if succeeds {
    result.order.is_original()
      and result.parts.size == 2 * amplitudes.size
      and every index, given in amplitudes {
        identical(amplitude_in(result.parts, index), (some(given.re), some(given.im)))
      }
  }

  claim if succeeds {
    every qubit in 0..result.qubit_count() { is_set(result.in_use, qubit) }
  }

  if not amplitudes.size.is_power_of_two() { fail BadLength { length: amplitudes.size } }
  State.from_parts(fill(2 * amplitudes.size, at => {
    if at % 2 == 0 { amplitudes[at / 2].re } else { amplitudes[at / 2].im }
  }))
}

// Takes each amplitude's real part followed by its imaginary part, with no copy.
pub fn State.from_parts(take parts: List<F64>) -> State fails BadLength {
  claim succeeds == (old parts.size >= 2 and (old parts).size.is_power_of_two())
  claim if succeeds {
    identical(result.parts, old parts) and result.order.is_original()
  }

  claim if succeeds {
    every qubit in 0..result.qubit_count() { is_set(result.in_use, qubit) }
  }

  if parts.size < 2 or not parts.size.is_power_of_two() { fail BadLength { length: parts.size } }
  qubit_count = (parts.size / 2).trailing_zeros()
  State.in_order(parts, qubit_count, in_use: (1 << qubit_count) - 1)
}

pub fn State.qubit_count(self) -> Size { @order.qubit_count() }

// Which bit of a stored amplitude's index this qubit is now.
pub fn State.position_of(self, qubit: Int) -> Size {
  require 0 <= qubit < @qubit_count()
  claim result < @qubit_count() and @order.qubit_at[result] == qubit

  @order.position_of[qubit]
}

// The real and imaginary parts as they're stored. After `apply`, that may not be the original
// order.
pub fn State.stored_parts(self) -> [F64] { @parts }

// `index` is in the original order, wherever the qubits are now.
pub inline fn State.amplitude(self, index: Int) -> Complex {
  require 0 <= index < @stored_parts().size / 2
  claim identical(@recorded(index), (some(result.re), some(result.im)))

  at = @locator.place_of(index)
  Complex { re: @parts[2 * at], im: @parts[2 * at + 1] }
}

// Returns a copy in the original order, wherever the qubits are now.
pub fn State.amplitudes(self) -> List<Complex> {
  claim result.size == 1 << @qubit_count()
  claim every index, found in result {
    identical(@recorded(index), (some(found.re), some(found.im)))
  }

  (parts, size) = (@stored_parts(), @parts.size / 2)
  if not @order.is_in_order() { return fill(size, index => @amplitude(index)) }
  prove every index in 0..size { place_in(@order.qubit_at, index) == index } by {
    places_are_original(@order, index)
  }

  fill(size, at => Complex { re: parts[2 * at], im: parts[2 * at + 1] })
}

inline fn fill<T>(size: Size, item: pure fn(Int) -> T) -> List<T> {
  if size > parts_per_thread { parallel.filled_by(size, item) } else { List.filled_by(size, item) }
}
