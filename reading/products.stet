// Finds the expectation values of many products of X, Y and Z, in a few reads of the state. Indexes
// and masks here count parts, so position p is the bit `2 << p`, and bit 0 tells an amplitude's two
// parts apart.
import ../circuit/request { Pauli }
import ../engine/rows { load }
import ../planning/layout { Layout }
import ../proofs/bit_facts { is_set }
import ./outcomes { first_with }
import ./sums { add_up, stretch_positions }

// A product's value, times the squared norm, is the sum of `parts[at] * parts[at ^ flips]` over
// every index. Each bit that the index shares with `signs` negates its share.
pub data Product { flips: Size = 0, signs: Size = 0, is_negated: Bool = false }

// The product flips just the positions whose qubits have X or Y, and takes signs from just those
// whose qubits have Z or Y. `order` has the qubit in each position.
pub spec fn Product.is_for(self, factors: [Pauli], order: [Size]) -> Bool {
  every position, qubit in order {
    is_set(@flips, position + 1) == (factors.has(:x(qubit)) or factors.has(:y(qubit)))
      and is_set(@signs, position + 1) == (factors.has(:z(qubit)) or factors.has(:y(qubit)))
  }
}

// Y is i times XZ. Two factors of i negate the value, and an odd one acts on an amplitude's two
// parts as XZ does on a qubit.
pub fn Product.of(factors: [Pauli], layout: Layout) -> Product {
  claim result.is_for(factors, layout.qubit_at)

  (flips, signs) = positions_for(factors, layout)
  y_count = (flips & signs).count_ones()
  Product {
    flips: 2 * flips + y_count % 2,
    signs: 2 * signs + y_count % 2,
    is_negated: y_count % 4 >= 2,
  }
}

// The positions that the factors flip, and those whose value sets the sign, as bits `1 << p`.
fn positions_for(factors: [Pauli], layout: Layout) -> (Size, Size) {
  claim every position, qubit in layout.qubit_at {
    is_set(result.0, position) == (factors.has(:x(qubit)) or factors.has(:y(qubit)))
      and is_set(result.1, position) == (factors.has(:z(qubit)) or factors.has(:y(qubit)))
  }

  var flips: Size = 0, signs: Size = 0
  for factor in factors {
    bit: Size = 1 << layout.position_of[factor.qubit()]
    if factor is not :z(_) { flips |= bit }
    if factor is not :x(_) { signs |= bit }
  }

  (flips, signs)
}

// The vector loop takes four rows at a time.
const parts_per_step = 32

// Products that share one read of the state, which goes a *bundle* at a time. A bundle is some
// stretches that the products pair only with each other, so each is fetched from memory once.
data Group {
  products: List<Product> = [],
  // A bundle's stretches are at its corner's index XOR each of these.
  offsets: List<Size> = [0],
}

// A bundle takes at most 512 KB, and a group's totals 16 KB.
const most_stretches = 32
const most_products = 1024

// Tests pass a small `stretch_size`, to reach every path cheaply.
pub fn values_of(
  parts: [F64],
  products: [Product],
  squared_norm: F64,
  stretch_size: Size = 2 << stretch_positions,
) -> List<F64> {
  // A state that's shorter than one step is padded with zeros.
  var padded = [0.0; parts_per_step]
  for at, part in parts.first_items(parts_per_step) { padded[at] = part }
  whole = if parts.size < parts_per_step { padded[..] } else { parts }

  // Sorting brings together the products that pair the same stretches.
  order = List.filled_by(products.size, at => at).sorted_by(at => products[at].flips)
  size = min(whole.size, stretch_size)
  totals =
    groups_of(order.map(at => products[at]), size).flat_map(group => group.totals(whole, size))

  // An empty product's value is exactly 1, and rounding mustn't take any other beyond that.
  var values = List.filled(products.size, 1.0)
  for rank, at in order {
    if products[at] != (Product {}) { values[at] = (totals[rank] / squared_norm).clamp(-1.0, 1.0) }
  }

  values
}

fn groups_of(products: [Product], stretch_size: Size) -> List<Group> {
  var groups = List<Group>(), group = Group {}
  for product in products {
    jump: Size = product.flips & ~(stretch_size - 1)
    has_room = group.offsets.has(jump) or group.offsets.size < most_stretches
    if not has_room or group.products.size == most_products {
      groups.push(replace(edit group, Group {}))
    }

    if not group.offsets.has(jump) {
      group.offsets.append(group.offsets.map(offset => offset ^ jump))
    }

    group.products.push(product)
  }

  if not products.is_empty() { groups.push(group) }
  groups
}

fn Group.totals(self, parts: [F64], stretch_size: Size) -> List<F64> {
  // Just one stretch of each bundle has none of the offsets' highest bits, and that's its corner.
  corner_bits = List.filled_by(parts.size.trailing_zeros(), bit => bit).filter(bit => {
    (1 << bit) >= stretch_size and not @offsets.any(offset => (offset >> bit) == 1)
  })

  add_up(
    1 << corner_bits.size,
    parts.size * @products.size,
    @products.size,
    (edit sums, bundle) => {
      corner = first_with(bundle, corner_bits)
      for offset in @offsets {
        for at, product in @products {
          sums[at].add(product.share(parts, corner ^ offset, stretch_size))
        }
      }
    },
  )
}

// What the stretch at `start` adds to the product's total. Two stretches that are paired add the
// same, so the later one counts for both.
fn Product.share(self, parts: [F64], start: Size, size: Size) -> F64 {
  partner = start ^ (@flips & ~(size - 1))
  if partner > start { return 0.0 }
  (own, other) = (parts[start..start + size], parts[partner..partner + size])
  total = match @flips % 8 {
    0 => pair_up<0>(own, other, self)
    1 => pair_up<1>(own, other, self)
    2 => pair_up<2>(own, other, self)
    3 => pair_up<3>(own, other, self)
    4 => pair_up<4>(own, other, self)
    5 => pair_up<5>(own, other, self)
    6 => pair_up<6>(own, other, self)
    else => pair_up<7>(own, other, self)
  }

  count = if partner == start { 1.0 } else { 2.0 }
  count * @sign_at(start) * if @is_negated { -total } else { total }
}

inline fn Product.sign_at(self, at: Int) -> F64 { [1.0, -1.0][(at & @signs).count_ones() % 2] }

// `lane_flips` is the lowest three bits of the product's flips, which shuffle a row.
simd fn pair_up<lane_flips>(own: [F64], other: [F64], product: Product) -> F64 {
  row_flips = product.flips & (own.size - 8)
  var sums = [[0.0; 8]; 4]
  for at in 0..own.size by parts_per_step {
    sign = product.sign_at(at)
    for row in 0..4 {
      (left, right) = (load<8>(own, at + 8 * row), load<8>(other, (at + 8 * row) ^ row_flips))
      for lane in 0..8 {
        sums[row][lane] = (sign * left[lane]).mul_add(right[lane ^ lane_flips], sums[row][lane])
      }
    }
  }

  var lanes = [0.0; 8], total = 0.0
  for row in 0..4 {
    sign = product.sign_at(8 * row)
    for lane in 0..8 { lanes[lane] += sign * sums[row][lane] }
  }

  for lane in 0..8 { total += product.sign_at(lane) * lanes[lane] }
  total
}
