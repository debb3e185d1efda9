// What the halving of a state into sections relies on.
part of reorder

// `parts` begins at the index `start`. Each of its amplitudes whose partner was in `source` has
// been replaced by that partner, and the rest are as they were in `before`.
spec fn has_taken(
  parts: [F64],
  before: [F64],
  start: Int,
  source: [F64],
  source_start: Int,
  swaps: [Swap],
) -> Bool {
  every index in start..start + parts.size / 2 {
    identical(
      amplitude_in(parts, index - start),
      if 0 <= 2 * (partner_of(index, swaps) - source_start) < source.size {
        amplitude_in(source, partner_of(index, swaps) - source_start)
      } else {
        amplitude_in(before, index - start)
      },
    )
  }
}

proof fn halves_are_whole(tiling: Tiling, start: Size, part_count: Size) {
  require is_whole_sections(tiling, start, part_count), part_count > 2 * tiling.section_size
  claim part_count % 4 == 0
  claim is_whole_sections(tiling, start, part_count / 2)
  claim is_whole_sections(tiling, start + part_count / 4, part_count / 2)

  half_of_a_power(
    start,
    part_count.trailing_zeros(),
    tiling.section_size.trailing_zeros(),
    (tiling.masks.all + 1).trailing_zeros(),
  )
}

// The last three are the logarithms of sizes.
proof fn half_of_a_power(start: Size, parts: Size, section: Size, state: Size) {
  require parts < 63, section < 63, state < 63, 1 << parts > 2 << section

  spec (top, middle) = ((1 << state) - (1 << section), start + (1 << parts) / 4)

  require 2 * start + (1 << parts) <= 2 << state, (start & top) == start

  claim parts >= section + 2 and (1 << parts) % 4 == 0 and (1 << parts) / 2 >= 2 << section by bits
  claim (1 << parts) / 2 == 1 << (parts - 1) and (middle & top) == middle by bits
}

proof fn all_pair_up(tiling: Tiling) {
  claim every index in 0..=tiling.masks.all {
    partner_of(index, tiling.swaps) <= tiling.masks.all
      and partner_of(partner_of(index, tiling.swaps), tiling.swaps) == index
  } by {
    partners_pair_up(index, tiling.swaps, tiling.masks.all + 1)
  }
}
