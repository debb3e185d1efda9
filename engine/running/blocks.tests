fn trade(first: Size, second: Size) -> Step {
  mask = (2 << first) | (2 << second)
  Step { pattern: Pattern { mask, value: 0 }, action: :trade_bottom(2 << first, 2 << second) }
}

test "steps share panels until they go across too many positions" {
  steps = [trade(2, 17), trade(16, 15), trade(10, 11), trade(12, 3), trade(4, 5)]
  expect cut_into_runs(steps, 2 << 18, PanelShape {}) == [
    Run { start: 0, end: 3, corner_mask: (2 << 12) | (2 << 13) | (2 << 14) },
    Run { start: 3, end: 5, corner_mask: (2 << 15) | (2 << 16) | (2 << 17) },
  ]
}

test "a small block is one panel" {
  expect cut_into_runs([trade(2, 14)], 2 << 15, PanelShape {})
    == [Run { start: 0, end: 1, corner_mask: 0 }]
}
