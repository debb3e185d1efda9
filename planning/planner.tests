type Qubit = Int where 0 <= it < 6
type FewLow = Int where 2 <= it <= 7

// An operation's need, and the qubits that it names without needing them.
data Sketch { need: Need, controls: List<Int> = [] }

fn sketch_of(drawn: ((Qubit, Qubit)?, Qubit?)) -> Sketch {
  controls: List<Int> = if drawn.1 is some(control) { [control] } else { [] }
  (first, second) = drawn.0 else return Sketch { need: :nothing, controls }
  Sketch { need: if first == second { :one(first) } else { :two(first, second) }, controls }
}

fn plan_sketches(
  edit layout: Layout,
  sketches: [Sketch],
  low_count: LowCount,
  busy: [Int],
) -> List<Stage> {
  named = sketches.map(sketch => {
    Size(Set.of(names(sketch.need) + sketch.controls).keys().sum(qubit => 2.pow(qubit)))
  })

  plan(edit layout, sketches.map(sketch => sketch.need), named, low_count, busy)
}

fn plan_needs(
  edit layout: Layout,
  needs: [Need],
  low_count: LowCount,
  busy: [Int] = [],
) -> List<Stage> {
  plan_sketches(edit layout, needs.map(need => Sketch { need }), low_count, busy)
}

fn disturbs(sketch: Sketch, other: Sketch) -> Bool {
  names(sketch.need).any(qubit => other.controls.has(qubit) or names(other.need).has(qubit))
}

// The model's own reading of a need, which shares nothing with the planner's.
fn names(need: Need) -> List<Int> {
  match need {
    :nothing => []
    :one(target) => [target]
    :two(first, second) => [first, second]
  }
}

fn wait_for(qubit: Int, upcoming: [Need]) -> Int {
  upcoming.find_where(need => names(need).has(qubit)) else upcoming.size
}

// Replays a plan on a plain list, and checks each decision in it.
fn check_plan(sketches: [Sketch], low_count: LowCount, busy: [Int] = []) {
  var layout = Layout.new(6), order: List<Size> = [0, 1, 2, 3, 4, 5], done = 0
  var waiting = List.filled_by(sketches.size, number => number)
  stages = plan_sketches(edit layout, sketches, low_count, busy)
  for at, numbers in operations_by_stage(stages) {
    stage = stages[at]
    expect stage.start == done and waiting.first() == done
    upcoming = waiting.map(number => sketches[number].need)
    var used = Set<Size>()
    for pair in stage.swaps {
      expect pair.low < low_count <= pair.high
      longest_wait = wait_for(order[pair.low], upcoming)
      expect order[..low_count].all(qubit => wait_for(qubit, upcoming) <= longest_wait)
      expect wait_for(order[pair.high], upcoming) < longest_wait

      // The highest of those goes, unless it's busy and another isn't.
      tied = order[..low_count].filter(qubit => wait_for(qubit, upcoming) == longest_wait)
      expect order[pair.low] == (tied.last_where(qubit => not busy.has(qubit)) else tied.last())
      order.swap(pair.low, pair.high)
      used.extend([pair.low, pair.high])
    }

    expect used.size == 2 * stage.swaps.size
    expect stage.swaps.sorted_by(pair => pair.low).is_sorted_by(pair => pair.high)

    // No order could have made the stage's range longer.
    if stage.end < sketches.size {
      through_end = upcoming[..waiting.count(number => number <= stage.end)]
      expect Set.of(through_end.flat_map(names)).size > low_count
    }

    // Each operation runs once, on low qubits, and passes only those that it has no effect on.
    for number in numbers {
      sketch = sketches[number]
      expect names(sketch.need).all(qubit => order.first_items(low_count).has(qubit))
      place = waiting.find(number) else panic("an operation ran twice")
      for passed in waiting[..place] {
        expect not disturbs(sketch, sketches[passed]) and not disturbs(sketches[passed], sketch)
      }

      waiting.remove(place)
    }

    done = stage.end
  }

  expect done == sketches.size and waiting.is_empty() and layout.qubit_at == order
}

test "the qubit moved out is the one needed latest" (
  drawn: List<((Qubit, Qubit)?, Qubit?)>,
  low: FewLow,
) {
  check_plan(drawn.map(sketch_of), low)
}

test "the qubit moved out is the one needed latest, whichever qubits are busy" (
  drawn: List<((Qubit, Qubit)?, Qubit?)>,
  low: FewLow,
  is_busy: [Bool; 6],
) {
  check_plan(drawn.map(sketch_of), low, [0, 1, 2, 3, 4, 5].filter(qubit => is_busy[qubit]))
}

test "every short run of one-qubit operations is planned well" {
  for number in 0..6.pow(4) {
    check_plan(List.filled_by(4, at => Sketch { need: :one(number / 6.pow(at) % 6) }), 2)
  }
}

test "a qubit that's needed later makes way, and comes back" {
  var layout = Layout.new(3)
  expect plan_needs(edit layout, [:one(2), :one(1), :one(0), :two(0, 2)], 2) == [
    Stage { swaps: [Swap { low: 0, high: 2 }], start: 0, end: 2 },
    Stage { swaps: [Swap { low: 1, high: 2 }], start: 2, end: 4 },
  ]
}

test "an operation runs early while its qubit is low, which saves a stage" {
  var layout = Layout.new(4)
  expect plan_needs(edit layout, [:two(0, 1), :two(2, 3), :one(0)], 2) == [
    Stage { swaps: [], start: 0, end: 1, early: [2] },
    Stage { swaps: [Swap { low: 1, high: 3 }, Swap { low: 0, high: 2 }], start: 1, end: 3 },
  ]
}

test "of qubits that are never needed again, the highest is moved out" {
  var layout = Layout.new(4)
  _ = plan_needs(edit layout, [:one(3)], 3)
  expect layout.qubit_at == [0, 1, 3, 2]
}

test "of two qubits that one operation needs next, the busy one stays" {
  var layout = Layout.new(3)
  stages = plan_needs(edit layout, [:one(2), :two(0, 1)], 2, busy: [1])
  expect stages[0].swaps == [Swap { low: 0, high: 2 }]
}

test "nothing moves unless it's needed" {
  var layout = Layout.new(4)
  expect plan_needs(edit layout, [], 2).is_empty()
  expect plan_needs(edit layout, [:nothing, :two(1, 0)], 2)
    == [Stage { swaps: [], start: 0, end: 2 }]
}

test "the window for early operations is 4,096 long, from the stage's end" {
  (end, distance) = (each(1, 700), each(4094, 4095, 4096, 4097))
  var layout = Layout.new(4), needs = List.filled(end, Need.two(0, 1))
  needs.grow_by(distance, :two(2, 3))
  needs.push(:one(0))
  stages = plan_needs(edit layout, needs, 2)
  expect stages[0].end == end
  if distance < 4096 {
    expect stages[0].early == [end + distance] and stages.size == 2
  } else {
    expect stages[0].early.is_empty() and operations_by_stage(stages)[2] == [end + distance]
  }
}

test "a run of operations that crosses the window's edge is split there, and none is lost" {
  var layout = Layout.new(4), needs: List<Need> = [:two(0, 1), :two(2, 3)]
  needs.grow_by(5000, :one(0))
  numbers = List.filled_by(needs.size, number => Size(number))
  expect operations_by_stage(plan_needs(edit layout, needs, 2))
    == [numbers[..1] + numbers[2..4097], [1], copy numbers[4097..]]
}
