// What the loops that find and list the early operations keep true.
part of planner

spec fn may_run_early(
  early: [Size],
  needs: [Need],
  named: [Qubits],
  has_run: [Bool],
  end: Size,
  low: Int,
) -> Bool {
  needs.size == named.size == has_run.size and every at in early {
    at < needs.size
      and not has_run[at]
      and every qubit: Int { is_set(low, qubit) or not needs[at].has(qubit) }
      and every passed in end..at {
        has_run[passed]
          or early.has(passed)
          or (needs[at].avoids(named[passed]) and needs[passed].avoids(named[at]))
      }
  }
}

// `lists` is right for the first few stages, and `has_run` marks what those ran early.
spec fn have_been_listed(lists: [List<Size>], has_run: [Bool], stages: [Stage]) -> Bool {
  if lists.size > stages.size { return false }
  done = stages[..lists.size]
  every at, numbers in lists { are_run_by(numbers, stages, at) }
    and every number in 0..has_run.size {
      is_done(done, number) == (has_run[number] or number < (done.last()?.end else 0))
    }
    and every number in 0..has_run.size {
      times_listed(lists, number) == Int(is_done(done, number))
    }
}
