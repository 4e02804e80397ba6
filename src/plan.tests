import ./ledger { Outcome }

const done = Entry.done(Outcome { finding: :missed(:over_range) })

fn tubes_with(time_constants: [F64]) -> List<Tube> {
  time_constants.map(time_constant => Tube { hole: "h", time_constant })
}

test "near the end of a run, a quick tube goes before a slow one" {
  entries = List.filled(3, Entry.waiting)
  tubes = tubes_with([0.1, 1.0, 0.1])
  expect [4s, 1s, 100ms, 0s].map(left => next_hole(entries, tubes, 0, 0.0, left) else -1)
    == [1, 2, 1, 1]
  expect [4s, 1s, 100ms, 0s].map(left => first_hole(entries[1..], tubes[1..], 0, left) else -1)
    == [0, 1, 0, 0]
}

test "a lap skips holes that are done, and still ones that it would find still again" {
  entries: List<Entry> = [done, :still_at(0.0), done, :still_at(-300.0), :waiting]
  tubes = tubes_with([0.1; 5])
  expect first_hole(entries, tubes, 0, 9s) == 1
  expect [2, 4, 5].map(from => first_hole(entries, tubes, from, 9s) else -1) == [3, 4, 1]
  expect next_hole(entries, tubes, 1, 0.0, 9s) == 3
  expect next_hole(entries, tubes, 1, -200.0, 9s) == 4
  expect next_hole(entries, tubes, 4, 0.0, 9s) is none
}

test "either the zero or the reference port has enough contrast" (level: i16) {
  entry = Entry.still_at(F64(level))
  expect can_learn(entry, rig.zero_pressure) or can_learn(entry, rig.reference_pressure)
}
