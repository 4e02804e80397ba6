import ./ledger { Outcome }
import ./rig

const done = Entry.done(Outcome { finding: :missed(:over_range) })

test "a lap skips holes that are done, and still ones that it would find still again" {
  entries: List<Entry> = [done, :still_at(0.0), done, :still_at(-300.0), :waiting]
  expect first_hole(entries) == 1
  expect next_hole(entries, 1, 0.0) == 3
  expect next_hole(entries, 1, -250.0) == 4
  expect next_hole(entries, 4, 0.0) is none
}

test "either the zero or the reference port has enough contrast" (level: i16) {
  entry = Entry.still_at(F64(level))
  expect can_learn(entry, 0.0) or can_learn(entry, rig.reference_pressure)
}
