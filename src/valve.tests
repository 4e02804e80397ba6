import ./helpers { tank_with }
import ./simulator { Faults }

const three_holes: [F64] = [1.0, 2.0, 3.0]  // so five ports

fn whole_turn() {
  var turn = Turn.new(5)
  turn.advance_to(3)
  turn.finish()
}

test "a sound valve comes round to the mark" with Rig = tank_with(three_holes) {
  expect whole_turn() succeeds
  expect whole_turn() succeeds
  expect Rig.step.calls.size == 10
}

test "a slip at any step of a turn misplaces the mark, which is then found again" {
  step = each(1..=5)
  faults = each(Faults { missed_steps: [step] }, Faults { doubled_steps: [step] })
  with Rig = tank_with(three_holes, faults) {
    expect whole_turn() fails MisplacedMark {}
    expect find_mark(5)
    expect whole_turn() succeeds
  }
}

test "a valve that's stuck on the mark doesn't pass for one that went round" {
  with Rig = tank_with(three_holes, Faults { jam_step: 1 }) {
    expect whole_turn() fails MisplacedMark {}
  }
}

test "the search gives up on a valve that's stuck elsewhere" {
  with Rig = tank_with(three_holes, Faults { jam_step: 3 }) { expect not find_mark(5) }
}

test "the search takes three turns' steps at most" {
  missed = each(10, 11)
  with Rig = tank_with(three_holes, Faults { missed_steps: List.filled_by(missed, i => i + 2) }) {
    expect find_mark(5) == (missed == 10) and Rig.step.calls.size == 15
  }
}
