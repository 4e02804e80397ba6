import ./helpers { clear_tubes, tank_with }
import ./simulator { Faults }

const three_holes = clear_tubes([1.0, 2.0, 3.0])  // so five ports

fn whole_turn() {
  var turn = Turn.new(5)
  turn.advance_to(3)
  turn.finish()
}

test "a sound valve comes round to the mark" with Rig = tank_with(three_holes) {
  expect whole_turn() succeeds
  expect whole_turn() succeeds
  expect Rig.step.calls.size == 10
}

test "a slip at any step of a turn misplaces the mark, which is then found again" {
  step = each(1..=5)
  faults = each(Faults { missed_steps: [step] }, Faults { doubled_steps: [step] })
  with Rig = tank_with(three_holes, faults: faults) {
    expect whole_turn() fails MisplacedMark {}
    expect find_mark(5)
    expect whole_turn() succeeds
  }
}

test "a valve that's stuck on the mark doesn't pass for one that went round" {
  with Rig = tank_with(three_holes, faults: Faults { jam_step: 1 }) {
    expect whole_turn() fails MisplacedMark {}
  }
}

test "the search gives up on a valve that's stuck elsewhere" {
  with Rig = tank_with(three_holes, faults: Faults { jam_step: 3 }) { expect not find_mark(5) }
}

test "the search takes three turns' steps at most" {
  missed = each(10, 11)
  with Rig =
      tank_with(three_holes, faults: Faults { missed_steps: List.filled_by(missed, i => i + 2) }) {
    expect find_mark(5) == (missed == 10) and Rig.step.calls.size == 15
  }
}

test "the only turns that fool the mark are the two kinds that README.md names" {
  ports = each(3..=6)

  // The digits of this, in base 3, say how many ports the valve moves at each step.
  pattern = each(0..3.pow(ports))
  moves = List.filled_by(ports, step => pattern / 3.pow(step) % 3)
  steps = List.filled_by(ports, step => step + 1)
  faults = Faults {
    missed_steps: steps.filter(step => moves[step - 1] == 0),
    doubled_steps: steps.filter(step => moves[step - 1] == 2),
  }

  holes = clear_tubes(List.filled(ports - rig.first_hole_port, 0.0))
  with Rig = tank_with(holes, faults: faults) {
    var turn = Turn.new(ports)
    turn.finish() catch MisplacedMark(_) {
      expect moves.any(move => move != 1)
      return
    }
  }

  slips_cancel = moves.count(move => move == 0) == moves.count(move => move == 2)
  goes_round_twice = ports % 2 == 1 and moves.all(move => move == 2)
  expect slips_cancel or goes_round_twice
}
