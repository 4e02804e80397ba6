import ./helpers { measured, missed, tubes_named }
import ./ledger { Reason }
import ./sensor { Zero }

test "the report has every hole, and then what the designer should know" {
  tubes = tubes_named(["bow", "keel", "bilge", "skeg", "stern", "rudder"])
  outcomes: List<Outcome> = [
    measured(1987.64, 0.1),
    measured(-0.04, 0.42, true),
    missed(:no_response, true),
    missed(:too_slow, true),
    missed(:run_too_short, true),
    missed(:out_of_runs),
  ]

  zeros: List<Zero> = [Zero { time: 0s, level: 1.0 }, Zero { time: 9s, level: 3.5 }]
  tally = Tally { runs: 2, zeros, misplaced_marks: 1, discarded_visits: 4 }
  expect text(tubes, Sweep { speed: 2.0, outcomes }, tally) == """
    hole    pressure Pa  lag s  dwell s  run  note
    bow          1987.6  0.100     0.34    2
    keel            0.0  0.420     0.34    2  slow
    bilge             -      -        -    -  not measured: the tube didn't respond
    skeg              -      -        -    -  not measured: the tube is far too slow
    stern             -      -        -    -  not measured: didn't settle in a whole run
    rudder            -      -        -    -  not measured: no runs were left

    Measured 2 of 6 holes in 2 runs.
    The zero was read 2 times, and drifted 2.5 Pa.
    The index mark was misplaced 1 time, which threw away 4 readings.
    Suspected blockages:
      keel: 4.2 times as slow as it should be
      bilge: no response, so it may be sealed
      skeg: over 10 times as slow as it should be
      stern: over 2 times as slow as it should be
    Not checked for blockages: rudder

    """
}

// The holes that a report lists as suspected, and those that it lists as not checked.
fn named_below_table(report: Str) -> (List<Text>, List<Text>) {
  var suspected = List<Text>(), unchecked = List<Text>()
  for line in report.lines() {
    if line.strip_prefix("  ") is some(suspect) { suspected.push(suspect.cut(':').0) }
    if line.strip_prefix("Not checked for blockages: ") is some(names) {
      for name in names.split_text(", ") { unchecked.push(name) }
    }
  }

  (suspected, unchecked)
}

fn each_outcome() -> Outcome {
  suspects_blockage = each(false, true)
  if each(false, true) { return measured(100.0, 0.3, suspects_blockage) }
  missed(each(Reason.all), suspects_blockage)
}

test "however a survey ends, a tube is cleared, suspected or named as not checked" {
  tubes = tubes_named(["stem", "bilge", "keel"].first_items(each(1..=3)))
  outcomes = tubes.map(_ => each_outcome())
  report = text(tubes, Sweep { speed: 2.0, outcomes }, Tally {})
  (suspected, unchecked) = named_below_table(report)
  var cleared = 0
  for hole, outcome in outcomes {
    name = tubes[hole].hole
    mentions = (suspected.count(other => other == name), unchecked.count(other => other == name))
    match (outcome.finding, outcome.suspects_blockage) {
      (_, true) => expect mentions == (1, 0)
      (:missed(_), false) => expect mentions == (0, 1)
      (:measured(_), false) => {
        expect mentions == (0, 0)
        cleared += 1
      }
    }
  }

  expect report.contains("No blockages are suspected") == (cleared == tubes.size)
  expect report.contains("Suspected blockages") == not suspected.is_empty()

  // Those that weren't checked come last, in the file's order.
  expect unchecked == tubes.map(tube => tube.hole).filter(name => unchecked.has(name))
  expect report.ends_with("blockages: {unchecked.join(", ")}\n") == not unchecked.is_empty()
}
