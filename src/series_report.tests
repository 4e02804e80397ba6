import ./helpers { measured, missed, tubes_named }
import ./ledger { Outcome }
import ./results { Tally }

test "the report has every hole at every speed, and then what the designer should know" {
  sweeps: List<Sweep> = [
    Sweep {
      speed: 4.0,
      outcomes: [
        missed(:over_range),
        measured(-0.4, 0.1),
        missed(:run_too_short),
        missed(:over_range, true),
      ],
    },
    Sweep {
      speed: 0.5,
      outcomes: [
        measured(128.0, 0.1),
        measured(-32.0, 0.42, true),
        missed(:drift_unknown),
        missed(:too_slow, true),
      ],
    },
    Sweep {
      speed: 3.75,
      outcomes: [
        missed(:over_range),
        measured(0.0, 0.9, true),
        missed(:run_too_short),
        missed(:too_slow, true),
      ],
    },
  ]

  tally = Tally { runs: 5, misplaced_marks: 1, discarded_visits: 4 }
  tubes = tubes_named(["stem", "keel", "bilge", "skeg"])
  expect text(tubes, Survey { sweeps, tally }, 1024.5, 2.0) == """
    Pressure coefficients, in water of 1024.5 kg/m^3
    hole   4 m/s  0.5 m/s  3.75 m/s
    stem       -    1.000         -
    keel   0.000   -0.250     0.000
    bilge      -        -         -
    skeg       -        -         -

    Measured 4 of 12 pressures in 5 runs.
    Tolerance: 0.001 at 4 m/s, 0.016 at 0.5 m/s, 0.001 at 3.75 m/s
    The index mark was misplaced 1 time, which threw away 4 readings.
    Not measured:
      stem at 4, 3.75 m/s: beyond the sensor's range
      bilge at 4, 3.75 m/s: didn't settle in a whole run
      bilge at 0.5 m/s: the zero couldn't be read near enough in time
      skeg at 4 m/s: beyond the sensor's range
      skeg at 0.5, 3.75 m/s: the tube is far too slow
    Suspected blockages:
      keel: 4.2 times as slow as it should be
      skeg: over 2 times as slow as it should be
    Not checked for blockages: bilge

    """
}

test "however its speeds go, a tube is cleared, suspected on its first evidence, or not checked" {
  // Each outcome that's suspected comes with the evidence that it should give.
  choices: List<(Outcome, Text)> = [
    (measured(100.0, 0.1), ""),
    (missed(:over_range), ""),
    (missed(:out_of_runs), ""),
    (measured(100.0, 0.3, true), "3.0 times as slow as it should be"),
    (measured(100.0, 0.5, true), "5.0 times as slow as it should be"),
    (missed(:run_too_short, true), "over 2 times as slow as it should be"),
    (missed(:no_response, true), "no response, so it may be sealed"),
  ]

  chosen = List.filled_by(each(1..=3), _ => choices[each(0..choices.size)])
  sweeps = List.filled_by(chosen.size, index => Sweep {
    speed: F64(index + 1),
    outcomes: [chosen[index].0],
  })

  ending: Text = if chosen.first_where(((_, evidence)) => evidence != "") is some((_, evidence)) {
    "Suspected blockages:\n  keel: {evidence}\n"
  } else if chosen.any(((outcome, _)) => outcome.finding is :measured(_)) {
    "No blockages are suspected.\n"
  } else {
    "Not checked for blockages: keel\n"
  }

  printed = text(tubes_named(["keel"]), Survey { sweeps, tally: Tally {} }, 1000.0, 2.0)
  expect printed.ends_with(ending) and printed.count("blockages") == 1
}
