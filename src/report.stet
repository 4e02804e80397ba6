// Lays out a finished survey of one speed for a person to read.
import unicode
import ./ledger { Outcome }
import ./results { Sweep, Tally }
import ./tubes { Tube }
import ./wording { blockages, dwell, lag, pascals, slips }

pub fn text(tubes: [Tube], sweep: Sweep, tally: Tally) -> Text {
  require sweep.outcomes.size == tubes.size
  claim result.ends_with(blockages(tubes, sweep.outcomes))

  header: List<Text> = ["hole", "pressure Pa", "lag s", "dwell s", "run", "note"]
  table = unicode.format_table([header] + rows(tubes, sweep.outcomes), [
    :left,
    :right,
    :right,
    :right,
    :right,
  ])

  "{table}\n{summary(sweep, tally)}{drift(tally)}{slips(tally)}" + blockages(tubes, sweep.outcomes)
}

fn rows(tubes: [Tube], outcomes: [Outcome]) -> List<List<Text>> {
  require outcomes.size == tubes.size
  claim result.size == tubes.size
  claim every hole in 0..tubes.size {
    result[hole].size > 0 and result[hole][0] == tubes[hole].hole
  }

  // A row has its own hole's pressure, or else no number and the reason why.
  claim every hole in 0..tubes.size {
    result[hole].size == 6 and match outcomes[hole].finding {
      :measured(found) => result[hole][1] == pascals(found.pressure)
      :missed(reason) =>
        result[hole][1] == "-" and result[hole][5] == "not measured: {reason.explanation}"
    }
  }

  List.filled_by(tubes.size, hole => row(tubes[hole], outcomes[hole]))
}

fn row(tube: Tube, outcome: Outcome) -> List<Text> {
  match outcome.finding {
    :measured(found) => [
      tube.hole,
      pascals(found.pressure),
      lag(found),
      dwell(found),
      "{found.run}",
      if outcome.suspects_blockage { "slow" } else { "" },
    ]
    :missed(reason) => [tube.hole, "-", "-", "-", "-", "not measured: {reason.explanation}"]
  }
}

fn summary(sweep: Sweep, tally: Tally) -> Text {
  holes = sweep.outcomes.size.with_noun("hole", "holes")
  "Measured {sweep.measured_count()} of {holes} in {tally.runs.with_noun("run", "runs")}.\n"
}

fn drift(tally: Tally) -> Text {
  [first, .., last] = tally.zeros else return ""
  "The zero was read {tally.zeros.size} times, and drifted {pascals(last.level - first.level)} Pa.\n"
}
