// Lays out a finished survey of one speed for a person to read.
import unicode
import ./ledger { Measurement, Outcome }
import ./results { Sweep, Tally }
import ./settling
import ./tubes { Tube }

pub fn text(tubes: [Tube], sweep: Sweep, tally: Tally) -> Text {
  require sweep.outcomes.size == tubes.size
  claim result.ends_with(blockages(tubes, sweep.outcomes))

  header: List<Text> = ["hole", "pressure Pa", "lag s", "dwell s", "run", "note"]
  table = unicode.format_table([header] + rows(tubes, sweep.outcomes), [
    :left,
    :right,
    :right,
    :right,
    :right,
  ])

  "{table}\n{summary(sweep, tally)}{drift(tally)}{slips(tally)}" + blockages(tubes, sweep.outcomes)
}

fn rows(tubes: [Tube], outcomes: [Outcome]) -> List<List<Text>> {
  require outcomes.size == tubes.size
  claim result.size == tubes.size
  claim every hole in 0..tubes.size {
    result[hole].size > 0 and result[hole][0] == tubes[hole].hole
  }

  // A row has its own hole's pressure, or else no number and the reason why.
  claim every hole in 0..tubes.size {
    result[hole].size == 6 and match outcomes[hole].finding {
      :measured(found) => result[hole][1] == pascals(found.pressure)
      :missed(reason) =>
        result[hole][1] == "-" and result[hole][5] == "not measured: {reason.explanation}"
    }
  }

  List.filled_by(tubes.size, hole => row(tubes[hole], outcomes[hole]))
}

fn row(tube: Tube, outcome: Outcome) -> List<Text> {
  match outcome.finding {
    :measured(found) => [
      tube.hole,
      pascals(found.pressure),
      lag(found),
      dwell(found),
      "{found.run}",
      if outcome.suspects_blockage { "slow" } else { "" },
    ]
    :missed(reason) => [tube.hole, "-", "-", "-", "-", "not measured: {reason.explanation}"]
  }
}

pub fn pascals(pressure: F64) -> Text {
  digits = pressure.to_fixed(1)
  if digits == "-0.0" { "0.0" } else { digits }
}

pub fn lag(found: Measurement) -> Text { found.time_constant.to_fixed(3) }

pub fn dwell(found: Measurement) -> Text { found.dwell.float_seconds().to_fixed(2) }

fn summary(sweep: Sweep, tally: Tally) -> Text {
  holes = sweep.outcomes.size.with_noun("hole", "holes")
  "Measured {sweep.measured_count()} of {holes} in {tally.runs.with_noun("run", "runs")}.\n"
}

fn drift(tally: Tally) -> Text {
  [first, .., last] = tally.zeros else return ""
  "The zero was read {tally.zeros.size} times, and drifted {pascals(last.level - first.level)} Pa.\n"
}

pub fn slips(tally: Tally) -> Text {
  if tally.misplaced_marks == 0 { return "" }
  times = tally.misplaced_marks.with_noun("time", "times")
  readings = tally.discarded_visits.with_noun("reading", "readings")
  "The index mark was misplaced {times}, which threw away {readings}.\n"
}

pub fn blockages(tubes: [Tube], outcomes: [Outcome]) -> Text {
  require outcomes.size == tubes.size

  // The all-clear has to be earned by every hole.
  claim (result == "No blockages are suspected.\n") == every outcome in outcomes {
    outcome.finding is :measured(_) and not outcome.suspects_blockage
  }

  warnings = suspects(tubes, outcomes) + not_checked(tubes, outcomes)
  if warnings.is_empty() { "No blockages are suspected.\n" } else { warnings }
}

fn suspects(tubes: [Tube], outcomes: [Outcome]) -> Text {
  claim result.is_empty() == every outcome in outcomes { not outcome.suspects_blockage }

  var lines = ""
  for hole, outcome in outcomes {
    if not outcome.suspects_blockage { continue }
    expected = tubes[hole].time_constant
    evidence: Text = match outcome.finding {
      :measured(found) =>
        "{(found.time_constant / expected).to_fixed(1)} times as slow as it should be"
      :missed(:no_response) => "no response, so it may be sealed"
      :missed(:too_slow) => "over {settling.hopeless_slowness} times as slow as it should be"
      :missed(_) => "over {settling.suspect_slowness} times as slow as it should be"
    }

    lines.add("  {tubes[hole].hole}: {evidence}\n")
  }

  if lines.is_empty() { "" } else { "Suspected blockages:\n{lines}" }
}

fn not_checked(tubes: [Tube], outcomes: [Outcome]) -> Text {
  claim result.is_empty()
    == every outcome in outcomes { outcome.finding is :measured(_) or outcome.suspects_blockage }

  var names = List<Str>()
  for hole, outcome in outcomes {
    if outcome.finding is :missed(_) and not outcome.suspects_blockage {
      names.push(tubes[hole].hole)
    }
  }

  if names.is_empty() { "" } else { "Not checked for blockages: {names.join(", ")}\n" }
}
