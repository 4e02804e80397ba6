// The numbers and lines that the two reports and the CSV file share, so that they agree.
import ./diagnosis { diagnose }
import ./ledger { Measurement, Outcome }
import ./results { Tally }
import ./settling
import ./tubes { Tube }

pub fn pascals(pressure: F64) -> Text {
  digits = pressure.to_fixed(1)
  if digits == "-0.0" { "0.0" } else { digits }
}

pub fn lag(found: Measurement) -> Text { found.time_constant.to_fixed(3) }

pub fn dwell(found: Measurement) -> Text { found.dwell.float_seconds().to_fixed(2) }

pub fn slips(tally: Tally) -> Text {
  if tally.misplaced_marks == 0 { return "" }
  times = tally.misplaced_marks.with_noun("time", "times")
  readings = tally.discarded_visits.with_noun("reading", "readings")
  "The index mark was misplaced {times}, which threw away {readings}.\n"
}

pub fn blockages(tubes: [Tube], outcomes: [Outcome]) -> Text {
  require outcomes.size == tubes.size

  // The all-clear has to be earned by every hole.
  claim (result == "No blockages are suspected.\n") == every outcome in outcomes {
    outcome.finding is :measured(_) and not outcome.suspects_blockage
  }

  warnings = suspects(tubes, outcomes) + not_checked(tubes, outcomes)
  if warnings.is_empty() { "No blockages are suspected.\n" } else { warnings }
}

fn suspects(tubes: [Tube], outcomes: [Outcome]) -> Text {
  claim result.is_empty() == every outcome in outcomes { not outcome.suspects_blockage }

  var lines = ""
  for hole, outcome in outcomes {
    if diagnose(outcome) is not :suspected { continue }
    expected = tubes[hole].time_constant
    evidence: Text = match outcome.finding {
      :measured(found) =>
        "{(found.time_constant / expected).to_fixed(1)} times as slow as it should be"
      :missed(:no_response) => "no response, so it may be sealed"
      :missed(:too_slow) => "over {settling.hopeless_slowness} times as slow as it should be"
      :missed(_) => "over {settling.suspect_slowness} times as slow as it should be"
    }

    lines.add("  {tubes[hole].hole}: {evidence}\n")
  }

  if lines.is_empty() { "" } else { "Suspected blockages:\n{lines}" }
}

fn not_checked(tubes: [Tube], outcomes: [Outcome]) -> Text {
  claim result.is_empty()
    == every outcome in outcomes { outcome.finding is :measured(_) or outcome.suspects_blockage }

  var names = List<Str>()
  for hole, outcome in outcomes {
    if diagnose(outcome) is :not_checked { names.push(tubes[hole].hole) }
  }

  if names.is_empty() { "" } else { "Not checked for blockages: {names.join(", ")}\n" }
}
