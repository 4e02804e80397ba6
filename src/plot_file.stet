// Lays out a finished survey as CSV, for a plotting program to read.
import csv
import ./coefficient { Density }
import ./diagnosis
import ./ledger { Outcome }
import ./results { Sweep }
import ./tow { Speed }
import ./tubes { Tube }
import ./wording

const header: List<Text> = [
  "hole", "speed_m_s", "pressure_pa", "cp", "lag_s", "dwell_s", "run", "blockage", "reason",
]

pub fn text(tubes: [Tube], sweeps: [Sweep], density: Density) -> Text {
  require sweeps.size > 0 and sweeps.all(sweep => sweep.outcomes.size == tubes.size)

  verdicts = diagnosis.telling_outcomes(sweeps, tubes.size).map(outcome => verdict(outcome))
  var writer = csv.Writer.for_programs(',', line_ending: :lf)
  writer.write_row(header)
  for sweep in sweeps {
    for hole, outcome in sweep.outcomes {
      writer.write_row(row(tubes[hole], sweep.speed, outcome, density, verdicts[hole]))
    }
  }

  writer.take_text()
}

fn verdict(telling: Outcome) -> Text {
  if telling.suspects_blockage { return "suspected" }
  if telling.finding is :measured(_) { "" } else { "not checked" }
}

fn row(tube: Tube, speed: Speed, outcome: Outcome, density: Density, blockage: Str) -> List<Text> {
  match outcome.finding {
    :measured(found) => [
      tube.hole,
      "{speed}",
      wording.pascals(found.pressure),
      coefficient.text(found.pressure, speed, density),
      wording.lag(found),
      wording.dwell(found),
      "{found.run}",
      blockage,
      "",
    ]
    :missed(reason) => [tube.hole, "{speed}", "", "", "", "", "", blockage, reason.explanation]
  }
}
