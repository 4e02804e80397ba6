// Lays out a finished survey as CSV, for a plotting program to read.
import csv
import ./coefficient { Density }
import ./diagnosis { Diagnosis, diagnose }
import ./ledger { Outcome }
import ./results { Sweep }
import ./tow { Speed }
import ./tubes { Tube }
import ./wording

const header: List<Text> = [
  "hole", "speed_m_s", "pressure_pa", "cp", "lag_s", "dwell_s", "run", "blockage", "reason",
]

pub fn text(tubes: [Tube], sweeps: [Sweep], density: Density) -> Text {
  require sweeps.size > 0 and sweeps.all(sweep => sweep.outcomes.size == tubes.size)

  telling = diagnosis.telling_outcomes(sweeps, tubes.size)
  blockages = telling.map(outcome => blockage_cell(diagnose(outcome)))
  var writer = csv.Writer.for_programs(',', line_ending: :lf)
  writer.write_row(header)
  for sweep in sweeps {
    for hole, outcome in sweep.outcomes {
      writer.write_row(row(tubes[hole], sweep.speed, outcome, density, blockages[hole]))
    }
  }

  writer.take_text()
}

table blockage_cell(verdict: Diagnosis) -> Str {
  :suspected   => "suspected"
  :not_checked => "not checked"
  :clear       => ""
}

fn row(tube: Tube, speed: Speed, outcome: Outcome, density: Density, blockage: Str) -> List<Text> {
  match outcome.finding {
    :measured(found) => [
      tube.hole,
      "{speed}",
      wording.pascals(found.pressure),
      coefficient.text(found.pressure, speed, density),
      wording.lag(found),
      wording.dwell(found),
      "{found.run}",
      blockage,
      "",
    ]
    :missed(reason) => [tube.hole, "{speed}", "", "", "", "", "", blockage, reason.explanation]
  }
}
