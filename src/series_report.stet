// Lays out a finished series of speeds for a person to read.
import unicode
import ./coefficient { Density }
import ./diagnosis
import ./ledger { Reason }
import ./results { Survey, Sweep }
import ./settling { Tolerance }
import ./tubes { Tube }
import ./wording

pub fn text(tubes: [Tube], survey: Survey, density: Density, tolerance: Tolerance) -> Text {
  require survey.sweeps.size > 0 and survey.sweeps.all(sweep => sweep.outcomes.size == tubes.size)
  claim result.ends_with(blockages(tubes, survey.sweeps))

  "Pressure coefficients, in water of {density} kg/m^3\n"
    + "{coefficients(tubes, survey.sweeps, density)}\n"
    + summary(tubes, survey)
    + tolerances(survey.sweeps, density, tolerance)
    + wording.slips(survey.tally)
    + not_measured(tubes, survey.sweeps)
    + blockages(tubes, survey.sweeps)
}

fn coefficients(tubes: [Tube], sweeps: [Sweep], density: Density) -> Text {
  header: List<Text> = ["hole"] + sweeps.map(sweep => "{sweep.speed} m/s")
  alignments = [unicode.Align.left] + List.filled(sweeps.size, unicode.Align.right)
  unicode.format_table([header] + rows(tubes, sweeps, density), alignments)
}

fn rows(tubes: [Tube], sweeps: [Sweep], density: Density) -> List<List<Text>> {
  require sweeps.all(sweep => sweep.outcomes.size == tubes.size)
  claim result.size == tubes.size

  // A row has its own hole's coefficient at each speed, or else no number.
  claim every hole in 0..tubes.size {
    result[hole].size == 1 + sweeps.size and result[hole][0] == tubes[hole].hole
  }

  claim every hole in 0..tubes.size {
    every index in 0..sweeps.size {
      match sweeps[index].outcomes[hole].finding {
        :measured(found) =>
          result[hole][1 + index] == coefficient.text(found.pressure, sweeps[index].speed, density)
        :missed(_) => result[hole][1 + index] == "-"
      }
    }
  }

  List.filled_by(
    tubes.size,
    hole => [tubes[hole].hole] + sweeps.map(sweep => cell(sweep, hole, density)),
  )
}

fn cell(sweep: Sweep, hole: Size, density: Density) -> Text {
  match sweep.outcomes[hole].finding {
    :measured(found) => coefficient.text(found.pressure, sweep.speed, density)
    :missed(_) => "-"
  }
}

fn summary(tubes: [Tube], survey: Survey) -> Text {
  pressures = (tubes.size * survey.sweeps.size).with_noun("pressure", "pressures")
  runs = survey.tally.runs.with_noun("run", "runs")
  "Measured {survey.measured_count()} of {pressures} in {runs}.\n"
}

fn tolerances(sweeps: [Sweep], density: Density, tolerance: Tolerance) -> Text {
  parts = sweeps.map(sweep => {
    "{coefficient.tolerance_text(tolerance, sweep.speed, density)} at {sweep.speed} m/s"
  })

  "Tolerance: {parts.join(", ")}\n"
}

fn not_measured(tubes: [Tube], sweeps: [Sweep]) -> Text {
  var lines = ""
  for hole, tube in tubes {
    var speeds_by_reason = Map<Reason, List<Text>>()
    for sweep in sweeps {
      :missed(reason) = sweep.outcomes[hole].finding else continue
      speeds_by_reason.get_or_insert(reason, []).push("{sweep.speed}")
    }

    for reason, speeds in speeds_by_reason {
      lines.add("  {tube.hole} at {speeds.join(", ")} m/s: {reason.explanation}\n")
    }
  }

  if lines.is_empty() { "" } else { "Not measured:\n{lines}" }
}

fn blockages(tubes: [Tube], sweeps: [Sweep]) -> Text {
  require sweeps.size > 0 and sweeps.all(sweep => sweep.outcomes.size == tubes.size)

  // The all-clear has to be earned by every hole at some speed, and lost at none.
  claim (result == "No blockages are suspected.\n") == every hole in 0..tubes.size {
    (any sweep in sweeps { sweep.outcomes[hole].finding is :measured(_) })
      and every sweep in sweeps { not sweep.outcomes[hole].suspects_blockage }
  }

  wording.blockages(tubes, diagnosis.telling_outcomes(sweeps, tubes.size))
}
