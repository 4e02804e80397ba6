// Decides whether each tube is suspected of a blockage, not checked or clear.
import ./ledger { Outcome }
import ./results { Sweep }

pub type Diagnosis = suspected | not_checked | clear

// What an outcome says of its tube. For a series, pass the tube's telling outcome.
pub fn diagnose(outcome: Outcome) -> Diagnosis {
  if outcome.suspects_blockage { return :suspected }
  if outcome.finding is :measured(_) { :clear } else { :not_checked }
}

// Returns the outcome that speaks for each tube: the first that suspects it, or else the first
// that measured its hole, or else the first of all.
pub fn telling_outcomes(sweeps: [Sweep], holes: Size) -> List<Outcome> {
  require sweeps.size > 0 and sweeps.all(sweep => sweep.outcomes.size == holes)
  claim result.size == holes

  // No later speed can clear a suspect.
  claim every hole in 0..holes {
    result[hole].suspects_blockage == any sweep in sweeps { sweep.outcomes[hole].suspects_blockage }
  }

  claim every hole in 0..holes {
    result[hole].suspects_blockage
      or (result[hole].finding is :measured(_))
        == any sweep in sweeps { sweep.outcomes[hole].finding is :measured(_) }
  }

  List.filled_by(holes, hole => sweeps[telling_sweep(sweeps, hole)].outcomes[hole])
}

fn telling_sweep(sweeps: [Sweep], hole: Size) -> Size {
  sweeps.find_where(sweep => diagnose(sweep.outcomes[hole]) is :suspected)
    else sweeps.find_where(sweep => diagnose(sweep.outcomes[hole]) is :clear)
    else 0
}
