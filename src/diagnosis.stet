// Decides what a whole series says about each tube.
import ./ledger { Outcome }
import ./results { Sweep }

// Returns the outcome that speaks for each tube: the first that suspects it, or else the first
// that measured its hole, or else the first of all.
pub fn telling_outcomes(sweeps: [Sweep], holes: Size) -> List<Outcome> {
  require sweeps.size > 0 and sweeps.all(sweep => sweep.outcomes.size == holes)
  claim result.size == holes

  // No later speed can clear a suspect.
  claim every hole in 0..holes {
    result[hole].suspects_blockage == any sweep in sweeps { sweep.outcomes[hole].suspects_blockage }
  }

  claim every hole in 0..holes {
    result[hole].suspects_blockage
      or (result[hole].finding is :measured(_))
        == any sweep in sweeps { sweep.outcomes[hole].finding is :measured(_) }
  }

  List.filled_by(holes, hole => sweeps[telling_sweep(sweeps, hole)].outcomes[hole])
}

fn telling_sweep(sweeps: [Sweep], hole: Size) -> Size {
  sweeps.find_where(sweep => sweep.outcomes[hole].suspects_blockage)
    else sweeps.find_where(sweep => sweep.outcomes[hole].finding is :measured(_))
    else 0
}
