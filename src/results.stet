// What a finished survey found.
import ./ledger { Outcome }
import ./sensor { Zero }
import ./tow { Speed }

pub data Tally {
  runs: Size = 0,
  zeros: List<Zero> = [],
  misplaced_marks: Size = 0,
  discarded_visits: Size = 0,
}

// What was found at one speed. The outcomes are in the order of the tubes.
pub data Sweep { speed: Speed, outcomes: List<Outcome> }

// The sweeps are in the order that they were towed.
pub data Survey { sweeps: List<Sweep>, tally: Tally }

pub fn Sweep.measured_count(self) -> Size {
  @outcomes.count(outcome => outcome.finding is :measured(_))
}

pub fn Survey.measured_count(self) -> Int { @sweeps.sum(sweep => sweep.measured_count()) }

pub fn Survey.is_all_measured_or_skipped(self) -> Bool {
  @sweeps.all(sweep => {
    sweep.outcomes.all(outcome => outcome.finding is :measured(_) | :missed(:skipped))
  })
}
