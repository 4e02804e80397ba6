// Keeps one entry for each hole, so that none can be lost or reported twice.
import ./tow { Speed }
import ./tubes { Tube }

// Why a hole wasn't measured.
pub table Reason | explanation: Str {
  no_response    | "the tube didn't respond"
  too_slow       | "the tube is far too slow"
  over_range     | "beyond the sensor's range"
  run_too_short  | "didn't settle in a whole run"
  dwell_too_long | "didn't settle in a minute"
  drift_unknown  | "the zero couldn't be read near enough in time"
  out_of_runs    | "no runs were left"
  valve_fault    | "the valve failed"
  skipped        | "above its top speed"
}

// Why a survey stopped early, and the reason that this gives each hole that was still waiting.
pub table Halt | reason: Reason {
  out_of_runs  | :out_of_runs
  valve_fault  | :valve_fault
}

pub data Measurement { pressure: F64, time_constant: F64, dwell: Duration, run: Size }

pub type Finding = measured(Measurement) | missed(Reason)

pub data Outcome { finding: Finding, suspects_blockage: Bool = false }

// Whether no other speed could go better, so that the tube isn't worth another visit.
pub fn Outcome.is_hopeless(self) -> Bool { @finding is :missed(:no_response | :too_slow) }

pub type Entry =
  | waiting
  | still_at(F64)  // One visit found no change from this pressure, so it needs a second.
  | done(Outcome)

// The most times that a hole's entry can still change.
pub spec fn looks_left(entry: Entry) -> Int {
  match entry {
    :waiting => 2
    :still_at(_) => 1
    :done(_) => 0
  }
}

pub spec fn is_skipped(entry: Entry) -> Bool {
  entry is :done(outcome) and outcome.finding is :missed(:skipped)
}

// These two reasons are only for holes that the survey never got to.
pub spec fn is_from_a_visit(entry: Entry) -> Bool {
  not (entry is :done(outcome) and outcome.finding is :missed(:out_of_runs | :valve_fault))
}

pub type Ledger { pub readonly entries: List<Entry> }

pub spec fn Ledger.work_left(self) -> Int {
  claim 0 <= result <= 2 * @entries.size

  @entries.sum(entry => looks_left(entry))
}

pub spec fn Ledger.has_no_measurement(self) -> Bool {
  every entry in @entries {
    not (entry is :done(outcome) and outcome.finding is :measured(_))
  }
}

// Each hole that was done in the `earlier` ledger has the same outcome in this one, and no other
// has been skipped since.
pub spec fn Ledger.keeps_all_of(self, earlier: Ledger) -> Bool {
  @entries.size == earlier.entries.size and every hole in 0..@entries.size {
    if earlier.entries[hole] is :done(_) {
      identical(@entries[hole], earlier.entries[hole])
    } else {
      not is_skipped(@entries[hole])
    }
  }
}

pub fn Ledger.new(holes: Size) -> Ledger {
  claim result.entries.size == holes and result.entries.all(entry => entry is :waiting)
  claim result.work_left() == 2 * holes

  Ledger { entries: List.filled(holes, Entry.waiting) }
}

pub fn Ledger.is_complete(self) -> Bool { @entries.all(entry => entry is :done(_)) }

// Each record takes a hole nearer to being done, so one that's done can't be recorded again.
pub fn Ledger.record(edit self, hole: Size, entry: Entry) {
  require hole < @entries.size and @entries[hole] is not :done(_)
  proved require hole < @entries.size and looks_left(entry) < looks_left(@entries[hole])
  claim @work_left() < (old self).work_left()
  claim @entries.size == (old @entries).size and identical(@entries[hole], entry)
  claim every other in 0..@entries.size {
    other == hole or identical(@entries[other], (old @entries)[other])
  }

  @entries[hole] = entry
}

// Marks the holes that this speed is too fast for as done, so that no lap stops at them. A hopeless
// tube is done already, and keeps its own reason.
pub fn Ledger.skip_holes(edit self, tubes: [Tube], speed: Speed) {
  require tubes.size == @entries.size
  claim @entries.size == (old @entries).size and @work_left() <= (old self).work_left()
  claim every hole in 0..@entries.size {
    if (old @entries)[hole] is :done(_) or tubes[hole].allows(speed) {
      identical(@entries[hole], (old @entries)[hole])
    } else {
      is_skipped(@entries[hole])
    }
  }

  for hole, tube in tubes {
    if tube.top_speed is some(top) and speed > top and @entries[hole] is not :done(_) {
      @entries[hole] = :done(Outcome { finding: :missed(:skipped) })
    }
  }
}

// Makes each hole wait for the next speed, unless its tube is hopeless.
pub fn Ledger.start_again(edit self) {
  claim @entries.size == (old @entries).size
  claim every hole in 0..@entries.size {
    if (old @entries)[hole] is :done(outcome)
        and outcome.finding is :missed(:no_response | :too_slow) {
      identical(@entries[hole], (old @entries)[hole])
    } else {
      @entries[hole] is :waiting
    }
  }

  for edit entry in @entries {
    if not (entry is :done(outcome) and outcome.is_hopeless()) { entry = :waiting }
  }
}

// Returns each hole's outcome. `stopped_by` is why the survey stopped early, if it did.
pub fn Ledger.outcomes(self, stopped_by: Halt?) -> List<Outcome> {
  require stopped_by is not none or @is_complete()
  claim result.size == @entries.size
  claim every hole in 0..@entries.size {
    if @entries[hole] is :done(outcome) {
      identical(result[hole], outcome)
    } else {
      result[hole].finding is :missed(reason) and reason == stopped_by?.reason
    }
  }

  @entries.map(entry => {
    if entry is :done(outcome) { return outcome }
    Outcome { finding: :missed(stopped_by?.reason else panic("the ledger is complete")) }
  })
}

test "holes that aren't done get the reason that the survey stopped" {
  clipped = Outcome { finding: :missed(:over_range) }
  left_over = Outcome { finding: :missed(:out_of_runs) }
  var ledger = Ledger.new(3)
  ledger.record(1, :done(clipped))
  expect not ledger.is_complete()
  expect ledger.outcomes(:out_of_runs) == [left_over, clipped, left_over]
}
