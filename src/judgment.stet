// Judges a stop at a hole: what to record in the ledger, or whether to carry the hole over.
import ./ledger { Entry, Measurement, Outcome, Reason, is_from_a_visit, is_skipped, looks_left }
import ./sensor { Visit, Zero }
import ./settling { Tolerance }

// `had_whole_run` means that the run was launched for this hole.
pub data Stop { hole: Size, visit: Visit, had_whole_run: Bool, is_second_look: Bool }

// Judges the visit, given the zeros that opened and closed its lap. Returns none if the hole has to
// be carried over.
pub fn Stop.entry(self, opening: Zero, closing: Zero, run: Size, tolerance: Tolerance) -> Entry? {
  claim if @visit.ending is :interrupted and not @had_whole_run { result is none }
  claim if @had_whole_run { result is not none }
  claim if result is some(entry) { not is_skipped(entry) }
  claim if result is some(:done(outcome)) and outcome.finding is :missed(reason) {
    @had_whole_run or reason is not :run_too_short | :drift_unknown
  }

  claim if result is some(entry) {
    is_from_a_visit(entry) and looks_left(entry) < if @is_second_look { 1 } else { 2 }
  }

  claim if result is some(:done(outcome)) and outcome.finding is :measured(_) {
    @visit.ending is :decided(:settled(_)) and sensor.drift_at returned some(_)
  }

  // A tube that looked slow is suspected, whether or not its hole was measured. The only other
  // suspects are the hopeless tubes.
  claim if result is some(:done(outcome)) {
    outcome.suspects_blockage
      == (@visit.looks_slow or outcome.finding is :missed(:no_response | :too_slow))
  }

  // An open tube can look still once, so it takes two such visits to call a tube sealed.
  claim if result is some(:still_at(_)) { @visit.ending is :decided(:still(_)) }
  claim if result is some(:done(outcome)) and outcome.finding is :missed(:no_response) {
    @is_second_look and @visit.ending is :decided(:still(_))
  }

  match @visit.ending {
    :decided(:settled(curve)) => {
      found = curve.reading(sensor.drift_rate(opening, closing))
      drift = sensor.drift_at(@visit.start + found.drift_delay, opening, closing, tolerance)
        else return @failed_for(:drift_unknown)
      measurement = Measurement {
        pressure: found.level - drift,
        time_constant: found.time_constant,
        dwell: @visit.dwell,
        run,
      }

      :done(Outcome { finding: :measured(measurement), suspects_blockage: @visit.looks_slow })
    }
    :decided(:still(_)) if @is_second_look => missed(:no_response, true)
    :decided(:still(level)) => :still_at(level - opening.level)
    :decided(:too_slow) => missed(:too_slow, true)
    :decided(:over_range) => missed(:over_range, @visit.looks_slow)
    :decided(:began_at_limit) => @failed_for(:over_range)
    :out_of_time => missed(:dwell_too_long, @visit.looks_slow)
    :interrupted => @failed_for(:run_too_short)
  }
}

// A spoiled visit is its hole's last at this speed only if no other run could go better.
fn Stop.failed_for(self, reason: Reason) -> Entry? {
  if @had_whole_run { missed(reason, @visit.looks_slow) } else { none }
}

fn missed(reason: Reason, suspects_blockage: Bool) -> Entry {
  :done(Outcome { finding: :missed(reason), suspects_blockage })
}
