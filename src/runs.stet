// Makes the runs for one speed, a lap at a time, and decides when the survey has to halt.
part of scan

// After this many misplaced marks in a row, the valve isn't worth any more tank time.
const max_bad_laps = 5

// Nor is it after this many runs in a row that kept nothing. A valve that slips only under way can
// spoil every run, with a good but empty lap after each.
const max_wasted_runs = 10

// A lap takes at least one step.
const max_laps_in_run = rig.max_run_time / rig.step_time

// Visits the holes that are waiting, in runs of their own. Returns why it stopped with some still
// waiting, if it did. The valve has to be at the mark.
fn Scanner.make_runs(edit self, speed: Speed) -> Halt? {
  proved require @wasted_runs == 0
  claim terminates
  claim @has_counted_runs(old self)
  claim @may_stop(result)
  claim @ledger.keeps_all_of(old @ledger)
  claim identical(@settings, old @settings)
  claim if result is none {
    @ledger.entries.all(entry => entry is :done(_)) and @wasted_runs == 0
  }

  claim if result is none { valve.is_at_mark_if_it_moved() }

  if @ledger.is_complete() { return none }
  if @is_launched {
    sensor.wait_until_at_rest()
    if @prepare_next_run() is some(halt) { return halt }
  }

  @speed = speed
  var bad_laps = 0, laps_in_run = 0
  while not @ledger.is_complete() {
    // Each lap keeps something, or starts a run, or follows the end of one, or uses up some of one.
    decreases (
      @ledger.work_left(),
      max_wasted_runs - @wasted_runs,
      if @is_launched { 1 } else { 0 },
      max_laps_in_run - laps_in_run,
    )

    spec work_done = (old @ledger).work_left() - @ledger.work_left()

    invariant identical(@settings, old @settings)
    invariant @tally.runs == old @tally.runs + Rig.launch.calls.size
    invariant valve.is_at_mark_if_it_moved()
    invariant @ledger.keeps_all_of(old @ledger)
    invariant @tally.misplaced_marks == old @tally.misplaced_marks + failed_laps()
    invariant 0 <= bad_laps < max_bad_laps and bad_laps <= @tally.misplaced_marks
    invariant @wasted_runs <= @tally.misplaced_marks
    invariant @wasted_runs + (if @is_launched { 0 } else { 1 }) <= max_wasted_runs
    invariant Rig.launch.calls.size <= work_done + failed_laps()
    invariant Rig.launch.calls.size <= max_wasted_runs * work_done + @wasted_runs
    invariant @wasted_runs == 0 or @ledger.work_left() > 0

    // The prover needs to be shown, at both ends of the body, that the `decreases` has gone down.
    spec before = self
    spec laps_before = laps_in_run
    if @is_launched and Rig.motion() is :at_rest {
      if @prepare_next_run() is some(halt) { return halt }
      laps_in_run = 0
    }

    if laps_in_run >= max_laps_in_run { rig.run_never_ended() }
    laps_in_run += 1
    @take_lap() catch MisplacedMark(_) {
      @tally.misplaced_marks += 1
      @tally.discarded_visits += @unconfirmed_visits
      bad_laps += 1
      if bad_laps == max_bad_laps or not valve.find_mark(@ports()) { return :valve_fault }
      prove @is_nearer_the_end(before, laps_in_run > laps_before)
      continue
    }

    prove @is_nearer_the_end(before, laps_in_run > laps_before)
    bad_laps = 0
  }

  none
}

// Brings the carriage back from the end of a run, or returns why there won't be another.
fn Scanner.prepare_next_run(edit self) -> Halt? {
  claim identical(@ledger, old @ledger) and @wasted_runs == old @wasted_runs
  claim match result {
    none => not @is_launched and @wasted_runs < max_wasted_runs
    some(:out_of_runs) => @settings.max_runs is some(limit) and @tally.runs >= limit
    some(:valve_fault) => @wasted_runs >= max_wasted_runs
  }

  if @settings.max_runs is some(limit) and @tally.runs >= limit { return :out_of_runs }
  if @wasted_runs >= max_wasted_runs { return :valve_fault }
  Rig.return_carriage()
  @is_launched = false
  @fresh_zero = none
  @first_to_try = 0
  none
}

// The rest are terms for the claims about runs.

spec fn failed_laps() -> Int { Scanner.take_lap.calls.count(call => call.result is none) }

// The run that's under way, or else the next, is within the limit.
spec fn Scanner.is_within_max_runs(self) -> Bool {
  if @settings.max_runs is some(limit) {
    @tally.runs + (if @is_launched { 0 } else { 1 }) <= max(limit, 1)
  } else {
    true
  }
}

// The tally has the runs and the misplaced marks since `earlier`, and the work called for those
// runs.
spec fn Scanner.has_counted_runs(self, earlier: Scanner) -> Bool {
  @tally.runs == earlier.tally.runs + Rig.launch.calls.size
    and @tally.misplaced_marks == earlier.tally.misplaced_marks + failed_laps()
    and Rig.launch.calls.size <= earlier.ledger.work_left() + failed_laps()
    and Rig.launch.calls.size <= max_wasted_runs * earlier.ledger.work_left()
}

spec fn Scanner.may_stop(self, halt: Halt?) -> Bool {
  match halt {
    none => true
    some(:out_of_runs) => @settings.max_runs is some(limit) and @tally.runs >= limit
    some(:valve_fault) => @tally.misplaced_marks >= 5 or valve.find_mark returned false
  }
}

// The first part of `make_runs`'s `decreases` that has changed since `earlier` is now smaller.
spec fn Scanner.is_nearer_the_end(self, earlier: Scanner, has_lapped: Bool) -> Bool {
  if @ledger.work_left() != earlier.ledger.work_left() {
    return @ledger.work_left() < earlier.ledger.work_left()
  }

  if @wasted_runs != earlier.wasted_runs { return @wasted_runs > earlier.wasted_runs }
  if @is_launched != earlier.is_launched { return earlier.is_launched }
  has_lapped
}
