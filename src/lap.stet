// A lap is one turn of the valve: it leaves the zero port, stops at some holes, and comes round to
// the mark and the zero port again. What it saw goes in the ledger only then, so a misplaced mark
// leaves those holes waiting for another lap.
part of scan

// A lap heads back to the zero port once its zero is this old.
const zero_interval = 15s

fn Scanner.take_lap(edit self) {
  // Nothing is kept unless the mark showed after exactly one turn's steps, and not before.
  claim before Ledger.record(_, _, _) {
    Rig.step.calls.size == rig.first_hole_port + (old @tubes).size
      and valve.marks_seen() == 1
      and last Rig.step returned true
  }

  // A misplaced mark leaves every hole as it was at the last good one.
  claim if fails { identical(@ledger, old @ledger) }
  claim @ledger.keeps_all_of(old @ledger)

  // Each hole is read after the number of steps that leads to its port.
  claim before Scanner.stop_at(_, hole) { Rig.step.calls.size == rig.first_hole_port + hole }

  // What's kept for a hole was made from a stop at that hole, in this lap.
  claim before Ledger.record(_, hole, entry) {
    last Stop.entry(stop) returned made
      and stop.hole == hole
      and made is some(kept)
      and identical(kept, entry)
  }

  claim before Stop.entry(stop, _, _, _, _) { was_made_here(stop) }

  // A lap starts a run only if none is under way. If it does, and its mark is good, it gets
  // somewhere.
  claim @has_counted_launches(old self)
  claim @ledger.work_left() <= (old @ledger).work_left()
  claim if succeeds and not old @is_launched { @ledger.work_left() < (old @ledger).work_left() }
  claim if succeeds { @is_launched }
  claim @wasted_runs
    == if @ledger.work_left() < (old @ledger).work_left() {
      0
    } else {
      old @wasted_runs + Rig.launch.calls.size
    }

  @unconfirmed_visits = 0
  opening = @fresh_zero.take() else @read_zero()
  var turn = Turn.new(@ports())
  stops = @visit_holes(edit turn, opening)
  turn.finish()

  closing = @read_zero()
  @fresh_zero = closing
  spec wasted_runs = @wasted_runs
  for index, stop in stops {
    invariant @ledger.entries.size == @tubes.size
    invariant @ledger.keeps_all_of(old @ledger)
    invariant every entry in @ledger.entries { is_from_a_visit(entry) }
    invariant every later in index..stops.size { suits(stops[later], @ledger) }
    invariant @ledger.work_left() <= (old @ledger).work_left()
    invariant if index > 0 and stops[0].had_whole_run {
      @ledger.work_left() < (old @ledger).work_left()
    }

    invariant @wasted_runs
      == if @ledger.work_left() < (old @ledger).work_left() { 0 } else { wasted_runs }

    entry = stop.entry(opening, closing, @tally.runs, @settings.tolerance) else {
      if index == 0 { @first_to_try = stop.hole + 1 }
      continue
    }

    @ledger.record(stop.hole, entry)
    @wasted_runs = 0
  }
}

fn Scanner.read_zero(edit self) -> Zero {
  zero = sensor.read_zero(@settings.tolerance)
  @tally.zeros.push(zero)
  zero
}

fn Scanner.visit_holes(edit self, edit turn: Turn, opening: Zero) -> List<Stop> {
  claim turn.ports == old turn.ports
  claim if succeeds { Rig.step.calls.size == turn.steps - old turn.steps }
  claim if succeeds and turn.steps < turn.ports { valve.marks_seen() == 0 }
  claim @has_counted_launches(old self) and @wasted_runs == old @wasted_runs + Rig.launch.calls.size
  claim if succeeds {
    @is_launched and result.size > 0 and result[0].had_whole_run == not old @is_launched
  }

  // It stops only at holes that aren't done, and at none of them twice.
  claim if succeeds {
    every stop in result { was_made_here(stop) and suits(stop, @ledger) }
  }

  claim if succeeds {
    every later in 0..result.size {
      every earlier in 0..later { result[earlier].hole < result[later].hole }
    }
  }

  var hole = plan.first_hole(@ledger.entries, @tubes, @first_to_try, Rig.time_left())
    else panic("a lap has a hole to visit")

  // The sensor was last filled from the zero port, which may be too near for a second look.
  if not plan.can_learn(@ledger.entries[hole], rig.zero_pressure) {
    turn.advance_to(rig.reference_port)
    sensor.vent()
  }

  var stops = List<Stop>()
  loop {
    invariant Rig.step.calls.size == turn.steps - old turn.steps
    invariant turn.steps == turn.ports or valve.marks_seen() == 0
    invariant @has_counted_launches(old self)
      and @wasted_runs == old @wasted_runs + Rig.launch.calls.size
    invariant hole < @ledger.entries.size and @ledger.entries[hole] is not :done(_)
    invariant every stop in stops { was_made_here(stop) }
    invariant every stop in stops { stop.hole < hole and suits(stop, @ledger) }
    invariant every later in 0..stops.size {
      every earlier in 0..later { stops[earlier].hole < stops[later].hole }
    }

    invariant if stops.is_empty() {
      @is_launched == old @is_launched
    } else {
      @is_launched and stops[0].had_whole_run == not old @is_launched
    }

    turn.advance_to(rig.first_hole_port + hole)
    stop = @stop_at(hole)
    stops.push(stop)

    // A sensor that's over its range has to be vented, or it would clip at the next hole too.
    if stop.visit.ending is :interrupted | :decided(:over_range | :began_at_limit) { break }
    if Rig.now() - opening.time >= zero_interval { break }
    if not @can_keep_waiting(stops[0], turn, opening) { break }
    pressure = stop.visit.last_level - opening.level
    hole = plan.next_hole(@ledger.entries, @tubes, hole, pressure, Rig.time_left()) else break
    if @should_go_round(stops, stop.hole, hole) { break }
  }

  stops
}

// The hole that a run was launched for isn't tried again, so its lap goes on only if the longest of
// visits would still leave the closing zero near enough to its reading.
fn Scanner.can_keep_waiting(self, first: Stop, turn: Turn, opening: Zero) -> Bool {
  if not first.had_whole_run { return true }
  :decided(:settled(curve)) = first.visit.ending else return true

  // The drift's rate isn't known until the closing zero, so this estimate leaves it out.
  time = first.visit.start + curve.reading(drift_rate: 0.0).drift_delay

  // Braking takes as long as speeding up did.
  braking = first.visit.start - opening.time
  turning = rig.step_time * (turn.ports - turn.steps)
  dwell = min(Rig.time_left(), sensor.max_dwell)
  latest_zero = Rig.now() + turning + dwell + braking + sensor.max_zero_time
  sensor.is_drift_known(time - opening.time, latest_zero - time, @settings.tolerance)
}

// Whether a second look, in the next lap, should settle in time although the `next` hole shouldn't.
fn Scanner.should_go_round(self, stops: [Stop], current: Size, next: Size) -> Bool {
  time_left = Rig.time_left()
  if plan.should_settle(@tubes[next], next - current, time_left) { return false }
  for hole, entry in @ledger.entries {
    if not plan.should_settle(@tubes[hole], @ports() + hole - current, time_left) { continue }
    needs_second_look = match stops.first_where(stop => stop.hole == hole) {
      some(stop) => stop.visit.ending is :decided(:still(_)) and not stop.is_second_look
      none => entry is :still_at(_)
    }

    if needs_second_look { return true }
  }

  false
}

fn Scanner.stop_at(edit self, hole: Size) -> Stop {
  claim Rig.step never called

  // A visit counts as having had a whole run only if the run began with it.
  claim result.had_whole_run == Rig.launch called

  // The valve is in place before a run starts, so that its first hole has all the time there is.
  had_whole_run = not @is_launched
  if had_whole_run { @launch() }
  @unconfirmed_visits += 1
  visit = sensor.watch(@tubes[hole].time_constant, @settings.tolerance)
  Stop { hole, visit, had_whole_run, is_second_look: @ledger.entries[hole] is :still_at(_) }
}

fn Scanner.launch(edit self) {
  proved require not @is_launched

  Rig.launch(@speed)
  @is_launched = true
  @tally.runs += 1
  @wasted_runs += 1
  sensor.wait_while_accelerating()
}

// The rest are terms for the claims above.

// The carriage was launched once if it's newly under way, and otherwise not at all.
spec fn Scanner.has_counted_launches(self, earlier: Scanner) -> Bool {
  launches = if @is_launched and not earlier.is_launched { 1 } else { 0 }
  Rig.launch.calls.size == launches
    and @tally.runs == earlier.tally.runs + launches
    and (@is_launched or not earlier.is_launched)
}

// The call that's being described made this stop, at the hole that it names.
spec fn was_made_here(stop: Stop) -> Bool {
  any Scanner.stop_at(_, hole) returned made { hole == stop.hole and identical(made, stop) }
}

// The stop's hole isn't done, and it knows whether the hole has had a first look.
spec fn suits(stop: Stop, ledger: Ledger) -> Bool {
  stop.hole < ledger.entries.size
    and looks_left(ledger.entries[stop.hole]) == if stop.is_second_look { 1 } else { 2 }
}
