// Runs the survey, a speed at a time. Its part runs.stet makes the runs for a speed, and its part
// lap.stet makes each turn of the valve.
part runs, lap

import ./judgment { Stop }
import ./ledger { Halt, Ledger, Outcome, is_from_a_visit, looks_left }
import ./plan
import ./results { Survey, Sweep, Tally }
import ./rig { Rig }
import ./sensor { Zero }
import ./settling { Curve, Tolerance }
import ./tow { Speed }
import ./tubes { Tube }
import ./valve { MisplacedMark, Turn }

pub data Settings { tolerance: Tolerance, max_runs: Int? = none }

type Scanner {
  tubes: List<Tube>,
  settings: Settings,
  speed: Speed,
  ledger: Ledger,  // for that speed
  tally: Tally = Tally {},
  is_launched: Bool = false,
  fresh_zero: Zero? = none,  // one that has just closed a lap, and can open the next
  first_to_try: Size = 0,    // just past the last hole that began a lap of this run in vain
  unconfirmed_visits: Size = 0,
  wasted_runs: Size = 0,     // how many have begun since an entry was last recorded
  stopped_by: Halt? = none,  // why there will be no more runs, at any speed
}
  claim @is_within_max_runs()
  claim @ledger.entries.size == @tubes.size
  claim every entry in @ledger.entries { is_from_a_visit(entry) }

pub fn survey(tubes: [Tube], speeds: [Speed], settings: Settings) -> Survey {
  require speeds.size > 0
  claim terminates
  claim result.sweeps.size == speeds.size
  claim every index in 0..speeds.size { identical(result.sweeps[index].speed, speeds[index]) }
  claim every sweep in result.sweeps { sweep.outcomes.size == tubes.size }
  claim were_swept_here(result.sweeps)
  claim never uses sensor.watch except [Scanner.sweep]
  claim never uses Ledger.record except [Scanner.take_lap]

  // A tube that didn't respond or was far too slow keeps that outcome from each speed to the next.
  claim every index in 1..result.sweeps.size {
    follows(result.sweeps[index], result.sweeps[index - 1])
  }

  // A hole is skipped above its top speed, whatever has stopped the survey, and at no other speed.
  claim every sweep in result.sweeps { heeds_top_speeds(sweep, tubes) }
  claim before Scanner.sweep(sweeper, _) { identical(sweeper.tubes[..], tubes) }

  // A hole costs two runs at most at each speed, and a misplaced mark one. However the valve
  // behaves, the runs have a limit.
  claim result.tally.runs == Rig.launch.calls.size
  claim result.tally.misplaced_marks == failed_laps()
  claim result.tally.runs <= 2 * tubes.size * speeds.size + result.tally.misplaced_marks
  claim result.tally.runs <= 20 * tubes.size * speeds.size
  claim if settings.max_runs is some(limit) { result.tally.runs <= max(limit, 1) }

  // It comes back to every hole, unless the runs are used up or the valve really has failed.
  claim every sweep in result.sweeps {
    every outcome in sweep.outcomes {
      match outcome.finding {
        :missed(:out_of_runs) => settings.max_runs is some(limit) and result.tally.runs >= limit
        :missed(:valve_fault) => result.tally.misplaced_marks >= 5 or valve.find_mark returned false
        else => true
      }
    }
  }

  // A lap counts its steps from the mark, and the zero is read only there.
  claim before Scanner.take_lap(_) { last Rig.step returned true }
  claim before sensor.read_zero(_) { last Rig.step returned true }

  // A curve is given only what the sensor has just shown at speed. The only other reader is the
  // zero's average, which has a claim of its own.
  claim never uses Rig.sample except [sensor.follow, sensor.average]
  claim before Curve.add(_, counts) {
    last Rig.sample returned sample and sample.motion is :steady and sample.counts == counts
  }

  // Every curve, zero and drift correction works to the tolerance that was asked for.
  claim before Curve.new(_, tolerance) { identical(tolerance, settings.tolerance) }
  claim before sensor.read_zero(tolerance) { identical(tolerance, settings.tolerance) }
  claim before sensor.drift_at(_, _, _, tolerance) { identical(tolerance, settings.tolerance) }

  var scanner = Scanner { tubes, settings, speed: speeds[0], ledger: Ledger.new(tubes.size) }
  if not valve.find_mark(scanner.ports()) { scanner.stopped_by = :valve_fault }
  var sweeps = List<Sweep>()
  for index, speed in speeds {
    invariant identical(scanner.settings, settings) and scanner.tubes.size == tubes.size
    invariant identical(scanner.tubes[..], tubes)
    invariant sweeps.size == index and were_swept_here(sweeps)
    invariant every done in 0..index { identical(sweeps[done].speed, speeds[done]) }
    invariant every sweep in sweeps { sweep.outcomes.size == tubes.size }
    invariant every sweep in sweeps { heeds_top_speeds(sweep, tubes) }
    invariant scanner.tally.runs == Rig.launch.calls.size
    invariant scanner.tally.misplaced_marks == failed_laps()
    invariant scanner.tally.runs <= 2 * tubes.size * index + scanner.tally.misplaced_marks
    invariant scanner.tally.runs <= 20 * tubes.size * index
    invariant scanner.ledger.has_no_measurement() and carries_only_hopeless(scanner.ledger)
    invariant index == 0 or leaves(sweeps[index - 1], scanner.ledger)
    invariant every later in 1..index { follows(sweeps[later], sweeps[later - 1]) }
    invariant scanner.stopped_by is not none or scanner.wasted_runs == 0
    invariant if scanner.stopped_by is none {
      last Rig.step returned true
    } else {
      scanner.may_stop(scanner.stopped_by)
    }

    invariant every sweep in sweeps { blames_only(sweep, scanner.stopped_by) }

    sweeps.push(scanner.sweep(speed))
  }

  // The loop limits the runs by a product with the number of sweeps so far. The prover is weak at
  // products, so these steps carry those limits over to the number of speeds, which the claims use.
  prove 2 * tubes.size * sweeps.size == 2 * tubes.size * speeds.size
  prove scanner.tally.runs <= 2 * tubes.size * speeds.size + scanner.tally.misplaced_marks
  prove scanner.tally.runs <= 20 * tubes.size * speeds.size
  Survey { sweeps, tally: scanner.tally }
}

fn Scanner.ports(self) -> Size { rig.first_hole_port + @tubes.size }

// Finds each hole's outcome at this speed, and leaves the ledger ready for the next.
fn Scanner.sweep(edit self, speed: Speed) -> Sweep {
  proved require @stopped_by is not none or @wasted_runs == 0

  // What's measured comes from runs that this call launched, at this speed.
  proved require @ledger.has_no_measurement()
  claim @ledger.has_no_measurement() and identical(result.speed, speed)
  claim last Ledger.outcomes returned outcomes and identical(result.outcomes, outcomes)
  claim before Rig.launch(launched) { identical(launched, speed) }
  claim before sensor.watch(_, _) { Rig.launch called }

  // A hole that's done already isn't visited, and keeps its outcome.
  claim before Scanner.stop_at(_, hole) {
    hole < (old @ledger).entries.size and (old @ledger).entries[hole] is not :done(_)
  }

  claim every hole in 0..(old @ledger).entries.size {
    if (old @ledger).entries[hole] is :done(outcome) { identical(result.outcomes[hole], outcome) }
  }

  claim leaves(result, @ledger)

  // The valve never stops at a hole that these runs are too fast for.
  claim before Scanner.stop_at(_, hole) {
    hole < (old @tubes).size and (old @tubes)[hole].allows(speed)
  }

  // A hole that was skipped at the last speed isn't skipped at this one for that reason.
  proved require carries_only_hopeless(@ledger)
  claim carries_only_hopeless(@ledger)
  claim heeds_top_speeds(result, @tubes) and identical(@tubes, old @tubes)

  claim result.outcomes.size == @tubes.size and blames_only(result, @stopped_by)
  claim @has_counted_runs(old self)
  claim identical(@settings, old @settings)
  claim @stopped_by is not none or @wasted_runs == 0
  claim if @stopped_by is none { valve.is_at_mark_if_it_moved() }
  claim if old @stopped_by is none and @stopped_by is not none { @may_stop(@stopped_by) }
  claim if old @stopped_by is not none {
    @stopped_by == old @stopped_by and Rig.launch.calls.size == 0
  }

  @ledger.skip_holes(@tubes, speed)
  if @stopped_by is none { @stopped_by = @make_runs(speed) }
  outcomes = @ledger.outcomes(@stopped_by)
  @ledger.start_again()
  Sweep { speed, outcomes }
}

// The rest are terms for the claims above.

spec fn were_swept_here(sweeps: [Sweep]) -> Bool {
  every sweep in sweeps {
    any Scanner.sweep returned made { identical(made, sweep) }
  }
}

// This states the rule apart from `Outcome.is_hopeless`, so that the claims can check that method.
spec fn is_hopeless(outcome: Outcome) -> Bool {
  outcome.finding is :missed(:no_response | :too_slow)
}

spec fn carries_only_hopeless(ledger: Ledger) -> Bool {
  every entry in ledger.entries {
    if entry is :done(outcome) { is_hopeless(outcome) }
  }
}

spec fn follows(sweep: Sweep, earlier: Sweep) -> Bool {
  sweep.outcomes.size == earlier.outcomes.size and every hole in 0..sweep.outcomes.size {
    not is_hopeless(earlier.outcomes[hole])
      or identical(sweep.outcomes[hole], earlier.outcomes[hole])
  }
}

// The holes whose tubes the sweep found hopeless are done, and all the others are waiting.
spec fn leaves(sweep: Sweep, ledger: Ledger) -> Bool {
  sweep.outcomes.size == ledger.entries.size and every hole in 0..sweep.outcomes.size {
    if is_hopeless(sweep.outcomes[hole]) {
      ledger.entries[hole] is :done(outcome) and identical(outcome, sweep.outcomes[hole])
    } else {
      ledger.entries[hole] is :waiting
    }
  }
}

// A hole that the survey never got to has the reason that it stopped.
spec fn blames_only(sweep: Sweep, stopped_by: Halt?) -> Bool {
  every outcome in sweep.outcomes {
    if outcome.finding is :missed(reason) and reason is :out_of_runs | :valve_fault {
      stopped_by?.reason == reason
    }
  }
}

// Apart from the hopeless tubes, the sweep skipped just the holes that it was too fast for.
spec fn heeds_top_speeds(sweep: Sweep, tubes: [Tube]) -> Bool {
  sweep.outcomes.size == tubes.size and every hole in 0..tubes.size {
    is_hopeless(sweep.outcomes[hole])
      or (sweep.outcomes[hole].finding is :missed(:skipped)) != tubes[hole].allows(sweep.speed)
  }
}
