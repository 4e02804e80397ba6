// The towscan command: reads the tubes, surveys them on the simulated rig, and prints the report.
import cli
import io
import system
import ./report
import ./rig { Rig }
import ./scan
import ./settling { Tolerance }
import ./simulator { Faults, Tank }
import ./tow { Acceleration, Meters, Speed, Tow }
import ./tubes

type Count = Int where it >= 1, "must be at least 1"
type Drift = F64 where -500.0 <= it <= 500.0, "must be from -500 to 500"

// Measures a towed hull's pressures through a simulated scanning valve. TUBES is a CSV file, or -
// for standard input, with the columns hole, length_m and bore_mm, and optionally sim_pressure_pa
// and sim_blocked_percent.
data Options {
  file: cli.FileOrDash,
  run_length: Meters,  // how far the carriage travels in a run, in meters
  speed: Speed = 2.0,  // the towing speed, in m/s
  acceleration: Acceleration = 0.5,  // how hard it speeds up and brakes, in m/s^2
  tolerance: Tolerance = 2.0,  // how far off a pressure may be, in Pa
  max_runs: Count?,  // stop after this many runs
  sim_seed: Int = 1,  // chooses the noise, and how each tube differs from its nominal size
  sim_drift: Drift = 60.0,  // how far the sensor's zero moves as it warms up, in Pa
  sim_miss_step: List<Count>,  // the valve doesn't move on its Nth step
  sim_double_step: List<Count>,  // the valve moves two ports on its Nth step
  sim_jam_step: Count?,  // the valve never moves from its Nth step on
}

Options is cli.Cli { file as "TUBES" }

fn read_tubes(file: cli.FileOrDash) -> tubes.TubeList {
  var reader = io.reader_or_stdin(file.path())
  bytes = reader.read_all()
  tubes.parse(bytes.utf8() else fail tubes.BadFile { message: "the file isn't UTF-8" })
}

fn Options.faults(self) -> Faults {
  Faults {
    drift: @sim_drift,
    missed_steps: @sim_miss_step.map(step => Int(step)),
    doubled_steps: @sim_double_step.map(step => Int(step)),
    jam_step: @sim_jam_step,
  }
}

fn refuse(message: Str) -> u8 { io.report(2, "towscan: {system.unquoted_line(message)}") }

fn main() -> u8 {
  options = cli.read<Options>("towscan") catch e { return cli.report(e) }
  tow = Tow { length: options.run_length, speed: options.speed, acceleration: options.acceleration }
  if not tow.reaches_speed() {
    ramps = tow.ramp_length().to_fixed(1)
    return refuse("the run is too short, since speeding up and braking alone take {ramps} m")
  }

  list = read_tubes(options.file) catch e {
    return match e {
      tubes.BadFile(problem) => refuse(problem.message)
      io.Error(problem) => io.report(2, "towscan: {problem}")
    }
  }

  settings = scan.Settings { tolerance: options.tolerance, max_runs: options.max_runs }
  survey = with Rig = Tank.new(list, tow, options.faults(), options.sim_seed) {
    scan.survey(list.tubes, [tow.speed], settings)
  }

  io.write_stdout(report.text(list.tubes, survey.sweeps[0], survey.tally)) catch e {
    return io.report(3, "towscan: the report was lost: {e}")
  }

  if survey.measured_count() == list.tubes.size { 0 } else { 1 }
}
