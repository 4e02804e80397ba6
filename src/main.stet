// The towscan command: reads the tubes, surveys them on the simulated rig, and prints the report.
import cli
import io
import system
import ./coefficient { Density }
import ./new_file { NewFile }
import ./plot_file
import ./report
import ./results { Survey }
import ./rig { Rig }
import ./scan
import ./series_report
import ./settling { Tolerance }
import ./simulator { Faults, Tank }
import ./speeds
import ./tow { Acceleration, Meters, Speed, Tow, usual_acceleration, usual_speed }
import ./tubes { Tube }

type Count = Int where it >= 1, "must be at least 1"
type Drift = F64 where -500.0 <= it <= 500.0, "must be from -500 to 500"

// Measures a towed hull's pressures through a simulated scanning valve. TUBES is a CSV file, or -
// for standard input, with the columns hole, length_m and bore_mm, and optionally max_speed_m_s,
// sim_pressure_pa and sim_blocked_percent. max_speed_m_s is a hole's top speed, from 0.1 to 25 m/s,
// or empty for no limit. At any speed above that, the hole is skipped.
data Options {
  file: cli.FileOrDash,
  run_length: Meters,  // how far the carriage travels in a run, in meters
  speed: Speed?,  // the towing speed, in m/s (2 by default)
  speeds: Text?,  // tow at each of these speeds, such as 1,1.5,2, and print pressure coefficients
  density: Density = 1000.0,  // the water's density for the coefficients, in kg/m^3
  acceleration: Acceleration = usual_acceleration,  // how hard it speeds up and brakes, in m/s^2
  tolerance: Tolerance = 2.0,  // how far off a pressure may be, in Pa
  max_runs: Count?,  // stop after this many runs
  csv: cli.File?,  // also write the results to this CSV file, which has to be new
  sim_seed: Int = 1,  // chooses the noise, and how each tube differs from its nominal size
  sim_drift: Drift = 60.0,  // how far the sensor's zero moves as it warms up, in Pa
  sim_miss_step: List<Count>,  // the valve doesn't move on its Nth step
  sim_double_step: List<Count>,  // the valve moves two ports on its Nth step
  sim_jam_step: Count?,  // the valve never moves from its Nth step on
} where speed is none or speeds is none, "--speed and --speeds can't be used together"

Options is cli.Cli { file as "TUBES", speeds as "--speeds LIST" }

fn read_tubes(file: cli.FileOrDash) -> tubes.TubeList {
  var reader = io.reader_or_stdin(file.path())
  bytes = reader.read_all()
  tubes.parse(bytes.utf8() else fail tubes.BadFile { message: "the file isn't UTF-8" })
}

fn Options.run_at(self, speed: Speed) -> Tow {
  Tow { length: @run_length, speed, acceleration: @acceleration }
}

// A run that has too little time at speed. In a series, the refusal says which speed that is.
data ShortRun { run: Tow, is_in_series: Bool }

ShortRun is Shown {
  fn text(self) -> LogLine {
    which: Text = if @is_in_series { " for {@run.speed} m/s" } else { "" }
    reason: Text = if @run.steady_time() > 0s {
      "it has under {tow.min_steady_time.ms()} ms at speed"
    } else {
      "speeding up and braking alone take {@run.ramp_length().to_fixed(1)} m"
    }

    system.unquoted_line("the run is too short{which}, since {reason}")
  }
}

// The speeds in the order to tow them, if the run is long enough for each.
fn Options.towing_speeds(self) -> List<Speed> {
  claim if succeeds {
    every speed in result { @run_at(speed).is_long_enough() }
  }

  series: List<Speed> = match @speeds {
    some(text) => speeds.parse(text)
    none => [@speed else usual_speed]
  }

  for speed in series {
    run = @run_at(speed)
    if not run.is_long_enough() { fail ShortRun { run, is_in_series: @speeds is not none } }
  }

  series
}

fn Options.report(self, tubes: [Tube], survey: Survey) -> Text {
  if @speeds is none { return report.text(tubes, survey.sweeps[0], survey.tally) }
  series_report.text(tubes, survey, @density, @tolerance)
}

fn Options.faults(self) -> Faults {
  Faults {
    drift: @sim_drift,
    missed_steps: @sim_miss_step.map(step => Int(step)),
    doubled_steps: @sim_double_step.map(step => Int(step)),
    jam_step: @sim_jam_step,
  }
}

fn refuse(reason: LogLine) -> u8 { io.report(2, "towscan: {reason}") }

// Returns whether all of the text was written.
fn print_report(text: Str) -> Bool {
  io.write_stdout(text) catch e {
    Log.line("towscan: the report was lost: {e}")
    return false
  }

  true
}

spec fn has_a_gap(survey: Survey) -> Bool {
  any sweep in survey.sweeps {
    any outcome in sweep.outcomes { outcome.finding is :missed(reason) and reason != :skipped }
  }
}

fn main() -> u8 {
  // A refusal comes before the survey, and leaves no file. Only NewFile changes files, and its
  // claims say which.
  claim if result == 2 { scan.survey never called and not NewFile.create returned _ }
  claim before NewFile.create(_) { scan.survey never called }
  claim never uses files except [read_tubes, NewFile.create, NewFile.fill]
  claim before NewFile.fill(_, _) { NewFile.create returned _ }

  // No file is created, and nothing is towed, until the run is known to be long enough.
  claim before NewFile.create(_) { Options.towing_speeds returned _ }
  claim before scan.survey(_, speeds, _) {
    last Options.towing_speeds returned checked and identical(checked[..], speeds)
  }

  // Losing the report or the file doesn't cost the other.
  claim after scan.survey(_, _, _) returned _ { print_report called }
  claim after NewFile.create(_) returned _ { NewFile.fill called }
  claim if print_report returned false or NewFile.fill returned false { result == 3 }

  // Otherwise a survey fails just when it missed a hole that wasn't skipped.
  claim if not (print_report returned false or NewFile.fill returned false) {
    every scan.survey returned found {
      result == if has_a_gap(found) { 1 } else { 0 }
    }
  }

  options = cli.read<Options>("towscan") catch e { return cli.report(e) }
  series = options.towing_speeds() catch e { return refuse("{e}") }
  list = read_tubes(options.file) catch e { return refuse("{e}") }

  // This is the last thing that can be refused, so that no refusal leaves a file behind.
  var csv_file: NewFile? = none
  if options.csv is some(name) {
    csv_file = NewFile.create(name.path()) catch e { return refuse("{e}") }
  }

  settings = scan.Settings { tolerance: options.tolerance, max_runs: options.max_runs }
  survey = with Rig =
      Tank.new(list, options.run_at(series[0]), options.faults(), options.sim_seed) {
    scan.survey(list.tubes, series, settings)
  }

  // The file goes first, since the report may have to wait for its reader.
  is_saved = match take csv_file {
    some(file) => file.fill(plot_file.text(list.tubes, survey.sweeps, options.density))
    none => true
  }

  is_printed = print_report(options.report(list.tubes, survey))
  if not (is_saved and is_printed) { return 3 }
  if survey.is_all_measured_or_skipped() { 0 } else { 1 }
}
