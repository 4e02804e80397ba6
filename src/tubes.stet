// Reads the list of tubes, and works out how quickly each one should settle.
import csv
import math { pi }
import system
import unicode
import ./tow { Speed, speed_range }

// The scanner is given only this, and never the hidden truth about the tube.
pub data Tube {
  hole: Text,
  time_constant: F64,        // in seconds, if the tube is clear
  top_speed: Speed? = none,  // the hole is skipped at any speed above this
}

pub spec fn Tube.allows(self, speed: Speed) -> Bool {
  if @top_speed is some(top) { speed <= top } else { true }
}

// What only the simulator knows about a tube.
pub data Truth { pressure: F64? = none, blocked_percent: F64 = 0.0 }

// The two lists are in the file's order, which is also the order around the valve.
pub data TubeList { tubes: List<Tube>, truths: List<Truth> } where tubes.size == truths.size

pub data BadFile { message: Text }

pub BadFile is Shown {
  fn text(self) -> LogLine { system.unquoted_line(@message) }
}

data Row {
  hole: Text,
  length_m: F64,
  bore_mm: F64,
  max_speed_m_s: F64?,
  sim_pressure_pa: F64?,
  sim_blocked_percent: F64?,
}

Row is csv.Csv

const air_viscosity = 1.8e-5    // Pa s
const air_pressure = 101_325.0  // Pa
const sensor_volume = 1.0e-6    // cubic meters

// The tube's resistance to laminar flow, times the give of the air that it has to fill: all of the
// sensor's, and on average half of its own.
pub fn time_constant(length_m: F64, bore_mm: F64) -> F64 {
  bore = bore_mm / 1000.0
  resistance = 128.0 * air_viscosity * length_m / (pi * bore.powi(4))
  tube_volume = pi * bore * bore / 4.0 * length_m
  resistance * (sensor_volume + tube_volume / 2.0) / air_pressure
}

pub fn parse(text: Str) -> TubeList {
  list = parse_rows(text) catch e {
    fail match e {
      BadFile(problem) => problem
      csv.ParseError(problem) => BadFile { message: "{problem}" }
      csv.RecordError(problem) => BadFile { message: "{problem}" }
    }
  }

  if list.tubes.is_empty() { fail BadFile { message: "there are no tubes" } }
  list
}

fn parse_rows(text: Str) -> TubeList {
  var reader = csv.named_reader(text, ',')
  reader.rename_columns(name => name.trim())

  // A misspelled optional column would otherwise be ignored.
  for name in reader.names {
    if not csv.column_names<Row>().has(name) {
      fail BadFile { message: "unknown column \"{name}\"" }
    }
  }

  options = csv.RecordOptions {
    allow_missing: ["max_speed_m_s", "sim_pressure_pa", "sim_blocked_percent"],
    trim_cells: true,
  }

  var tubes = List<Tube>(), truths = List<Truth>(), names = Set<Text>()
  while reader.next() {
    row = reader.decode<Row>(options)
    if row.problem() is some(problem) { fail BadFile { message: "line {reader.line}: {problem}" } }
    key = unicode.name_key(row.hole)
    if names.has(key) {
      fail BadFile { message: "line {reader.line}: hole {row.hole} is listed twice" }
    }

    names.add(key)
    tubes.push(Tube {
      hole: row.hole,
      time_constant: time_constant(row.length_m, row.bore_mm),
      top_speed: row.max_speed_m_s.map(speed => Speed(speed)),
    })

    truths.push(Truth {
      pressure: row.sim_pressure_pa,
      blocked_percent: row.sim_blocked_percent else 0.0,
    })
  }

  TubeList { tubes, truths }
}

fn Row.problem(self) -> Text? {
  if @hole.is_blank() { return "the hole has no name" }
  if @hole.char_list().any(c => c.is_unsafe_to_print() or c is '\n' | '\t') {
    return "the hole's name has a control character"
  }

  if not (0.01 <= @length_m <= 100.0) { return "length_m must be from 0.01 to 100" }
  if not (0.1 <= @bore_mm <= 10.0) { return "bore_mm must be from 0.1 to 10" }
  if @max_speed_m_s is some(speed) and Speed.of(speed) is none {
    return "max_speed_m_s must be {speed_range}"
  }

  if @sim_pressure_pa is some(pressure) and not (pressure.abs() <= 100_000.0) {
    return "sim_pressure_pa must be from -100000 to 100000"
  }

  if @sim_blocked_percent is some(percent) and not (0.0 <= percent <= 100.0) {
    return "sim_blocked_percent must be from 0 to 100"
  }

  none
}
