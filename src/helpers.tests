import ./ledger { Measurement, Outcome, Reason }
import ./simulator { Faults, Tank }
import ./tow { Tow }
import ./tubes { Truth, Tube, TubeList }

// The first line of a list of tubes, without top speeds and with them.
pub const header: Str = "hole,length_m,bore_mm,sim_pressure_pa,sim_blocked_percent\n"

pub const top_speed_header: Str =
  "hole,length_m,bore_mm,max_speed_m_s,sim_pressure_pa,sim_blocked_percent\n"

pub fn tubes_named(holes: [Str]) -> List<Tube> {
  holes.map(hole => Tube { hole, time_constant: 0.1 })
}

// Clear tubes that all have the same time constant, to holes h0, h1 and so on.
pub fn clear_tubes(pressures: [F64], time_constant: F64 = 0.1) -> TubeList {
  TubeList {
    tubes: List.filled_by(pressures.size, i => Tube { hole: "h{i}", time_constant }),
    truths: pressures.map(pressure => Truth { pressure }),
  }
}

// By default, a run has 4 s of speeding up, 11 s at speed and 4 s of braking.
pub fn tank_with(
  list: TubeList,
  tow: Tow = Tow { length: 30.0 },
  faults: Faults = Faults {},
  seed: Int = 1,
) -> Tank {
  Tank.new(list, tow, faults, seed)
}

pub fn measured(pressure: F64, time_constant: F64, suspects_blockage: Bool = false) -> Outcome {
  finding = Measurement { pressure, time_constant, dwell: 340ms, run: 2 }
  Outcome { finding: :measured(finding), suspects_blockage }
}

pub fn missed(reason: Reason, suspects_blockage: Bool = false) -> Outcome {
  Outcome { finding: :missed(reason), suspects_blockage }
}
