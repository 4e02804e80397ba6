// A survey leaves other results alone, whatever is done to its CSV file while it runs.
import io
import sim
import server/scenarios { CommandResult, read_file, run_command, write_file }
import ../main { with_tool }

const other_results: Str = "hole,speed_m_s,pressure_pa\nkeel,3,-95.0\n"
const survey_command: Str = "tubes.csv --run-length 30 --speeds 1,2"

// What someone else does to a survey's file.
type Meddling =
  | remove
  | recreate
  | move_onto
  | rename
  | rename_and_recreate
  | copy_into
  | append
  | rename_and_copy_into

fn rename(from: Str, to: Str) {
  scenarios.main_host().run_function(() => io.rename("./{from}", "./{to}"))
}

fn Meddling.apply(self, name: Str) {
  match self {
    :remove | :recreate => scenarios.remove_file(name)
    :rename | :rename_and_recreate | :rename_and_copy_into => rename(name, "{name}.moved")
    :copy_into => write_file(name, other_results)
    :append => write_file(name, "{read_file(name) else ""}{other_results.repeat(20)}")
    :move_onto => {
      write_file("other.csv", other_results)
      rename("other.csv", name)
    }
  }

  if self is :recreate | :rename_and_recreate { write_file(name, other_results) }
  if self is :rename_and_copy_into { write_file("{name}.moved", other_results) }
}

type DiskFault = no_fault | fills_up | sync_fails

fn DiskFault.apply(self) {
  scenarios.main_host().edit_disk(disk => {
    disk.free_bytes = if self is :fills_up { 100 } else { 1_000_000 }
    disk.failing_syncs = if self is :sync_fails { 1 } else { 0 }
  })
}

// What's at the name that a survey's file was given, and at the one that it may be renamed to.
data Contents { named: Text?, moved: Text? }

fn contents(name: Str) -> Contents {
  Contents { named: read_file(name), moved: read_file("{name}.moved") }
}

// A survey whose file held `before` when it was meddled with.
data Trial { name: Text, result: CommandResult, before: Text, meddled: Contents, at_end: Contents }

// Makes a trial for each file operation of a survey whose file exists, and meddles just before it.
fn meddle_at_each_instant(meddling: Meddling, fault: DiskFault) -> List<Trial> {
  var trials = List<Trial>()
  for operation in 1..=50 {
    name = "out-{operation}.csv"
    fault.apply()
    (result, pause) = sim.pause_at_file_operation(
      operation,
      1m,
      () => run_command("{survey_command} --csv {name}"),
      _ => meddle_despite_fault(meddling, name),
    )

    seen = pause else return trials
    (before, meddled) = seen else continue
    trials.push(Trial { name, result, before, meddled, at_end: contents(name) })
  }

  panic("some operations weren't tried")
}

// Returns what the file held before, and what's there after, or none if there's no file to meddle
// with.
fn meddle_despite_fault(meddling: Meddling, name: Str) -> (Text, Contents)? {
  before = try read_file(name)
  (free_bytes, failing_syncs) = scenarios.main_host().edit_disk(disk => {
    (replace(edit disk.free_bytes, 1_000_000), replace(edit disk.failing_syncs, 0))
  })

  meddling.apply(name)
  scenarios.main_host().edit_disk(disk => {
    (disk.free_bytes, disk.failing_syncs) = (free_bytes, failing_syncs)
  })

  (before, contents(name))
}

// Meddles as soon as the file has been created, and so before the results are due.
fn meddle_at_first_instant(meddling: Meddling) -> Trial {
  meddle_at_each_instant(meddling, :no_fault)[0]
}

fn lost_file(name: Str, reason: Str) -> CommandResult {
  CommandResult {
    exit_code: 3,
    stdout: run_command(survey_command).stdout,
    stderr: "towscan: the CSV file was lost: \"{name}\": {reason}\n",
  }
}

test "a file that's removed is lost, and whatever took its place is left alone" with scenarios {
  meddling: Meddling = each(:recreate, :move_onto, :remove)
  with_tool(() => {
    trial = meddle_at_first_instant(meddling)
    expect trial.at_end.named == if meddling is :remove { none } else { other_results }
    expect trial.result == lost_file(trial.name, "it was removed or replaced")
  })
}

test "a file that's only renamed gets its results, even if its old name is taken" with scenarios {
  meddling: Meddling = each(:rename, :rename_and_recreate)
  with_tool(() => {
    trial = meddle_at_first_instant(meddling)
    expect trial.result == run_command("{survey_command} --csv whole.csv")
    expect read_file("whole.csv") is some(whole) and trial.at_end.moved == whole
    expect trial.at_end.named == if meddling is :rename { none } else { other_results }
  })
}

test "a file that other results were copied into is lost, and left as it is" with scenarios {
  with_tool(() => {
    trial = meddle_at_first_instant(:copy_into)
    expect trial.at_end.named == other_results
    expect trial.result == lost_file(trial.name, "something else was written to it")
  })
}

test "a replacement is left alone whenever it comes, even if the write fails" with scenarios {
  meddling: Meddling = each(:remove, :recreate, :move_onto, :rename, :rename_and_recreate)
  fault = each(DiskFault.all)
  with_tool(() => {
    report = run_command("{survey_command} --csv whole.csv").stdout
    whole = read_file("whole.csv")
    trials = meddle_at_each_instant(meddling, fault)
    expect trials.any(trial => trial.before == "") and trials.any(trial => trial.before != "")
    for trial in trials {
      expect trial.at_end.named == trial.meddled.named
      expect trial.result.stdout == report
      if trial.result.exit_code == 0 {
        expect fault is :no_fault and trial.result.stderr == ""
        expect trial.at_end.moved == whole or trial.before == whole
      } else {
        expect trial.result.exit_code == 3
        expect fault is not :no_fault or meddling is not :rename | :rename_and_recreate
        expect trial.result.stderr.starts_with("towscan: the CSV file was lost: ")
        expect not trial.result.stderr.contains("no such file")
        expect trial.at_end.moved is none | some("")
      }
    }
  })
}

test "what's written into the file is left alone, but for the instants in README.md"
    with scenarios {
  meddling: Meddling = each(:copy_into, :append, :rename_and_copy_into)
  fault = each(DiskFault.all)
  with_tool(() => {
    report = run_command("{survey_command} --csv whole.csv").stdout
    whole = read_file("whole.csv")
    trials = meddle_at_each_instant(meddling, fault)

    // One instant comes just before the write, and one just before a failed write is removed, which
    // a rename prevents.
    removes = fault is not :no_fault and meddling is not :rename_and_copy_into
    harmed = trials.filter(trial => trial.at_end != trial.meddled)
    expect harmed.count(trial => trial.before == "") == 1
    expect harmed.count(trial => trial.before != "") == if removes { 1 } else { 0 }
    for trial in trials {
      expect trial.result.stdout == report

      // A survey that succeeds has had the file to itself, with nothing but its own results.
      if trial.result.exit_code == 0 {
        expect fault is :no_fault and trial.result.stderr == ""
        expect trial.before == whole or (trial.at_end.moved else trial.at_end.named) == whole
      } else {
        expect trial.result.exit_code == 3
        expect trial.result.stderr.starts_with("towscan: the CSV file was lost: ")
      }
    }
  })
}
