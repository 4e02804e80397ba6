// The CSV file agrees with the report, and losing one of them doesn't cost the other.
import server/scenarios { read_file, run_command, start_command }
import ../helpers { top_speed_header }
import ../main { fast_hull, saved_rows, with_tool }

test "the file has the numbers of a single speed's report, which it doesn't change" with scenarios {
  with_tool(() => {
    plain = run_command("tubes.csv --run-length 30")
    expect run_command("tubes.csv --run-length 30 --csv out.csv --density 900") == plain
    rows = saved_rows()
    expect rows.size == 3
    for hole, row in rows {
      expect plain.stdout.lines()[hole + 1].words().list().join(",")
        == [0, 2, 4, 5, 6].map(column => row[column]).join(",")
      [pressure, cp] = row[2..4].filter_map(cell => cell.to_float()) else panic("{row}")
      expect row[1] == "2" and cp.is_near(pressure / 1800.0, 0.0006)
    }
  })
}

test "a series' report and its file agree, however it ends" with scenarios {
  options = each("", "--max-runs 1", "--max-runs 2", "--sim-jam-step 1", "--sim-jam-step 31")
  holes = ["stem", "shoulder", "keel", "skeg"]
  with_tool(() => {
    result =
      run_command("- --run-length 160 --speeds 4.5,2,3 --csv out.csv {options}", input: fast_hull)

    lines = result.stdout.lines()
    rows = saved_rows()
    expect rows.size == 12
    for index, row in rows {
      [hole, speed, _, cp, _, _, _, blockage, reason] = row else panic("{row}")
      expect hole == holes[index % 4] and speed == ["4.5", "2", "3"][index / 4]
      expect lines[2 + index % 4].words().list()[1 + index / 4] == if cp == "" { "-" } else { cp }
      reasons = lines.filter_map(line => {
        (speeds, said) = (try line.strip_prefix("  {hole} at ")).cut_text(" m/s: ")
        if speeds.split_text(", ").has(speed) { said } else { none }
      })

      expect reasons.size == (if cp == "" { 1 } else { 0 }) and reasons.join("") == reason
      expect (blockage == "suspected") == result.stdout.contains("\n  {hole}: ")
      expect (blockage == "not checked")
        == lines.any(line => line.starts_with("Not checked") and line.contains(hole))
    }
  })
}

test "the file has a skipped hole's reason, and the same verdict as the report" with scenarios {
  input = "{top_speed_header}stem,3,0.8,2,4455,\ntransom,6,0.8,1.5,200,\n"
  with_tool(() => {
    result = run_command("- --run-length 60 --speeds 3,2 --csv out.csv", input: input)
    expect result.exit_code == 0 and result.stdout.ends_with("Not checked for blockages: transom\n")
    [stem_at_3, transom_at_3, stem_at_2, transom_at_2] =
      saved_rows().map(row => row.join(",")) else panic("there aren't four rows")
    expect stem_at_3 == "stem,3,,,,,,,above its top speed"
    expect stem_at_2.contains(",0.990,") and stem_at_2.ends_with(",1,,")
    expect transom_at_3 == "transom,3,,,,,,not checked,above its top speed"
    expect transom_at_2 == "transom,2,,,,,,not checked,above its top speed"
  })
}

test "a report that's lost has its own exit code" with scenarios {
  with_tool(() => {
    process = start_command("tubes.csv --run-length 30")
    process.close_output()
    expect process.wait_for_exit(1m) == 3
  })
}

test "the file is written though the report is lost" with scenarios {
  with_tool(() => {
    process = start_command("tubes.csv --run-length 30 --speeds 1,2 --csv out.csv")
    process.close_output()
    expect process.wait_for_exit(1m) == 3 and saved_rows().size == 6
  })
}

test "the report is printed though the file is lost, and no part of that is left" with scenarios {
  with_tool(() => {
    whole = run_command("tubes.csv --run-length 30 --speeds 1,2")
    is_full = each(true, false)
    scenarios.main_host().edit_disk(disk => {
      if is_full { disk.free_bytes = 100 } else { disk.failing_syncs = 1 }
    })

    result = run_command("tubes.csv --run-length 30 --speeds 1,2 --csv out.csv")
    expect result.exit_code == 3 and result.stdout == whole.stdout
    expect result.stderr.contains("out.csv") and read_file("out.csv") is none
  })
}
