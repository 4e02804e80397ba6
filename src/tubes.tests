import ./helpers { header }

fn complaint(text: Str) -> Text {
  _ = parse(text) catch e { return e.message }
  "accepted"
}

test "the time constant agrees with one worked out by hand" {
  // 5.371e9 Pa s/m^3 of resistance, filling 1.754 mL at one atmosphere.
  expect time_constant(3.0, 0.8).is_near(0.0930, 0.0001)
}

test "tubes keep their order, and the simulator's cells may be empty" {
  list = parse("{header}bow, 3, 0.8, 1500, 25\nstern,6,1,,\n")
  expect list.tubes.map(tube => tube.hole) == ["bow", "stern"]
  expect list.tubes[0].time_constant == time_constant(3.0, 0.8)
  expect list.truths == [Truth { pressure: 1500.0, blocked_percent: 25.0 }, Truth {}]
}

test "the simulator's columns may be left out" {
  expect parse("bore_mm, hole, length_m\n0.8,bow,3\n").truths == [Truth {}]
}

test "a bad row is refused with its line" {
  (row, message) = each(
    ("Bow,3,1,,", "hole Bow is listed twice"),
    ("\"a\nb\",3,1,,", "the hole's name has a control character"),
    (" ,3,1,,", "the hole has no name"),
    ("b,0,1,,", "length_m must be from 0.01 to 100"),
    ("b,101,1,,", "length_m must be from 0.01 to 100"),
    ("b,3,0,,", "bore_mm must be from 0.1 to 10"),
    ("b,3,11,,", "bore_mm must be from 0.1 to 10"),
    ("b,3,1,-1e6,", "sim_pressure_pa must be from -100000 to 100000"),
    ("b,3,1,,101", "sim_blocked_percent must be from 0 to 100"),
  )

  expect complaint("{header}bow,3,1,,\n{row}\n") == "line 3: {message}"
}

test "a file that isn't a list of tubes is refused" {
  expect complaint(each("", header)) == "there are no tubes"
  expect complaint("hole,length_m,bore_mm,sim_presure_pa\n") == "unknown column \"sim_presure_pa\""
  expect complaint("hole,length_m\nbow,3\n").contains("bore_mm")
  expect complaint("{header}bow,{each("long", "NaN")},1,,\n").contains("length_m")
  expect complaint("{header}bow,3\n").contains("line 2")
}

const speed_header: Str = "hole,length_m,bore_mm,max_speed_m_s\n"

test "a top speed may be anywhere in its range, empty or left out" {
  list = parse("{speed_header}a,3,1,0.1\nb,3,1, 2.50\nc,3,1,25\nd,3,1,\ne,3,1, \n")
  expect list.tubes.map(tube => tube.top_speed) == [0.1, 2.5, 25.0, none, none]
  expect parse("{header}bow,3,1,,\n").tubes[0].top_speed is none
}

test "any other top speed is refused with its line" {
  rows = "{speed_header}bow,3,1,4\nstern,3,1,"
  for speed in ["0", "-2", "0.099", "25.01"] {
    expect complaint("{rows}{speed}\n") == "line 3: max_speed_m_s must be from 0.1 to 25"
  }

  for cell in ["fast", "2 m/s", "-", "NaN", "inf", "1e999", "\"2,5\""] {
    message = complaint("{rows}{cell}\n")
    expect message.contains("line 3") and message.contains("max_speed_m_s")
  }
}
