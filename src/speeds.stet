// Reads the list that --speeds is given, such as 1,1.5,2.
import system
import ./tow { Speed, speed_range }

pub data BadSpeed { message: Text }

pub BadSpeed is Shown {
  fn text(self) -> LogLine { "--speeds: {system.unquoted_line(@message)}" }
}

pub fn parse(text: Str) -> List<Speed> {
  var speeds = List<Speed>()
  for part in text.split(',') {
    speed = parse_one(part.trim())
    if speeds.has(speed) { fail BadSpeed { message: "{speed} m/s is listed twice" } }
    speeds.push(speed)
  }

  speeds
}

fn parse_one(text: Str) -> Speed {
  if text.is_empty() { fail BadSpeed { message: "a speed is empty" } }
  number = text.to_float() else fail BadSpeed { message: "\"{text}\" isn't a number" }
  Speed.of(number) else fail BadSpeed { message: "{number} m/s isn't {speed_range}" }
}

test "speeds keep their order" {
  expect parse("2.0,0.1, 25,2.50") == [2.0, 0.1, 25.0, 2.5]
  expect parse("1.5") == [1.5]
}

test "a speed that can't be used is named" {
  (text, message) = each(
    ("", "a speed is empty"),
    ("1,,2", "a speed is empty"),
    ("1,2,", "a speed is empty"),
    ("1,NaN", "\"NaN\" isn't a number"),
    ("1,0.090", "0.09 m/s isn't from 0.1 to 25"),
    ("30.0,1", "30 m/s isn't from 0.1 to 25"),
    ("2,1,2.0", "2 m/s is listed twice"),
  )

  expect parse(text) fails BadSpeed { message: said } and said == message
}
