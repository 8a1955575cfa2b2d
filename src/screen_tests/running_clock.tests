// When a minute of the exercise ends.
import ./desk { Desk, escape, test_pace }

test "the clock runs until it's paused, and n steps it" {
  var desk = Desk()
  expect desk.screen().contains("06:00 running")
  expect desk.wait_a_minute().contains("06:01 running")
  _ = desk.press(" ")
  expect desk.wait_a_minute().contains("06:01 PAUSED")
  expect desk.press("nn").contains("06:03 PAUSED")
}

// Each pair of keys stops the clock, and then starts it again.
const stops: [(Str, Str)] = [
  ("f", "f"),
  (" ", " "),
  ("d", "d"),
  ("?", "?"),
  ("g", escape),
  ("a", "\r"),
]

test "the clock carries on from where it had got to in the minute" {
  (stop, start) = each(stops)
  var desk = Desk()
  _ = desk.wait(4s)
  _ = desk.press(stop)
  _ = desk.wait(20s)
  expect desk.press(start).contains("06:00 running")
  expect desk.wait(999ms).contains("06:00 running")
  expect desk.wait(1ms).contains("06:01 running")
  expect desk.wait(4999ms).contains("06:01 running")
  expect desk.wait(1ms).contains("06:02 running")
}

test "the minute that n steps to lasts a whole pace" {
  var desk = Desk()
  _ = desk.wait(4s)
  _ = desk.press(each("n", " n "))
  expect desk.wait(4999ms).contains("06:01 running")
  expect desk.wait(1ms).contains("06:02 running")
}

test "a minute that ends late doesn't delay the next, and missed ones aren't made up" {
  var desk = Desk()
  expect desk.wait(each(6s, 61s)).contains("06:01 running")
  expect desk.wait(3999ms).contains("06:01 running")
  expect desk.wait(1ms).contains("06:02 running")
}

test "a minute isn't lost if a key stops the clock just as it's due" {
  late = each(0s, 1s)
  var desk = Desk()
  desk.session.advance(test_pace + late)
  _ = desk.press("f")
  _ = desk.wait(20s)
  _ = desk.press("f")
  expect desk.wait(3999ms - late).contains("06:01 running")
  expect desk.wait(1001ms).contains("06:02 running")
}

// So many tenths of a second pass, and then a key is pressed.
type Tenths = Int where 0 <= it <= 50
type TimedChoices = List<(Tenths, u8)> where it.size <= 60

test "a minute passes for each pace of running time, whatever stops the clock" (
  choices: TimedChoices,
) {
  set_time_limit(120s)
  keys = [" ", "  ", "f", "ff", "d", "?", "g", "a", "h", "x", "p", "\r", escape, escape]
  var desk = Desk(staff: 2), running_time = 0s
  for (tenths, choice) in choices {
    if desk.screen().lines()[0].contains("running") { running_time += 100ms * tenths }
    _ = desk.wait(100ms * tenths)
    expect desk.app.watch.now() == 360 + running_time / test_pace
    _ = desk.press(keys[choice % keys.size])
  }
}
