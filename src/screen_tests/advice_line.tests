// The words of the Advice line, and what comes of doing as they say.
import ../airspace { Grouping }
import ../airways { Exercise }
import ../exercise_time { minute_text }
import ../schedule { Staff }
import ./desk { Desk, right }
import ./reading { line_of }

fn advice_of(screen: Str) -> Text { line_of(screen, "Advice")[13..] }

// Schedules a grouping by hand, given its title and time as the screen has them.
fn Desk.schedule(edit self, title: Str, time: Str) -> Text {
  ahead = List
      .filled_by(60, i => minute_text(@app.watch.now() + i))
      .find_where(each => each == time)
    else panic("{time} isn't in the hour")
  _ = @press(",".repeat(6) + ".".repeat(ahead / 10) + right.repeat(ahead % 10))
  for _ in Grouping.all {
    if @press("g").contains(" {title} from {time}") { return @press("\r") }
  }

  panic("{title} can't be previewed from {time}")
}

test "the advice follows the staff available" {
  var desk = Desk(staff: 1)
  expect desk.screen().contains("Keep to the schedule.")
  expect desk.press("-").contains("A watch has from 1 to 6 controllers.")
  expect desk.press("+").contains("Split into NORTHWEST/SOUTH at 06:23. Decide by 06:13.")
  expect desk.press("+++++").contains("1 of 6 staff")
}

test "the advice says to regroup for as many controllers, and to combine for fewer" {
  var desk = Desk(2, 2)
  expect advice_of(desk.press("gg\r")) == "Regroup as WEST/EAST at 06:23. Decide by 06:13."

  desk = Desk(39)
  expect advice_of(desk.press("++G\r" + "n".repeat(60)))
    == "Combine into WEST/NORTH/SOUTH at 07:14. Decide by 07:04."
}

test "the advice names a change that should be replaced or canceled" {
  var desk = Desk()
  expect desk.press("G\r").contains("Cancel the change at 06:10. Decide NOW.")
  expect desk.press("x..G\r")
    .contains("Replace 06:20 with 06:23 WEST/NORTH/SOUTH. Decide by 06:10.")

  desk = Desk(staff: 2)
  expect desk.press("a\r.....G\r").contains("Cancel the change at 06:50. Decide by 06:40.")
}

test "the advice doesn't say to cancel a change that x can't reach" {
  var desk = Desk()
  advised = line_of(desk.press("a\rG\r"), "Advice")
  expect desk.press("x").contains("Canceled the change at 06:36.")
  expect advised.ends_with("Press a and Enter to drop the change at 06:10. Decide NOW.")
}

test "the advice says to cancel a change that's too far from the new one to be replaced" {
  var desk = Desk()
  expect advice_of(desk.press("ggg\r")) == "Cancel the change at 06:10. Decide NOW."
  expect advice_of(desk.press("x")) == "Split into WEST/NORTH/SOUTH at 06:23. Decide by 06:13."
  expect advice_of(desk.schedule("WEST/NORTH/SOUTH", "06:13"))
    == "Cancel the change at 06:13. Decide by 06:03."
}

test "the advice says to replace a change that's less than a handover from the new one" {
  (time, deadline) = each(("06:20", "06:10"), ("06:14", "06:04"))
  var desk = Desk()
  expect advice_of(desk.schedule("WEST/NORTH/SOUTH", time))
    == "Replace {time} with 06:23 WEST/NORTH/SOUTH. Decide by {deadline}."
  expect desk.schedule("WEST/NORTH/SOUTH", "06:23").contains("Scheduled   06:23 WEST/NORTH/SOUTH\n")
}

test "the advice says how to drop a change that can be neither replaced nor canceled" {
  var desk = Desk(2, 2)
  screen = desk.press("a\r" + "n".repeat(10))
  expect advice_of(screen) == "Press a and Enter to drop the change at 06:23. Decide by 06:13."
  expect screen.contains("285 scheduled, 270 advised.")

  desk = Desk(48, 2)
  expect advice_of(desk.press("a\r" + "n".repeat(8)))
    == "Press a and Enter to drop the change at 06:35. Decide by 06:25."
}

// The booked changes, in the Scheduled line's words.
fn Desk.booked(self) -> List<Text> {
  @app.watch.schedule.booked.map(change => "{minute_text(change.at)} {change.grouping.title()}")
}

// Presses the keys that the Advice line's words call for, and expects the change that they name.
// If that's only to remove a change, it returns the time of that change.
fn Desk.follow_advice(edit self) -> Text? {
  (before, advice) = (@booked(), advice_of(@screen()))
  var dropped: Str? = none, added: (Str, Str)? = none
  match advice.cut('.').0.words().list() {
    ["Keep", ..] => expect @app.watch.schedule == @app.watch.advised
    ["Cancel", .., time] => (dropped, _) = (time, @press("x"))
    ["Press", "a", "and", "Enter", .., time] => (dropped, _) = (time, @press("a\r"))
    ["Replace", old_time, "with", time, title] => (dropped, added) = (old_time, (title, time))
    [_, "into" | "as", title, "at", time] => added = (title, time)
    else => panic("can't follow {advice}")
  }

  if added is some((title, time)) {
    _ = @schedule(title, time)
    expect @booked().has("{time} {title}") and not before.has("{time} {title}")
  }

  if dropped is some(time) {
    expect before.any(change => change.starts_with(time) and not @booked().has(change))
  }

  if added is none { dropped } else { none }
}

test "doing what the advice says removes an unwanted change and no other, wherever it is" {
  var drops = 0
  (exercise, staff) = each((1, 2), (1, 4), (2, 3), (3, 6))
  for ahead in 10..60 by 3 {
    var desk = Desk(u32(exercise), staff)
    desk.app.move_cursor(ahead)
    _ = desk.press("a\rG\r")
    wanted = desk.app.watch.advised.booked
    time = desk.follow_advice() else continue
    booked = desk.app.watch.schedule.booked
    expect wanted.all(change => booked.has(change))
    expect not booked.any(change => minute_text(change.at) == time)
    drops += 1
  }

  expect drops > 0
}

// The manager may take the whole advice, then books a change of their own, and lets time pass.
data Detour { takes_advice: Bool, ahead: u8, groupings: u8, minutes: u8 }
type Detours = List<Detour> where 1 <= it.size <= 4

test "doing just what the Advice line says makes the change that it names" (
  exercise: Exercise,
  staff: Staff,
  detours: Detours,
) {
  set_time_limit(120s)
  var desk = Desk(exercise, staff)
  for detour in detours {
    if detour.takes_advice { _ = desk.press("a\r") }
    desk.app.move_cursor(desk.app.watch.now() + detour.ahead % 60 - desk.app.cursor)
    _ = desk.press("g".repeat(detour.groupings % Grouping.all.size) + "\r")
    for _ in 0..detour.minutes % 15 { desk.app.advance() }
    for _ in 0..2 { _ = desk.follow_advice() }
  }
}
