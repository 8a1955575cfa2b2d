// Previewing, scheduling and canceling changes of grouping.
import ./desk { Desk, down, escape, right, up }

test "a preview redraws the chart and stops the clock, and Esc leaves the schedule alone" {
  var desk = Desk()
  screen = desk.press("g")
  expect screen.contains("WEST/EAST from 06:10 (earliest), 2 staff.")
  expect screen.contains("1▒▒▒▒▒▒▒▒▒2───") and screen.contains("ALL       WEST")
  expect desk.wait_a_minute().contains("06:00 WAITING")
  expect desk.press(escape).contains("ALL for the whole hour")
  expect desk.wait_a_minute().contains("06:01 running")
}

test "only groupings that have their controllers are previewed" {
  var desk = Desk(staff: 2)
  for title in ["WEST/EAST", "NORTHWEST/SOUTH", "ALL"] {
    expect desk.press("g").contains(" {title} from")
  }

  expect desk.press("G").contains("NORTHWEST/SOUTH from")
  expect desk.press("g\r").contains("That changes nothing.")
}

test "a preview says which scheduled changes it would drop, and doesn't look scheduled itself" {
  var desk = Desk()
  screen = desk.press("g\r.{right}g")
  expect screen.contains("(drops 06:10) 06:11 NORTHWEST/SOUTH") and not screen.contains("Scheduled")
}

test "looking at a preview's peak doesn't move the change" {
  var desk = Desk()
  expect desk.press("..gp").contains("too many") and desk.app.cursor > 380
  expect desk.press("\r").contains("Scheduled   06:20 WEST/EAST")
}

test "a previewed change stops at the end of the hour" {
  var desk = Desk(), screen = desk.press("......g]]")
  expect screen.contains("WEST/EAST from 06:59, 2 staff.")
  expect screen.contains("486 scheduled, 476 previewed.")

  screen = desk.press("[")
  expect screen.contains("WEST/EAST from 06:58, 2 staff.")
  expect screen.contains("486 scheduled, 466 previewed.")
}

test "a change can be previewed for after midnight" {
  set_time_limit(120s)
  var desk = Desk()
  expect desk.press("n".repeat(1075)).contains("23:55 running")
  expect desk.press("g").contains("WEST/EAST from 00:05 (earliest), 2 staff.")
}

test "the advice can be previewed and scheduled whole" {
  var desk = Desk()
  advised = desk.app.watch.advised.booked
  expect desk.press("a").contains("PREVIEW") and desk.app.watch.schedule.booked.is_empty()
  expect desk.press("\r").contains("Keep to the schedule.")
  expect desk.app.watch.schedule.booked == advised and advised.size > 1
}

test "a scheduled change is handed over, and then worked" {
  var desk = Desk()
  expect desk.press("g[]]\r").contains("Scheduled   06:12 WEST/EAST")
  expect desk.press("nnnx").contains("The handover for 06:12 has begun")
  expect desk.press("nnnnnnnn").contains("1 of 4 staff")
  expect desk.press("n").contains("2 of 4 staff")
  expect desk.press("---").contains("2 of 2 staff")
    and desk.screen().contains("Everyone is working")
  expect desk.press("{down}{down}").contains("▶EAST")
  expect desk.press(up).contains("▶WEST")
}

test "x cancels the last change" {
  var desk = Desk()
  expect desk.press("g\r...g\r").contains("06:10 WEST/EAST, 06:30 NORTHWEST/SOUTH")
  expect desk.press("x").contains("Canceled the change at 06:30.")
  expect desk.press("xx").contains("No change is scheduled.")
}
