// Picks lines and rows out of a screen's text.
import ../overload_model { OverloadLines }

pub fn line_of(screen: Str, title: Str) -> Text {
  screen.lines().first_where(line => line.starts_with(" {title} "))
    else panic("there's no {title} line")
}

// The row with this title and those that it wraps onto, from `column` on.
fn wrapped_rows(screen: Str, title: Str, column: Size) -> List<Text> {
  var rows = List<Text>(), is_inside = false
  for line in screen.lines() {
    is_inside = line.starts_with(" {title} ") or is_inside and line.starts_with("  ")
    if is_inside { rows.push(line[column..]) }
  }

  rows
}

pub fn overload_lines(screen: Str) -> OverloadLines {
  OverloadLines {
    marks: wrapped_rows(screen, "Overload", 17).join(""),
    summary: wrapped_rows(screen, "Unavoidable", 13).join(" "),
  }
}

pub fn preview_text(screen: Str) -> List<Text> { wrapped_rows(screen, "PREVIEW", 13) }

// The before and after figures for the hour, and for later.
pub fn figures(screen: Str) -> List<Text> {
  ["This hour", "Later"].map(title => "{line_of(screen, title).cut_text(": ").1 else ""}")
}

// A table's row without its scroll bar, and with one space between its words.
pub fn squeezed(row: Str) -> Text { row.trim_suffix("┃").words().list().join(" ") }

pub fn flight_rows(screen: Str) -> List<Str> {
  screen.lines().filter_map(line => line.split_text("│").get(1)).filter(row => row.contains(" FL"))
}

// The rows of the Departures page that are in sight.
pub fn departure_rows(screen: Str) -> List<Text> {
  screen.lines()
    .filter_map(line => line.split_text("│").get(1))
    .filter(row => row.contains(":"))
    .map(squeezed)
}
