// The examples in README.md run as it shows them.
import ./desk { Desk, escape }

const readme: [u8] = embed "../../README.md"

// Its excerpts of the screen, in order.
fn excerpts() -> List<Text> {
  text = readme.utf8() else panic("README.md is text")
  var found = List<Text>()
  for i, piece in text.split_text("```\n").list() {
    if i % 2 == 1 { found.push(piece.trim_end()) }
  }

  found
}

test "README.md's screens follow from its keys" {
  shown = excerpts()
  [peak, flights, advice, remaining, suggested, cleared, by_hand] =
    shown else panic("each excerpt needs a step here")
  var desk = Desk()
  expect desk.press("p").contains(peak)
  expect desk.press("f").contains(flights) and desk.screen().contains(advice)
  _ = desk.press(escape)
  expect desk.press("a\rppppp").contains(remaining)
  expect desk.press("r").contains(suggested)
  expect desk.press("\r").contains(cleared)

  desk = Desk(18)
  expect desk.hold("WRN7460").contains(by_hand)
}
