// The example in README.md.
import ../test_helpers/player { Player, up }

// The cord and the cursor's arrows, without the blank rows and columns around them.
fn board_of(screen: Str) -> List<Text> {
  lines = screen.lines()
  rows = lines[1..lines.size - 3].filter(line => not line.is_blank())
  indent = rows.map(line => line.size - line.trim_start().size).min() else panic("it's blank")
  rows.map(line => Text(line[indent..].trim_end()))
}

test "the example in README.md plays as it's shown" {
  var player = Player.start(1, 4, (80, 13))
  expect board_of(player.press("")) == [
    "              ▼",
    "  ╭───────────┓   ·   ·   ·",
    "  │   ╭───────┃───────────╮",
    "  │   │   ╭───┃───────╮   │",
    "▶ │   │   │   ┃   ┏━━━│━━━┛",
    "  ╰───│───│───┃───│───╯   ·",
    "  ·   ╰───│───┛   │   ·   ·",
    "  ·   ·   ╰───────╯   ·   ·",
  ]
  expect board_of(player.press(up + up + "s")) == [
    "              ▼",
    "  ╭───────────┓   ·   ·   ·",
    "  │   ·   ╭───┃───────╮   ·",
    "▶ │   ┏━━━│━━━┃━━━━━━━│━━━┓",
    "  │   │   │   ┃   ╭───│───╯",
    "  ╰───│───│───┃───│───╯   ·",
    "  ·   ╰───│───┛   │   ·   ·",
    "  ·   ·   ╰───────╯   ·   ·",
  ]
  expect board_of(player.press(" ")) == [
    "              ▼",
    "  ╭───────────┓   ·   ·",
    "  │   ·   ╭───┃───────╮",
    "▶ │   ┏━━━│━━━┃━━━┓   │",
    "  ╰───│───│───┃───│───╯",
    "  ·   ╰───│───┛   │   ·",
    "  ·   ·   ╰───────╯   ·",
  ]
  player.shrink_unaided()
  expect player.press("").contains("you untied it!")
}
