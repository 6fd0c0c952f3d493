// The page that explains the game. It flows to the terminal's width, and scrolls if it's too long.
import extra/term_ui as ui
import unicode/wrapping
import ./app { App }

type Block = paragraph(Text) | entry(keys: Text, meaning: Text) | pictures | blank

const blocks: List<Block> = [
  :paragraph(
    "Shrink the cord to a plain square, or decide that it can't be done and call it a knot. "
      + "No move ever passes the cord through itself."
  ),
  :blank,
  :entry("arrows", "Select a row and a column."),
  :entry(
    "w s a d",
    "Slide the selected row up or down, or the column left or right. "
      + "It swaps with its neighbor, unless their runs hook each other:",
  ),
  :pictures,
  :blank,
  :entry("W S A D", "Roll the grid, which carries one edge around to the other side."),
  :entry("space", "Remove the nearest kink, which is a run just one step long."),
  :entry("u", "Undo a move, at any time."),
  :entry("r", "Start this tangle over, for free. Bought hints and any verdict stay."),
  :entry(
    "h",
    "Get a hint, which marks the next kink with dashes. Hints come off a win, but leave at least "
      + "10. A swap or a roll costs 10, once for each cord. The first dead end costs 10 for each "
      + "row that the tangle began with. The rest are free, as are all after the verdict.",
  ),
  :entry("k", "Call it a knot. A wrong call costs points, and can't be undone."),
  :blank,
  :paragraph("A plain loop can always be shrunk further, but a knot gets stuck."),
]

const pictures: List<[Str; 3]> = [
  ["╭───────────╮", "    ╭───╮    ", " nested: yes "],
  ["╭───╮        ", "        ╭───╮", " clear: yes  "],
  ["╭───────╮    ", "    ╭───│───╮", " hooked: no  "],
]

const keys_width = 9
const picture_indent = 13
const picture_width = 13
const picture_gap = 7

// The room that the border takes, and the line below it.
const border_columns = 2
const border_rows = 3

fn wrap(text: Str, width: Int) -> List<Text> {
  wrapping.at_spaces(text, F64(width), word => F64(word.char_count()))
}

// As many pictures stand side by side as fit, and the rest go below them.
fn picture_rows(width: Int) -> List<Text> {
  abreast = max((width - picture_indent + picture_gap) / (picture_width + picture_gap), 1)
  var rows = List<Text>()
  for group in pictures.chunks(abreast) {
    if not rows.is_empty() { rows.push("") }
    for y in 0..3 {
      parts = group.map(picture => picture[y])
      rows.push(" ".repeat(picture_indent) + parts.join(" ".repeat(picture_gap)))
    }
  }

  rows
}

fn page_rows(width: Int) -> List<Text> {
  var rows = List<Text>()
  for block in blocks {
    match block {
      :paragraph(text) => rows += wrap(text, width)
      :entry(keys, meaning) => for y, row in wrap(meaning, width - keys_width) {
        rows.push((if y == 0 { keys } else { "" }).pad_end(keys_width) + row)
      }
      :pictures => rows += picture_rows(width)
      :blank => rows.push("")
    }
  }

  rows
}

table scroll_hint(has_more_above: Bool, has_more_below: Bool) -> Str {
  false | false => ""
  false | true  => "↓ for more. "
  true  | true  => "↑↓ for more. "
  true  | false => "↑ to reread. "
}

// Shows the page from row `scrolled_to` on, and takes the up and down arrows.
pub fn show(edit app: App, scrolled_to: Size) {
  ui.with_size((columns, rows) => {
    page = page_rows(columns - border_columns)
    height = max(rows - border_rows, 0)
    last_top = max(page.size - height, 0)

    // The terminal may have grown since the help was scrolled.
    top = min(scrolled_to, last_top)
    if ui.is_pressed(:up) and top > 0 { app.scroll_help(top - 1) }
    if ui.is_pressed(:down) and top < last_top { app.scroll_help(top + 1) }

    ui.panel("How to play", height: :fill, () => {
      for row in page[top..].first_items(height) { ui.label(row) }
    })

    ui.label("{scroll_hint(top > 0, top < last_top)}Press Esc to go back.", align: :center)
  })
}
