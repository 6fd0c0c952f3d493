import ./test_helpers/samples { SmallSize, any_grid, column, grid_of, row, trefoil }

fn picture(cord: Grid, marks: Marks, size: (Int, Int)) -> List<Text> {
  var frame = Frame.new(size)
  draw_in_play(edit frame, cord, marks)
  lines_of(frame)
}

fn unmarked_picture(cord: Grid, size: (Int, Int)) -> List<Text> {
  var frame = Frame.new(size)
  draw_replay(edit frame, cord, Offset {})
  lines_of(frame)
}

fn lines_of(frame: Frame) -> List<Text> { frame.text().lines().map(line => Text(line.trim_end())) }

test "the vertical strand is on top" {
  expect unmarked_picture(trefoil(), (21, 6)) == [
    "",
    "  ╭───────╮   ·   ·",
    "  │   ╭───│───╮   ·",
    "  │   │   ╰───│───╮",
    "  ╰───│───────╯   │",
    "  ·   ╰───────────╯",
  ]
}

test "the cursor and the strands in the way stand out without color" {
  marks = Marks { cursor: Spot { column: 1, row: 2 }, in_the_way: [row(0)] }
  expect picture(trefoil(), marks, (21, 6)) == [
    "      ▼",
    "  ╔═══════╗   ·   ·",
    "  │   ┏───│───╮   ·",
    "▶ │   ┃   ┗━━━│━━━┓",
    "  ╰───┃───────╯   │",
    "  ·   ┗───────────╯",
  ]
}

test "a hint's mark stands out without color, and the cursor still shows on it" {
  marks = Marks { cursor: Spot { column: 1, row: 2 }, future_kink: column(3) }
  expect picture(trefoil(), marks, (21, 6)) == [
    "      ▼",
    "  ╭───────╮   ·   ·",
    "  │   ┏───│───╮   ·",
    "▶ │   ┃   ┗━━━┆━━━┓",
    "  ╰───┃───────╯   │",
    "  ·   ┗───────────╯",
  ]
  expect picture(trefoil(), Marks { ..marks, future_kink: row(2) }, (21, 6))[3]
    == "▶ │   ┃   ┗┅┅┅│┅┅┅┓"
}

test "a grid that's too tall scrolls to a marked row, unless that would hide the cursor" {
  (marked, selected) = (each(0..12), each(0..12))
  marks = Marks { cursor: Spot { column: 0, row: selected }, future_kink: row(marked) }
  lines = picture(any_grid(12, 1), marks, (50, 5))
  expect lines[1..].any(line => line.contains("▶"))
  if (marked - selected).abs() < 4 {
    expect lines[1..].any(line => line.contains("┄") or line.contains("┅"))
  }
}

// Follows the drawn cord as a player would, and returns the cells where it turns.
fn corners_along(cells: List<List<Char>>) -> List<(Int, Int)> {
  top = cells.find_where(line => line.has('╭')) else panic("there's no cord")
  start = (cells[top].find('╭') else panic("there's no corner"), top)
  var corners: List<(Int, Int)> = [start], x: Int = start.0, y: Int = top, step = (1, 0)
  loop {
    x += step.0
    y += step.1
    if (x, y) == start { return corners }
    cell = cells[y][x]
    if cell is '╭' | '╮' | '╰' | '╯' {
      corners.push((x, y))
      step = if step.0 != 0 {
        (0, if cell is '╭' | '╮' { 1 } else { -1 })
      } else {
        (if cell is '╭' | '╰' { 1 } else { -1 }, 0)
      }
    } else if step.0 == 0 {
      expect cell == '│'  // A vertical strand is never broken.
    } else {
      expect cell == '─' or cells[y][x - 1..=x + 1].has('│')
    }
  }
}

test "the picture is the cord" (size: SmallSize, seed: u64, extra_width: u8, extra_height: u8) {
  cord = any_grid(size, seed)
  lines = unmarked_picture(cord, (28 + extra_width / 2, 13 + extra_height / 8))
  corners = corners_along(lines.map(line => line.char_list()))
  xs = Set.of(corners.map(corner => corner.0)).keys().sorted()
  ys = Set.of(corners.map(corner => corner.1)).keys().sorted()
  expect corners.size == 2 * size and xs.size == size and ys.size == size
  for place, y in ys {
    run = cord.run(row(place))
    expect corners.has((xs[run.low], y)) and corners.has((xs[run.high], y))
  }
}

test "a grid that doesn't fit scrolls to the cursor" {
  cursor = Spot { column: each(0, 6, 11), row: each(0, 6, 11) }
  lines = picture(any_grid(12, 1), Marks { cursor }, (14, 6))
  expect lines[0].contains("▼") and lines.any(line => line.starts_with("▶"))
}

test "a grid that's too tall scrolls to the hooks of a refused swap" {
  cord = any_grid(12, u64(each(1, 2, 3)))
  for place in 0..11 {
    strands = cord.in_the_way(:swap(column(place)))
    [_, _, first, second] = strands else continue
    for cursor_row in [0, 6, 11] {
      marks = Marks { cursor: Spot { column: place, row: cursor_row }, in_the_way: strands }
      whole = picture(cord, marks, (50, 13)).last_items(12)
      part = picture(cord, marks, (50, 5)).last_items(4)
      if (first.place - second.place).abs() < part.size {
        expect part.has(whole[first.place]) and part.has(whole[second.place])
      } else {
        // Both hooks can't be shown, so the player picks one by selecting a row nearer to it.
        (to_first, to_second) =
          ((first.place - cursor_row).abs(), (second.place - cursor_row).abs())
        expect (to_first <= to_second and part.has(whole[first.place]))
          or (to_second <= to_first and part.has(whole[second.place]))

        // The rest of the screen has the two runs, where they overlap.
        overlap = whole[min(first.place, second.place)..=max(first.place, second.place)]
        expect part.all(line => overlap.has(line))
      }
    }
  }
}

test "a grid that's too wide scrolls to the runs of a refused swap" {
  cord = any_grid(12, u64(each(1, 2, 3)))
  cursor_column = each(0, 6, 11)
  for place in 0..11 {
    strands = cord.in_the_way(:swap(row(place)))
    marks = Marks { cursor: Spot { column: cursor_column, row: place }, in_the_way: strands }
    red_rows = picture(cord, marks, (11, 13)).count(line => line.contains("═"))
    expect red_rows == if strands.is_empty() { 0 } else { 2 }
  }
}

test "hooks that are more than a screen apart aren't both out of sight" {
  cord = grid_of([0, 2, 1, 3, 4, 5, 6, 7, 8, 9, 10, 11], [10, 1, 11, 2, 3, 4, 5, 6, 7, 8, 9, 0])
  marks = Marks {
    cursor: Spot { column: 0, row: 6 },
    in_the_way: cord.in_the_way(:swap(column(0))),
  }

  expect marks.in_the_way[2..] == [row(10), row(1)]
  expect picture(cord, marks, (50, 5)).any(line => line.contains("═"))
}
