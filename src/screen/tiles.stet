// Draws compartments at any size. Shapes tell the parts apart, so the game works without color.
import extra/tui { Color, Frame, Style }
import /src/design { Part, max_fill }
import /src/grid { Place }

// A rectangle of the screen.
pub data Box { left: Int, top: Int, width: Int, height: Int }

// Where the grid's first compartment goes, and how large each one is.
pub fn first_box(area: Box) -> Box {
  width = max(area.width / grid.columns, 5)
  height = (area.height / grid.decks).clamp(2, max(width / 2, 2))
  Box {
    left: area.left + (area.width - width * grid.columns) / 2,
    top: area.top + (area.height - height * grid.decks) / 2,
    width,
    height,
  }
}

pub fn Box.of_place(self, place: Place) -> Box {
  Box {
    ..self,
    left: @left + grid.column_of(place) * @width,
    top: @top + grid.deck_of(place) * @height,
  }
}

pub fn Box.bottom(self) -> Int { @top + @height - 1 }

// Writes text in the middle of one of the box's rows.
pub fn Box.put_centered(self, edit frame: Frame, row: Int, text: Str, style: Style) {
  frame.put(@left + (@width - text.char_count()) / 2, row, text, style)
}

pub fn ink(color: u8, background: u8) -> Style {
  Style { color: Color.numbered(color), background: Color.numbered(background) }
}

// Fills a box with a pattern of one-column characters, which shifts along by one in each row.
pub fn Box.fill(self, edit frame: Frame, pattern: Str, style: Style, shift: Int = 0) {
  marks = pattern.char_list()
  for row in 0..@height {
    var text = ""
    for column in 0..@width {
      text.push_char(marks[(column + row + shift).floor_mod(marks.size)])
    }

    frame.put(@left, @top + row, text, style)
  }
}

// `contents` is in kilograms. `turn` counts the turns of an engine's propeller.
pub data Tile { part: Part, contents: Int, has_ladder: Bool, turn: Int = 0 }

// How many of `count` marks it takes to show how full a tile is. Only an empty one shows none.
fn Tile.share_of(self, count: Int) -> Int { (@contents * count).ceil_div(@part.measure * max_fill) }

pub fn draw(edit frame: Frame, box: Box, tile: Tile, sky: u8) {
  match tile.part {
    :hydrogen => draw_cell(edit frame, box, tile, ink(223, sky))
    :helium => draw_cell(edit frame, box, tile, ink(183, sky))
    :ballast => draw_tank(edit frame, box, tile, "≈", "H2O", ink(45, 24))
    :fuel => draw_tank(edit frame, box, tile, "▒", "OIL", ink(214, 58))
    :rack => {
      label = "{tile.share_of(max_fill)}/{max_fill}"
      draw_tank(edit frame, box, tile, "▮", label, ink(157, 22))
    }
    :engine => draw_engine(edit frame, box, tile, sky)
    :walkway => draw_room(edit frame, box, tile, ink(250, 237))
    :cabin => {
      style = ink(229, 94)
      draw_room(edit frame, box, tile, style)
      box.put_centered(
        edit frame,
        box.bottom() - 1,
        if box.width < 7 { "□ □" } else { "□ □ □" },
        style,
      )
    }
    :hold => {
      style = ink(179, 236)
      draw_room(edit frame, box, tile, style)
      draw_crates(edit frame, box, tile.contents / tile.part.measure, style)
    }
  }
}

fn draw_cell(edit frame: Frame, box: Box, tile: Tile, style: Style) {
  inner = box.width - 2
  filled = tile.share_of(inner * box.height)
  skin = if tile.part is :helium { "▓" } else { "█" }
  for row in 0..box.height {
    count = (filled - row * inner).clamp(0, inner)
    (left, right) = match row {
      0 => if box.height > 2 { ("▗", "▖") } else { ("▟", "▙") }
      _ if row == box.height - 1 => if box.height > 2 { ("▝", "▘") } else { ("▜", "▛") }
      else => ("▐", "▌")
    }

    frame.put(
      box.left,
      box.top + row,
      "{left}{skin.repeat(count)}{"░".repeat(inner - count)}{right}",
      style,
    )
  }
}

fn draw_tank(edit frame: Frame, box: Box, tile: Tile, liquid: Str, label: Str, style: Style) {
  inner = box.width - 2
  filled = tile.share_of(inner * (box.height - 1))
  for level in 0..box.height - 1 {
    count = (filled - level * inner).clamp(0, inner)
    frame.put(box.left, box.bottom() - 1 - level, "│{liquid.repeat(count).pad_end(inner)}│", style)
  }

  frame.put(box.left, box.bottom(), "╰{"─".repeat(inner)}╯", style)
  box.put_centered(edit frame, box.bottom(), label, style)
}

fn draw_crates(edit frame: Frame, box: Box, crates: Int, style: Style) {
  per_row = (box.width - 2) / 3
  if crates > per_row * (box.height - 1) or box.height == 2 {
    stack = if crates <= box.width - 2 { "■".repeat(crates) } else { "■×{crates}" }
    return frame.put(box.left + 1, box.bottom() - 1, stack, style)
  }

  for crate in 0..crates {
    frame.put(
      box.left + 1 + 3 * (crate % per_row),
      box.bottom() - 1 - crate / per_row,
      "[x]",
      ink(94, 179),
    )
  }
}

fn draw_engine(edit frame: Frame, box: Box, tile: Tile, sky: u8) {
  style = ink(109, sky)
  blade = ["|", "/", "-", "\\"][tile.turn % 4]
  for row in box.top..box.bottom() { box.put_centered(edit frame, row, " ║║", style) }
  if box.height > 2 {
    frame.put(box.left + 1, box.bottom() - 1, "▗{"▄".repeat(box.width - 4)}▖", style)
  }

  frame.put(box.left, box.bottom(), "{blade}{"█".repeat(box.width - 2)}▶", style)
  box.put_centered(edit frame, box.bottom(), "ENG", ink(16, 109))
}

fn draw_room(edit frame: Frame, box: Box, tile: Tile, style: Style) {
  wall = if tile.part is :walkway { " " } else { "│" }
  for row in box.top..box.bottom() {
    frame.put(box.left, row, "{wall}{" ".repeat(box.width - 2)}{wall}", style)
    if tile.has_ladder { box.put_centered(edit frame, row, "╫", style) }
  }

  if tile.part is :walkway and not tile.has_ladder and box.height > 2 {
    Box { ..box, height: 1 }.fill(edit frame, "\\/", Style { ..style, color: Color.numbered(241) })
  }

  (left, right) = if tile.part is :walkway { ("═", "═") } else { ("╘", "╛") }
  frame.put(box.left, box.bottom(), "{left}{"═".repeat(box.width - 2)}{right}", style)
}

pub fn draw_cursor(edit frame: Frame, box: Box) {
  style = Style { ..ink(16, 118), bold: true }
  for row in box.top..=box.bottom() {
    frame.put(box.left, row, "[", style)
    frame.put(box.left + box.width - 1, row, "]", style)
  }
}
