// The picture of a ship in flight: the sky, the sea, an altimeter and the ship herself.
import extra/tui { Frame, Style }
import /src/forecast { pressure_height }
import /src/grid { Place }
import /src/routes { Weather }
import /src/voyage { Voyage, ticks_to_burn_out }
import ./tiles { Box, Tile, ink }
import ./words

const altimeter_width = 7
const altimeter_top = 2400
const ice_per_mark = 30

// The sea starts to climb the screen below this height, and meets the keel at none.
const spray_height = 400

// The picture leans no further past this pitch, since it would leave the screen.
const steepest_drawn = 160

// One cell of the sky in `spacing` has the mark, and they all move by `across` and `down` each
// tick.
data Sky { color: u8, mark: Str, mark_color: u8, spacing: Int, across: Int, down: Int }

table sky_in(weather: Weather) -> Sky {
  :clear   => Sky { color: 25, mark: "░▒▒░", mark_color: 153, spacing: 170, across: 1, down: 0 }
  :gale    => Sky { color: 23, mark: "──", mark_color: 109, spacing: 30, across: 3, down: 0 }
  :hail    => Sky { color: 238, mark: "°", mark_color: 255, spacing: 14, across: 1, down: 1 }
  :fog     => Sky { color: 60, mark: "·", mark_color: 195, spacing: 7, across: 1, down: 0 }
  :thunder => Sky { color: 233, mark: "/", mark_color: 61, spacing: 11, across: 1, down: 1 }
}

pub fn draw(edit frame: Frame, voyage: Voyage, cursor: Place?) {
  sky = sky_in(voyage.weather())
  draw_sky(edit frame, sky, voyage.tick)

  area = Box {
    left: altimeter_width,
    top: 0,
    width: frame.columns - altimeter_width,
    height: frame.rows,
  }

  first = tiles.first_box(Box { ..area, top: 2, height: area.height - 4 })
  room = area.height - (first.top + grid.decks * first.height)
  draw_sea(edit frame, voyage, room, sky)

  for place in voyage.design.places() {
    draw_compartment(edit frame, leaning(first, place, voyage.pitch), voyage, place, sky.color)
  }

  if cursor is some(place) {
    tiles.draw_cursor(edit frame, leaning(first, place, voyage.pitch))
  }

  draw_altimeter(edit frame, voyage)

  // The instruments have no room for this, and she never leans into the sky amidships.
  if voyage.design.has_racks() {
    reading = " Bottled gas {words.kilograms(voyage.bottled_gas())} "
    area.put_centered(edit frame, area.top, reading, Style { ..ink(157, 235), bold: true })
  }
}

// Where a compartment goes once its column is raised or lowered to show the pitch.
fn leaning(first: Box, place: Place, pitch: Int) -> Box {
  aft_of_middle = F64(grid.columns - 1 - 2 * grid.column_of(place)) / F64(grid.columns - 1)
  lean = F64(pitch.clamp(-steepest_drawn, steepest_drawn)) / F64(steepest_drawn)
  drop =
    (aft_of_middle * lean * (F64(first.top) + 0.4)).round().to_int_clamped(-first.top, first.top)
  box = first.of_place(place)
  Box { ..box, top: box.top + drop }
}

// A number that looks random, and is always the same for one spot.
fn noise(column: Int, row: Int) -> Int {
  mixed = (u64.wrap(column) *% 0x9e3779b97f4a7c15) +% (u64.wrap(row) *% 0xc2b2ae3d27d4eb4f)
  Int(((mixed ^ (mixed >> 29)) *% 0xbf58476d1ce4e5b9) >> 40)
}

fn draw_sky(edit frame: Frame, sky: Sky, tick: Int) {
  style = ink(sky.mark_color, sky.color)
  Box { left: 0, top: 0, width: frame.columns, height: frame.rows }.fill(edit frame, " ", style)
  for row in 0..frame.rows {
    for column in 0..frame.columns {
      if noise(column + tick * sky.across, row - tick * sky.down) % sky.spacing == 0 {
        frame.put(column, row, sky.mark, style)
      }
    }
  }
}

fn draw_sea(edit frame: Frame, voyage: Voyage, room: Int, sky: Sky) {
  depth = 1 + room * max(spray_height - voyage.altitude, 0) / spray_height
  sea = Box { left: 0, top: frame.rows - depth, width: frame.columns, height: depth }
  sea.fill(edit frame, "~    ≈   ~     ", ink(39, 18), shift: voyage.tick)
  waves = if voyage.weather() is :clear | :fog { "▂▂▃▃▃▂▂▂▁▂" } else { "▂▃▅▇▅▃▂▁▂▄▆▄" }
  Box { ..sea, height: 1 }.fill(edit frame, waves, ink(18, sky.color), shift: voyage.tick)

  // The far shore comes into view over the last leg.
  shore =
    frame.columns * (voyage.length() - voyage.distance) / routes.leg_length + frame.columns / 2
  if shore < frame.columns {
    Box { ..sea, left: shore }.fill(edit frame, "█", ink(28, sky.color))
    frame.put(shore + 1, sea.top - 1, "▂▄{"▆".repeat(frame.columns)}", ink(34, sky.color))
  }
}

fn draw_compartment(edit frame: Frame, box: Box, voyage: Voyage, place: Place, sky: u8) {
  part = voyage.design.part_at(place) else return
  load = voyage.hull.loads[place]
  tile = Tile {
    part,
    contents: load.gas + load.water + load.fuel + load.cargo + load.bottled_gas,
    has_ladder: voyage.design.has_ladder(place),
    turn: if voyage.running_engines().has(place) { voyage.tick } else { 0 },
  }

  damage = voyage.damage[place]
  if damage.burnt_out is not none {
    box.fill(edit frame, "x ", ink(244, sky))
  } else if damage.fire is some(fire) {
    draw_fire(edit frame, box, voyage.tick, fire.age * 100 / ticks_to_burn_out(part))
  } else {
    tiles.draw(edit frame, box, tile, sky)
    if part is not :hold and load.cargo > 0 {
      frame.put(box.left + 1, box.bottom() - 1, "■", ink(179, 236))
    }

    if damage.leak is not none {
      draw_alarm(edit frame, box, "LEAK", voyage.tick)
    } else if voyage.tear_at(place) is not none {
      box.put_centered(edit frame, box.bottom(), "TORN", Style { ..ink(231, 88), bold: true })
    }

    if damage.stall is not none { draw_alarm(edit frame, box, "STOP", voyage.tick) }
  }

  frost = "*".repeat(min(load.ice.ceil_div(ice_per_mark), box.width))
  box.put_centered(edit frame, box.top, frost, Style { ..ink(24, 195), bold: true })

  // Each hand is shown by their number, and in green while they're free.
  hands = voyage.crew.filter(hand => hand.place == place).first_items(box.width)
  for at, hand in hands {
    style = Style { ..ink(16, if hand.task is none { 120 } else { 231 }), bold: true }
    column = box.left + (box.width - hands.size + 1) / 2 + at
    frame.put(column, box.bottom(), "{hand.person.number()}", style)
    if box.height > 3 { frame.put(column, box.bottom() - 1, "☺", style) }
  }
}

// The flames redden as the part nears its end.
fn draw_fire(edit frame: Frame, box: Box, tick: Int, percent_burned: Int) {
  style = Style { ..ink(226, if percent_burned < 50 { 166 } else { 160 }), bold: true }
  box.fill(edit frame, "▲^)▲(^▲", style, shift: 3 * tick)
  box.put_centered(edit frame, box.bottom(), "FIRE", style)
}

fn draw_alarm(edit frame: Frame, box: Box, word: Str, tick: Int) {
  style = if tick % 4 < 2 { ink(231, 161) } else { ink(16, 226) }
  box.put_centered(edit frame, box.bottom(), word, Style { ..style, bold: true })
}

// A solid arrow marks the ship's height, and a hollow one the height that she's settling toward.
fn draw_altimeter(edit frame: Frame, voyage: Voyage) {
  scale = ink(250, 235)
  Box { left: 0, top: 0, width: altimeter_width, height: frame.rows }.fill(edit frame, " ", scale)
  for row in 0..frame.rows {
    is_too_high = row < altimeter_row(frame, pressure_height)
    frame.put(
      4,
      row,
      if is_too_high { "╳" } else { "│" },
      if is_too_high { ink(203, 235) } else { scale },
    )
  }

  for height in 0..=pressure_height by 500 {
    frame.put(0, altimeter_row(frame, height), "{"{height}".pad_start(4)}┤", scale)
  }

  frame.put(5, altimeter_row(frame, voyage.settling_height()), "◁", scale)
  frame.put(5, altimeter_row(frame, voyage.altitude), "◀", Style { ..ink(226, 235), bold: true })
}

fn altimeter_row(frame: Frame, height: Int) -> Int {
  (frame.rows - 1) * (altimeter_top - height.clamp(0, altimeter_top)) / altimeter_top
}
