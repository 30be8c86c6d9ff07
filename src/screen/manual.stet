// The pages that ? shows.
import extra/term_ui as ui
import /src/crew { Person }
import /src/design { Part }
import /src/routes { Weather }
import ./styles
import ./words

const hangar_keys: List<(Text, Text)> = [
  ("arrows", "move the cursor"),
  ("x", "remove the part, for a full refund"),
  ("+ -", "more or less gas, water, fuel, cargo or bottles"),
  ("u n", "undo, or clear the whole plan"),
  ("r", "the next route. Each crossing opens another"),
  ("s o", "save this design, or open a design or a voyage"),
  ("enter", "cast off"),
  ("q", "quit. The game is kept for next time"),
]

const flight_keys: List<(Text, Text)> = [
  ("p f i m", "patch a leak, fight a fire, chip ice, mend an engine"),
  ("v d j", "vent gas to sink, or drop water or jettison a crate to rise"),
  ("x", "drain up to 150 kg of fuel to rise. Leave enough to land on"),
  (
    "t",
    "top up a hydrogen cell from a rack, by up to 200 kg. One that leaked empty needs a patch first",
  ),
  ("< >", "carry a crate aft or forward. The , and . keys do too"),
  ("g", "send a hand to stand at the cursor"),
  ("1-8", "recall that hand from their job"),
  ("+ -", "throttle. Slow saves fuel, and full can set engines alight"),
  ("arrows tab", "move the cursor, or jump it to the next trouble"),
  ("space", "pause. You can still give orders"),
  ("l s o q", "read the log, save the voyage, open one, or quit"),
]

table threat_of(weather: Weather) -> Str {
  :clear   => "a tailwind, and a chance to melt ice"
  :gale    => "a strong headwind, downdrafts, and gusts that tear any cell"
  :hail    => "tears the cells that are open to the sky"
  :fog     => "ices the hull and stalls engines, above 400 m"
  :thunder => "downdrafts, and lightning, twice as often above 1,200 m"
}

pub fn show_hangar_page() {
  paragraph(
    "Put gas above the weight, and line up ▲ with ▼ to fly level. The crew walk through walkways, cabins and holds, and work on whatever those touch. Give them two ways round, for fire will block one."
  )
  for part in Part.all {
    entry(
      "{part.key}",
      "{part.title.pad_end(14)}{words.pounds(part.price).pad_start(4)}{words.kilograms(part.frame).pad_start(8)}",
    )
  }

  for (key, action) in hangar_keys { entry(key, action) }
  ui.separator()
  ui.text(
    "A rack holds up to five bottles, for topping up gas cells in flight. Each weighs 30 kg, full or empty, and has hydrogen for 200 kg of lift. Nobody can walk through a rack. One that burns for 15 minutes bursts, if it has gas, and sets fire to what's beside it."
  )
}

pub fn show_flight_page() {
  paragraph(
    "Stay out of the sea, under 2,000 m and within 30° of level, with an engine running. An order is for the cursor's place if it fits there, and otherwise for the place that needs it most."
  )
  for (key, action) in flight_keys { entry(key, action) }
  ui.separator()
  for weather in Weather.all {
    entry("{weather.mark}", "{weather.title}: {threat_of(weather)}")
  }

  ui.separator()
  for person in Person.all {
    gait = match person.pace {
      2 => "quick"
      3 => "steady"
      else => "slow"
    }

    entry(
      "{person.number()} {person.title}",
      "{gait} on foot, and takes half the time to {person.knack.action.trim_suffix(" at")}",
    )
  }
}

fn paragraph(text: Str) {
  ui.text(text)
  ui.separator()
}

fn entry(key: Str, meaning: Str) {
  ui.row(() => {
    ui.label(key, style: styles.key_style, width: :fixed(11))
    ui.text(meaning, width: :fill)
  })
}
