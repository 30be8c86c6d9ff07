// Numbers as the player reads them.
import /src/voyage { ticks_per_minute }

// In tenths of a degree. The formula for trim has no limit, but no ship can hang further than this.
const right_angle = 900

pub fn meters(height: Int) -> Text { "{height.with_commas()} m" }

pub fn kilograms(weight: Int) -> Text { "{weight.with_commas()} kg" }

pub fn pounds(money: Int) -> Text { "£{money.with_commas()}" }

fn degrees(tenths: Int) -> Text {
  if tenths.abs() > right_angle { "over 90°" } else { "{tenths.abs() / 10}.{tenths.abs() % 10}°" }
}

// What a cause added to her angle.
pub fn tilt(tenths: Int) -> Text {
  if tenths > right_angle { degrees(tenths) } else { "+{degrees(tenths)}" }
}

pub fn trim(tenths: Int) -> Text {
  match tenths.sign() {
    0 => "level"
    1 => "{degrees(tenths)} tail down"
    else => "{degrees(tenths)} nose down"
  }
}

pub fn hours(minutes: Int) -> Text { "{minutes / 60}:{(minutes % 60).zero_pad(2)}" }

// The time since the ship cast off.
pub fn clock(tick: Int) -> Text { hours(tick / ticks_per_minute) }

expect trim(0) == "level" and trim(5) == "0.5° tail down" and trim(-123) == "12.3° nose down"
expect hours(125) == "2:05"
