// Every screen gets its trims and tilts from `degrees`.
test "an angle reads as its true number up to 90.0°, and as over 90° beyond" (drawn: i16) {
  for tenths in [Int(drawn), Int(drawn) % 1000, 900, 901, -900, -901] {
    words = degrees(tenths)
    if tenths.abs() > 900 {
      expect words == "over 90°"
    } else {
      expect words.trim_suffix("°").to_float() == F64(tenths.abs()) / 10.0
    }
  }
}

expect trim(900) == "90.0° tail down" and trim(-900) == "90.0° nose down"
expect trim(901) == "over 90° tail down" and trim(-901) == "over 90° nose down"
expect tilt(900) == "+90.0°" and tilt(901) == "over 90°"
