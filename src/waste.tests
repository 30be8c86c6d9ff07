// The grams that 8 kg of fuel wastes by the throttle, and by the angle.
fn split(
  throttle: Throttle,
  speed: Size,
  speed_at_cruise: Size,
  speed_in_trim: Size,
) -> (Int, Int) {
  draw = Draw { grams: 8000, throttle, speed, speed_at_cruise, speed_in_trim }
  (draw.grams_beyond_cruise(), draw.grams_lost_to_pitch())
}

test "a throttle is judged by the distance that it made good" {
  expect split(:full, 80, 64, 80) == (3000, 0) and split(:slow, 48, 64, 48) == (-4000, 0)

  // Into a strong wind, full throttle is the thrifty one, and slow may get nowhere.
  expect split(:full, 15, 6, 15) == (-2000, 0) and split(:slow, 0, 6, 0) == (8000, 0)
  expect split(:full, 5, 0, 5) == (0, 0)
}

test "an angle is blamed for its share of what the throttle isn't" {
  expect split(:cruise, 48, 48, 64) == (0, 2000) and split(:cruise, 64, 64, 60) == (0, 0)
  expect split(:full, 60, 48, 80) == (3000, 1250) and split(:slow, 36, 48, 48) == (-4000, 2000)

  // Here she hangs so steeply that the wind holds her still.
  expect split(:cruise, 0, 0, 20) == (0, 8000) and split(:full, 0, 0, 20) == (4000, 4000)
}
