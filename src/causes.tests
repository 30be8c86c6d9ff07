// The inquests of keels that orders broke. The helpers that aren't here are in voyage.tests.

// Does this job so many times at each place, a minute apart. Nobody walks, and no fuel is burned.
fn Voyage.stage(edit self, job: crew.Job, places: [Str], times: Int) {
  for place in places {
    for _ in 0..times {
      @tick += ticks_per_minute
      @finish(0, order(job, place))
    }
  }
}

// Skips to the tick in which she swings past 30°.
fn Voyage.skip_to_the_wreck(edit self) {
  @pitch = @hull.balance.trim().sign() * (breaking_pitch - 1)
  @advance()
  expect @ending == :broke_up
}

fn vented_aft() -> Voyage {
  var voyage = calm()
  voyage.stage(:vent, ["B3", "A4", "C4"], 10)
  voyage
}

test "water that was dropped evenly is only blamed for what all the drops did together" {
  var voyage = vented_aft()
  voyage.stage(:drop_water, ["D4", "D11"], 5)
  voyage.skip_to_the_wreck()
  expect voyage.inquest_text().contains("was settling toward 36.1° tail down.")
  expect voyage.why() == [
    "0:01 You had gas vented 30 times, from 0:01 to 0:30. +36.1°",
    "0:31 You had water dropped 10 times, from 0:31 to 0:40. +1.5°",
  ]
}

test "drops that together helped her have no line" {
  var voyage = vented_aft()
  voyage.stage(:drop_water, ["D4", "D4", "D11"], 1)
  voyage.skip_to_the_wreck()
  expect voyage.inquest_text().contains("was settling toward 32.2° tail down.")
  expect voyage.why() == ["0:01 You had gas vented 30 times, from 0:01 to 0:30. +35.0°"]
}

test "a lone drop that helped to snap her keel is told in full" {
  var voyage = vented_aft()
  voyage.stage(:drop_water, ["D11"], 1)
  voyage.skip_to_the_wreck()
  expect voyage.inquest_text().contains("was settling toward 37.4° tail down.")
  expect voyage.why() == [
    "0:01 You had gas vented 30 times, from 0:01 to 0:30. +34.8°",
    "0:31 You had Ada drop 200 kg of water from D11. +2.8°",
  ]
}
