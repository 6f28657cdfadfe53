test "noon is white, dusk is warm, and midnight is dark blue but not black" {
  (day, dusk, night) = (sky_at(12), sky_at(18.5), sky_at(0))
  expect day.r == 1 and day.b > 0.95
  expect dusk.r > dusk.b + 0.15
  expect 0.05 < night.r < night.b < 0.5
}

fn sky_at(hour: F32) -> Rgb { sky(Date { day: 1, hour }) }
