import ../rules/vehicles { Kind }

test "vehicles come to rest nose to tail at the pier, and never overlap on the way" (
  kinds: List<Kind>,
) {
  expect_to_close_up(kinds)
}

test "small gaps don't add up along a very long queue" {
  expect_to_close_up(List.filled(470, Kind.truck))
}

fn expect_to_close_up(kinds: [Kind]) {
  var line = Line(islands.island(:rowan))
  for id, kind in kinds { line.join(Vehicle { id, kind, destination: :gorse }) }

  for _ in 0..300 + kinds.size * 10 {
    line.step(0.1)
    for i in 1..line.waiting.size {
      (ahead, behind) = (line.waiting[i - 1], line.waiting[i])
      expect ahead.along - behind.along > ahead.half_length() + behind.half_length() - 0.01
    }
  }

  last = line.waiting.last() else return
  tail = line.lane.length() - 3 - F32(kinds.sum(kind => kind.meters))
  expect (last.along - last.half_length() - tail).abs() < 0.1
}
