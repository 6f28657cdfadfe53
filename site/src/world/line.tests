import random
import ../rules/ports { Port }
import ../rules/vehicles { Kind }
import ./offer { Occasion }

test "vehicles come to rest nose to tail at the pier, and never overlap on the way" (
  kinds: List<Kind>,
) {
  expect_to_close_up(kinds)
}

test "small gaps don't add up along a very long queue" {
  expect_to_close_up(List.filled(470, Kind.truck))
}

fn expect_to_close_up(kinds: [Kind]) {
  var line = Line(islands.island(:rowan))
  for id, kind in kinds { line.join(Vehicle { id, kind, destination: :gorse }) }

  for _ in 0..300 + kinds.size * 10 {
    line.step(0.1)
    for i in 1..line.waiting.size {
      (ahead, behind) = (line.waiting[i - 1], line.waiting[i])
      expect ahead.along - behind.along > ahead.half_length() + behind.half_length() - 0.01
    }
  }

  last = line.waiting.last() else return
  tail = line.lane.length() - 3 - F32(kinds.sum(kind => kind.meters))
  expect (last.along - last.half_length() - tail).abs() < 0.1
}

fn Line.add(edit self, kind: Kind) {
  @join(Vehicle { id: @waiting.size, kind, destination: :gorse })
}

fn Line.add_party(edit self, occasion: Occasion, place: Size) {
  for k, kind in offer.kinds_of(occasion) {
    @wave_up(Vehicle { id: @waiting.size, kind, destination: :gorse }, place + k)
  }
}

// Whether two vehicles are side by side, or worse.
fn are_abreast(a: Waiting, b: Waiting) -> Bool {
  (a.along - b.along).abs() < a.half_length() + b.half_length() - 0.01
}

// Moves the line on. Nobody jumps, and nobody who's on the queue's side of the road hits another.
fn Line.run(edit self, seconds: F32, step: F32 = 0.1) {
  for _ in 0..(seconds / step).round().to_int_clamped() {
    before = copy @waiting
    @step(step)
    for i, waiting in @waiting {
      expect (waiting.along - before[i].along).abs() < road_speed * step + 0.01
    }

    in_line = @waiting.filter(it => not it.is_passing())
    for i in 1..in_line.size { expect in_line[i].nose() < in_line[i - 1].tail() + 0.01 }
  }
}

fn Line.expect_to_be_settled(self) {
  var place = @lane.length() - 3
  for waiting in @waiting {
    expect waiting.aside == 0 and (waiting.nose() - place).abs() < 0.1
    place -= F32(waiting.vehicle.kind.meters)
  }
}

test "a party drives past on the other side of the road, and hits nobody on the way to its place" {
  var line = Line(islands.island(each(Port.rowan, Port.gorse))), was_abreast = false
  for _ in 0..each(8, 30, 60) { line.add(:car) }
  line.run(each(F32(1), F32(30)))
  line.add_party(each(Occasion.all), each(Size(0), Size(3)))
  step = each(F32(0.1), F32(0.02))
  for _ in 0..(30 / step).round().to_int_clamped() {
    line.run(step, step)
    for passer in line.waiting.filter(it => it.aside > 0) {
      for other in line.waiting {
        if other.vehicle == passer.vehicle or not are_abreast(passer, other) { continue }
        expect passer.is_passing() and other.aside == 0
        expect (line.pose_of(passer).at - line.pose_of(other).at).length() > 2.4
        was_abreast = true
      }
    }
  }

  expect was_abreast
  line.expect_to_be_settled()
}

test "a party that has nobody to pass keeps to the queue's side of the road" {
  var line = Line(islands.island(:rowan))
  line.add(:car)
  line.add_party(:wedding, 1)
  expect line.waiting.all(it => it.aside == 0)
}

test "however parties and others come on each other's heels, all settle nose to tail in order" (
  seed: Int,
) {
  var line = Line(islands.island(:harebell)), rng = random.new(seed)
  for _ in 0..8 {
    for _ in 0..rng.below(6) { line.add(Kind.all[rng.below(5)]) }
    if rng.chance(0.5) {
      line.add_party(Occasion.all[rng.below(4)], Size(rng.below(line.waiting.size + 1)))
    }

    line.run(F32(rng.below(70)) / 10)
  }

  line.run(60)
  line.expect_to_be_settled()
}
