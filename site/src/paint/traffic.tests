import ../rules/vehicles { Vehicle }

// The colors of the strokes that a badge adds to a car, on top of its disc and the disc's shadow.
fn strokes(refusal: Refusal) -> List<Rgb> {
  pose = Pose { at: vec2(0, 0), heading: vec2(1, 0) }
  car = Sighting { vehicle: Vehicle { id: 1, kind: :car, destination: :gorse }, pose }
  plain = sketch_of([car])
  sketch_of([Sighting { ..car, refusal }])[plain.size + 2..].map(shape => shape.color.rgb())
}

test "a badge is one dark bar for a lack of room, and a red cross for a trap" {
  expect strokes(:no_room) == [glass]
  expect strokes(:would_trap) == [warning, warning]
}

test "a party's ring goes under everything else, and changes nothing on top of it" {
  pose = Pose { at: vec2(0, 0), heading: vec2(1, 0) }
  car = Sighting { vehicle: Vehicle { id: 1, kind: :car, destination: :gorse }, pose }
  refused = Sighting { ..car, changes_at: :rowan, refusal: :no_room }
  ringed = sketch_of([car, Sighting { ..refused, is_in_party: true }])
  expect ringed[0].color.rgb() == colors.charter and ringed[2..] == sketch_of([car, refused])
}
