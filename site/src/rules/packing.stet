// Sharing out several vehicles among lanes, by their lengths alone.
import ./vehicles { Kind }

// How many meters of a lane are taken, if each vehicle is given the lane at its place in `lanes`.
pub spec fn share(lane: Int, lanes: [Size], kinds: [Kind]) -> Int {
  claim result >= 0

  if lanes.is_empty() or kinds.is_empty() { return 0 }
  (if lanes[0] == lane { Int(kinds[0].meters) } else { 0 }) + share(lane, lanes[1..], kinds[1..])
}

// Whether each vehicle is given a lane, and no lane is given more than the room that it has.
pub spec fn is_packing(lanes: [Size], kinds: [Kind], room: [Size]) -> Bool {
  lanes.size == kinds.size
    and (every lane in lanes { lane < room.size })
    and every lane in 0..room.size { share(lane, lanes, kinds) <= room[lane] }
}

// The same, with no lanes but these.
pub spec fn is_way(lanes: [Size], kinds: [Kind], room: [Size], choices: [Size]) -> Bool {
  is_packing(lanes, kinds, room) and every lane in lanes { choices.has(lane) }
}

// A lane among `choices` for each vehicle, or none if there's no way to fit them all. Each gets the
// earliest choice that leaves a way for the rest. This may try every way, so it's only for a few
// vehicles.
pub fn pack(kinds: [Kind], room: [Size], choices: [Size]) -> List<Size>? {
  proved require every lane in choices { lane < room.size }
  claim if result is some(found) { is_way(found, kinds, room, choices) }
  claim if result is none {
    every lanes: List<Size> { not is_way(lanes, kinds, room, choices) }
  }

  first = kinds.first() else return []
  for i, lane in choices {
    // No way begins with a lane that has been tried.
    invariant every lanes: List<Size> {
      if is_way(lanes, kinds, room, choices) { not choices[..i].has(lanes[0]) }
    }

    if room[lane] < first.meters { continue }
    var left: List<Size> = room
    left[lane] -= first.meters
    if pack(kinds[1..], left, choices) is some(rest) { return [lane] + rest }
  }

  none
}

// The numbers of this many lanes.
pub fn all_lanes(count: Size) -> List<Size> {
  claim every lane: Size { result.has(lane) == (lane < count) }

  List.filled_by(count, lane => Size(lane))
}

pub fn can_pack(kinds: [Kind], room: [Size]) -> Bool {
  claim result == any lanes: List<Size> { is_packing(lanes, kinds, room) }

  pack(kinds, room, all_lanes(room.size)) is not none
}
