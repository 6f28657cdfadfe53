const funfair: List<Kind> = [:truck, :truck, :camper, :camper, :van]

test "a way is found even if the first lanes that fit lead nowhere" {
  expect pack(funfair, [11, 16, 12], [2, 1, 0]) == [1, 0, 2, 2, 1]
}

test "each vehicle gets the first choice that leaves a way for the rest" {
  expect pack([:bus, :car, :car, :car], [20, 20, 20], [1, 2, 0]) == [1, 1, 1, 2]
}

expect not can_pack(funfair, [11, 15, 12])
expect not can_pack([:truck; 4], [20, 20, 20])
expect can_pack([], []) and not can_pack([:car], [])

type Few = List<Kind> where it.size <= 5
type Gap = Int where 0 <= it <= 29

// Counts through every way to give out three lanes, as the digits of a number.
fn has_some_way(kinds: [Kind], room: [Size]) -> Bool {
  for way in 0..Int(3).pow(kinds.size) {
    var used = [0, 0, 0]
    for i, kind in kinds { used[way / Int(3).pow(i) % 3] += kind.meters }
    if used[0] <= room[0] and used[1] <= room[1] and used[2] <= room[2] { return true }
  }

  false
}

test "vehicles can be packed just when trying every way finds one" (
  kinds: Few,
  gaps: (Gap, Gap, Gap),
) {
  room: List<Size> = [gaps.0, gaps.1, gaps.2]
  expect can_pack(kinds, room) == has_some_way(kinds, room)
}
