// Where the islands are, and the shapes of their smooth coasts and their roads. Boats steer by the
// smooth coasts. The one that the player sees is more ragged, and is in coast.stet.
import math { pi, tau }
import shading { Vec2, cos, direction, sin, vec2 }
import ../rules/ports { Port }
import ./path { Path, Pose }

// `seed` shapes the coast, and `facing` is the angle at which the pier points out to sea. `hand` is
// 1 if the queue trails away to the right of that, and -1 if it goes to the left.
pub data Island { center: Vec2, radius: F32, seed: F32, facing: F32 = 0, hand: F32 = 1 }

pub table island(port: Port) -> Island {
  :rowan    => Island { center: vec2(-205, -100), radius: 50, seed: 1.0, facing: 0.35, hand: 1 }
  :gorse    => Island { center: vec2(-25, -160), radius: 47, seed: 2.3, facing: 1.25, hand: -1 }
  :harebell => Island { center: vec2(5, 30), radius: 45, seed: 3.9, facing: 3.3, hand: 1 }
  :samphire => Island { center: vec2(-200, 115), radius: 48, seed: 5.2, facing: 0.15, hand: -1 }
  :thrift   => Island { center: vec2(185, -140), radius: 46, seed: 6.1, facing: 2.2, hand: 1 }
  :heather  => Island { center: vec2(245, 50), radius: 52, seed: 7.7, facing: 3.2, hand: -1 }
  :yarrow   => Island { center: vec2(125, 185), radius: 45, seed: 9.4, facing: 3.3, hand: -1 }
}

// Nobody lives on these.
pub const skerries: List<Island> = [
  Island { center: vec2(-290, 15), radius: 13, seed: 0.4 },
  Island { center: vec2(-268, 32), radius: 6, seed: 1.4 },
  Island { center: vec2(-125, -190), radius: 11, seed: 2.9 },
  Island { center: vec2(-142, -203), radius: 5, seed: 3.3 },
  Island { center: vec2(92, -208), radius: 9, seed: 4.6 },
  Island { center: vec2(290, -70), radius: 12, seed: 5.8 },
  Island { center: vec2(308, -92), radius: 5, seed: 6.6 },
  Island { center: vec2(255, 178), radius: 14, seed: 7.1 },
  Island { center: vec2(-85, 205), radius: 12, seed: 8.5 },
  Island { center: vec2(-62, 218), radius: 5, seed: 9.9 },
]

// These join on to the islands, away from the sea lanes, and give each its own outline.
table headlands_of(port: Port) -> List<Island> {
  :rowan    => [
    Island { center: vec2(-258, -118), radius: 22, seed: 0.7 },
    Island { center: vec2(-283, -141), radius: 12, seed: 1.9 },
    Island { center: vec2(-182, -160), radius: 14, seed: 2.6 },
  ]
  :gorse    => [
    Island { center: vec2(24, -190), radius: 19, seed: 3.1 },
    Island { center: vec2(-80, -172), radius: 14, seed: 4.4 },
  ]
  :harebell => [Island { center: vec2(49, 48), radius: 15, seed: 5.0 }]
  :samphire => [
    Island { center: vec2(-236, 160), radius: 21, seed: 6.3 },
    Island { center: vec2(-262, 181), radius: 11, seed: 7.4 },
    Island { center: vec2(-172, 166), radius: 13, seed: 8.0 },
  ]
  :thrift   => [
    Island { center: vec2(232, -172), radius: 20, seed: 8.8 },
    Island { center: vec2(160, -186), radius: 13, seed: 9.1 },
  ]
  :heather  => [
    Island { center: vec2(292, 14), radius: 18, seed: 0.2 },
    Island { center: vec2(284, 102), radius: 15, seed: 1.1 },
  ]
  :yarrow   => [Island { center: vec2(176, 208), radius: 18, seed: 2.2 }]
}

pub const headlands: List<Island> = Port.all.flat_map(port => headlands_of(port))
pub const green_land: List<Island> = Port.all.map(port => island(port)) + headlands
pub const all_land: List<Island> = green_land + skerries

// How far the smooth coast is from the center, at this angle.
pub fn Island.reach(self, angle: F32) -> F32 {
  bays = cos(angle * 2 + @seed * 2.1) * 0.12 + cos(angle * 3 + @seed * 4.7) * 0.08
  @radius * (1 + bays + cos(angle * 5 + @seed * 1.3) * 0.045)
}

// Roughly how far a place is inside the smooth coast. It's negative offshore.
pub fn Island.smooth_inland(self, at: Vec2) -> F32 {
  offset = at - @center
  @reach(offset.y.atan2(offset.x)) - offset.length()
}

// The land that may come within this distance of a place. No reach is a quarter over its radius.
pub fn land_near(place: Vec2, distance: F32) -> List<Island> {
  all_land.filter(land => (land.center - place).length() < land.radius * 1.25 + distance)
}

// How far a place has to be moved out to sea, if at all, to be this far from the smooth coast.
pub fn Island.way_off_smooth_coast(self, place: Vec2, distance: F32) -> Vec2 {
  (place - @center).normalize_or_zero() * max(@smooth_inland(place) + distance, 0)
}

// The island that a place is on, or just off. Its headlands and its pier are part of it.
pub fn port_at(place: Vec2) -> Port? {
  Port.all.first_where(port => {
    from_pier = place - island(port).pier_head().place(-pier_length / 2)
    island(port).smooth_inland(place) > -8
      or headlands_of(port).any(land => land.smooth_inland(place) > -8)
      or from_pier.length() < 11
  })
}

// The place that's a part of a turn round from the pier, and a part of the way out to the coast.
pub fn Island.place(self, turn: F32, outward: F32) -> Vec2 {
  angle = @facing + turn * tau * @hand
  @center + direction(angle) * (@reach(angle) * outward)
}

pub const pier_length: F32 = 13

// The end of the pier, looking out to sea.
pub fn Island.pier_head(self) -> Pose {
  Pose { at: @place(0, 1), heading: direction(@facing) }.moved(pier_length - 4)
}

// One road goes round each island. The village is this far round it, so the way down to the pier,
// where vehicles queue, is much longer than the way back up.
pub const village_turn: F32 = 0.72

fn Island.road_place(self, turn: F32) -> Vec2 {
  @place(turn, 0.66 + sin(turn * pi * 9 + @seed) * 0.075)
}

// The last bend is a wide one, since buses and trucks have to queue round it.
pub fn Island.road_down(self) -> Path {
  bends = List.filled_by(13, k => @road_place(village_turn - F32(k) * 0.049))
  Path.smooth(
    bends + [@place(0.05, 0.56), @place(0, 0.66), @place(0, 1), @pier_head().at],
    passes: 4,
  )
}

pub fn Island.road_up(self) -> Path {
  head = @pier_head().moved(0, -2 * @hand)
  bends = List.filled_by(5, k => @road_place(village_turn + F32(4 - k) * 0.05))
  Path.smooth([head.at, head.place(-pier_length), head.place(-pier_length - 7)] + bends)
}
