// The courses that boats steer between piers.
import shading { Vec2, saturate }
import ../rules/ports { Port }
import ./islands { Island }
import ./path { Path }

// A course runs straight out from a pier before it bends, so that boats lie square to it.
const straight_run: F32 = 17
const turning_room: F32 = 56

// The course from one pier head to another. It keeps to the right, so that boats which are going
// opposite ways pass clear of each other.
pub fn course(from: Port, to: Port) -> Path {
  require from != to

  (start, end) = (islands.island(from).pier_head(), islands.island(to).pier_head())
  (offing, landfall) = (start.place(turning_room), end.place(turning_room))
  right = (landfall - offing).normalize_or_zero().perpendicular()
  between = match way_round(offing, landfall, 3) {
    [] => [offing.mix(landfall, 0.5) + right * 13]
    detour => detour
  }

  Path.smooth(
    [start.at, start.place(straight_run), offing]
      + between
      + [landfall, end.place(straight_run), end.at],
    passes: 4,
  )
}

// The corners that take a straight line round the islands in its way, if there are any.
fn way_round(from: Vec2, to: Vec2, depth: Int) -> List<Vec2> {
  if depth == 0 { return [] }
  for land in islands.green_land {
    along = saturate((land.center - from).dot(to - from) / (to - from).length_squared())
    nearest = from.mix(to, along)
    if land.smooth_inland(nearest) > -20 and 0 < along < 1 {
      corner = clear_of(land, nearest)
      return way_round(from, corner, depth - 1) + [corner] + way_round(corner, to, depth - 1)
    }
  }

  []
}

// A place well offshore, on the same side of the island as `near`.
fn clear_of(land: Island, near: Vec2) -> Vec2 {
  land.center + (near - land.center).normalize_or_zero() * (land.radius + 48)
}
