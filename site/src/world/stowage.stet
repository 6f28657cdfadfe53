// Where each vehicle stands on a deck.
import ../chart/path { Pose }
import ../rules/lane { End, Rider }
import ./ferry { Ferry }

// `ahead` and `right` are measured from the middle of the deck, toward the bow and to starboard.
pub data Spot { rider: Rider, ahead: F32, right: F32 }

// Vehicles close up toward the end that's away from the ramp, which leaves the free space by it.
pub fn spots(ferry: Ferry) -> List<Spot> {
  claim result.map(spot => spot.rider) == ferry.deck.riders()
  claim every lane in ferry.deck.lanes {
    every rider in lane.riders { result.any(spot => spot.rider == rider) }
  }

  hull = ferry.hull()
  var found = List<Spot>()
  for i, lane in ferry.deck.lanes {
    invariant found.map(spot => spot.rider) == ferry.deck.lanes[..i].flat_map(it => it.riders)

    spec before = found.map(spot => spot.rider)
    slack = ferry.slack[i]
    gap_at_bow = if ferry.deck.ramp() == :stern { slack } else { F32(lane.free_meters()) - slack }
    var edge = F32(lane.length) - hull.deck_length / 2 - gap_at_bow
    for k, rider in lane.riders {
      invariant found.map(spot => spot.rider) == before + lane.riders[..k]

      found.push(Spot { rider, ahead: edge - F32(rider.meters()) / 2, right: hull.lane_offset(i) })
      edge -= F32(rider.meters())
    }
  }

  found
}

// A vehicle faces away from the ramp that it came in by.
pub fn Spot.pose(self, boat: Pose) -> Pose {
  pose = boat.moved(@ahead, @right)
  if @rider.entry == :stern { pose } else { pose.reversed() }
}

// How far the spot is from one end, compared with the others.
pub fn Spot.depth(self, end: End) -> F32 {
  if end == :stern { @ahead } else { -@ahead }
}
