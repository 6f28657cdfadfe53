// One lane of a car deck. Nobody can overtake in it, so the order of parking decides who can leave.
import ./ports { Port }
import ./vehicles { Meters, Vehicle }

pub type End = bow | stern

// A boat numbers its calls as it makes them. A rider leaves at the call with this number, which is
// at `port`, by the ramp at `exit`. That's its destination, or else a port where it changes boats.
// It came aboard by the ramp at `entry`.
pub data Rider { vehicle: Vehicle, port: Port, call: Size, entry: End, exit: End }

pub fn Rider.meters(self) -> Int { @vehicle.kind.meters }

// Whether one of two riders in a lane is still aboard, and in the way, when the other has to leave.
pub fn is_trap(fore: Rider, aft: Rider) -> Bool {
  match (fore.exit, aft.exit) {
    (:bow, :bow) => aft.call < fore.call
    (:stern, :stern) => fore.call < aft.call
    (:stern, :bow) => true
    (:bow, :stern) => false
  }
}

// Whether another vehicle is out of a rider's way in time: it has left at an earlier call, or else
// it drives off ahead of them by the same ramp.
spec fn makes_way(other: Rider, rider: Rider) -> Bool {
  other.call < rider.call or (other.call == rider.call and other.exit == rider.exit)
}

// Whether riders who are parked in this order, from the bow, each have a clear run to their ramp.
// This is the rule itself, and `is_trap` is proved against it, so it mustn't use that.
pub spec fn can_all_leave(riders: [Rider]) -> Bool {
  opaque

  every i, rider in riders {
    match rider.exit {
      :bow => every fore in 0..i { makes_way(riders[fore], rider) }
      :stern => every aft in i + 1..riders.size { makes_way(riders[aft], rider) }
    }
  }
}

// The riders are listed from the bow to the stern.
pub type Lane { pub readonly length: Meters, pub readonly riders: List<Rider> = [] }
  // The vehicles in a lane never exceed its length.
  claim @riders.sum(rider => rider.meters()) <= @length
  // Nobody is parked where they would block another from leaving.
  claim every aft in 0..@riders.size {
    every fore in 0..aft { not is_trap(@riders[fore], @riders[aft]) }
  }
  claim can_all_leave(@riders)

pub fn Lane.new(length: Meters) -> Lane { Lane { length } }

pub fn Lane.free_meters(self) -> Int {
  claim result == @length - @riders.sum(rider => rider.vehicle.kind.meters)

  @length - @riders.sum(rider => rider.meters())
}

// Who would be in the lane, from the bow, once this rider had driven on at this end.
pub spec fn Lane.with_rider(self, rider: Rider, ramp: End) -> [Rider] {
  if ramp == :bow { [rider] + @riders } else { @riders + [rider] }
}

// Whether a rider who drove on at this end would be clear of all who are in the lane already.
pub fn Lane.admits(self, rider: Rider, ramp: End) -> Bool {
  // The check is no stricter than it needs to be, and no looser.
  claim result == can_all_leave(@with_rider(rider, ramp))

  match ramp {
    :bow => @riders.all(other => not is_trap(rider, other))
    :stern => @riders.all(other => not is_trap(other, rider))
  }
}

// Riders who are parked in this order, from the bow, never trap each other: first those who leave
// by the bow, soonest first, and then those who leave by the stern, soonest last.
pub fn Rider.rank(self) -> Int {
  match @exit {
    :bow => @call - Int.max_value()
    :stern => -@call
  }
}

// Parks the boarders in port order, between the ramp and those who are aboard already.
pub fn Lane.take_on(edit self, take boarders: List<Rider>, ramp: End) {
  proved require boarders.sum(rider => rider.meters()) <= @free_meters()
  proved require every rider in boarders { @admits(rider, ramp) }
  claim @length == old @length
  claim is_permutation(@riders, old @riders + old boarders)
  claim if ramp == :stern { @riders[..old @riders.size] == old @riders }
  claim if ramp == :bow { @riders[old boarders.size..] == old @riders }

  boarders.sort_by(rider => rider.rank())
  @riders = if ramp == :bow { boarders + @riders } else { @riders + boarders }
}

// Lets riders off for as long as the one who's nearest to the ramp is due, and returns them in the
// lane's order. That's all it takes for everyone who's due to get ashore.
pub fn Lane.drive_off(edit self, call: Size, ramp: End) -> List<Rider> {
  proved require every rider in @riders {
    rider.call > call or (rider.call == call and rider.exit == ramp)
  }

  claim @length == old @length
  claim old @riders == if ramp == :bow { result + @riders } else { @riders + result }
  claim every rider in result { rider.call == call }
  claim every rider in @riders { rider.call > call }

  cut = match ramp {
    :bow => @riders.find_where(rider => rider.call != call) else @riders.size
    :stern => (@riders.find_last_where(rider => rider.call != call) else -1) + 1
  }

  fore: List<Rider> = @riders[..cut]
  aft: List<Rider> = @riders[cut..]
  @riders = if ramp == :bow { aft } else { fore }
  if ramp == :bow { fore } else { aft }
}
