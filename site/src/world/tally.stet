// How well the islands are being served.

pub data Tally { set_out: Int = 0, arrived: Int = 0, stayed_home: Int = 0 }

// How many are waiting, aboard or on the road.
pub fn Tally.traveling(self) -> Int { @set_out - @arrived }
