import ./ports { Port }

pub type Meters = Int where 1 <= it <= 100

// A length is what the vehicle takes up in a lane, with the gap to the next one.
pub table Kind | meters: Meters {
  car          | 4
  van          | 5
  camper       | 6
  bus          | 9
  truck        | 11
}

pub data Vehicle { id: Int, kind: Kind, destination: Port }
