import ./ports { Port }

pub type Meters = Int where 1 <= it <= 100

// A length is what the vehicle takes up in a lane, with the gap to the next one.
pub table Kind | meters: Meters | fare: Size {
  car          | 4              | 2
  van          | 5              | 3
  camper       | 6              | 3
  bus          | 9              | 5
  truck        | 11             | 6
}

pub data Vehicle { id: Int, kind: Kind, destination: Port }

// Whether these are all bound for one island, as a party's vehicles are.
pub spec fn is_one_trip(vehicles: [Vehicle]) -> Bool {
  every vehicle in vehicles { vehicle.destination == vehicles[0].destination }
}
