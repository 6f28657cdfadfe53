// The drawn coast. This starts from the smooth coasts in islands.stet, fills in the creases between
// pieces of land, and adds coves.
import shading { Vec2, abs, noise }
import ./islands { Island }

// `green` and `bare` are how far a place is inside the smooth coasts of the islands and of the
// skerries. `coves` is what the ragged edge adds to that.
pub data Ground { green: F32, bare: F32, coves: F32 }

// The land is passed in, since a shader has its own copy.
pub fn Ground.at(place: Vec2, green_land: [Island], skerries: [Island]) -> Ground {
  Ground {
    green: smooth_inland_of(green_land, place),
    bare: smooth_inland_of(skerries, place),
    coves: (noise(place * 0.075) - 0.5) * 5 + (noise(place * 0.21) - 0.5) * 2.2,
  }
}

pub fn Ground.drawn_inland(self) -> F32 { max(@green, @bare) + @coves }

// Roughly how far a place is from the water's edge. It's positive just where land is drawn.
pub fn drawn_inland(place: Vec2) -> F32 {
  Ground.at(place, islands.green_land, islands.skerries).drawn_inland()
}

fn smooth_inland_of(lands: [Island], at: Vec2) -> F32 {
  var farthest: F32 = -200
  for land in lands { farthest = merged(farthest, land.smooth_inland(at)) }

  farthest
}

// The greater of two distances inland, with the crease between them filled in.
pub fn merged(a: F32, b: F32) -> F32 {
  overlap = max(9 - abs(a - b), 0)
  max(a, b) + overlap * overlap / 36
}
