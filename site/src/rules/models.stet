// The boats that can be bought.
import ./lane { End }
import ./vehicles { Meters }

pub type Ramps = one_end | both_ends

pub table Model | title: Str | ramps: Ramps | price: Size {
  puffin        | "Puffin"   | :one_end     | 120
  otter         | "Otter"    | :both_ends   | 180
  selkie        | "Selkie"   | :one_end     | 320
  narwhal       | "Narwhal"  | :both_ends   | 480
}

// A boat with one ramp has a pointed bow, which shortens its outer lanes.
pub table lane_lengths(model: Model) -> List<Meters> {
  :puffin  => [15, 19, 15]
  :otter   => [20, 20, 20]
  :selkie  => [24, 29, 29, 24]
  :narwhal => [28, 28, 28, 28, 28]
}

// The end that's at the pier at a boat's call with this number. A boat with one ramp always turns
// and backs in. A boat with two never turns, so it comes in with each end by turns.
pub fn Ramps.end_at(self, call: Int) -> End {
  if self == :both_ends and call % 2 == 1 { :bow } else { :stern }
}
