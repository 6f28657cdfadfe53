// What a charter can be for. Its occasion sets the fee, and the kinds of vehicle in its party.
import ../rules/models { Model }
import ../rules/packing
import ../rules/ports { Port }
import ../rules/vehicles { Kind }

pub table Occasion | title: Str   | fee: Size {
  wedding          | "Wedding"    | 80
  sheep_sale       | "Sheep sale" | 120
  funfair          | "Funfair"    | 160
  road_gang        | "Road gang"  | 200
}

pub table kinds_of(occasion: Occasion) -> List<Kind> {
  :wedding    => [:bus, :car, :car, :car]
  :sheep_sale => [:truck, :truck, :truck]
  :funfair    => [:truck, :truck, :camper, :camper, :van]
  :road_gang  => [:truck, :truck, :truck, :truck]
}

// The models that could take the occasion's whole party when they're empty.
pub fn Occasion.models(self) -> List<Model> {
  Model.all.filter(model => {
    packing.can_pack(kinds_of(self), models.lane_lengths(model).map(length => Size(length)))
  })
}

// There's at most one offer on any `day`.
pub data Offer { day: Int, occasion: Occasion, from: Port, to: Port }
