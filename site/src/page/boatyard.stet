// The boats that are for sale.
import ../rules/models { Model, Ramps }
import ../world/fleet
import ./deck_plan { DeckPlan }
import ./session

table describe(ramps: Ramps) -> Str {
  :one_end   => "One ramp, backs in"
  :both_ends => "Two ramps, quicker"
}

pub view Boatyard(on.choose: Model) {
  live is_full = session.world.fleet.ferries.size >= fleet.most_boats

  <div class="boatyard">
    for model in Model.all {
      <button
        aria-label={model.title}
        disabled={not session.world.fleet.can_buy(model)}
        on.click={on.choose(model)}
      >
        <DeckPlan model={model} tiles={[]} label="{models.lane_lengths(model).size} lanes"/>
        <strong>"{model.title}, {models.lane_lengths(model).size} lanes"</strong>
        <span class="lanes">
          "{models.lane_lengths(model).map(length => "{length}").join(", ")} m"
        </span>
        <small>{describe(model.ramps)}</small>
        <span>"{model.price} coins"</span>
      </button>
    }
  </div>
  if @is_full {
    <p>"There's only room for {fleet.most_boats} boats. Sell one to buy another."</p>
  }
}
