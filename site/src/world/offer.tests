test "every model could take every party when empty, except that a road gang needs four lanes" {
  party = each(Party.all)
  able: List<Model> = if party == :road_gang { [:selkie, :narwhal] } else { Model.all }
  expect party.models() == able
}
