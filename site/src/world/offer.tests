test "every model could take every party when empty, except that a road gang needs four lanes" {
  occasion = each(Occasion.all)
  able: List<Model> = if occasion == :road_gang { [:selkie, :narwhal] } else { Model.all }
  expect occasion.models() == able
}
