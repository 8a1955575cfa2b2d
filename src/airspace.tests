fn sectors_at(east: Int, north: Int, level: Int) -> List<Sector> {
  Sector.all.filter(sector => sector.volume().has(Point { east, north, level }))
}

test "a point on a border belongs to the sector that's east, north or above" {
  expect sectors_at(100, 80, 245) == [:north_high]
  expect sectors_at(100, 79, 244) == [:south_low]
  expect sectors_at(99, 80, 245) == [:west_high]
  expect sectors_at(240, 80, 245).is_empty()
}

test "each combined block has the sectors that its name says" {
  (block, codes) = each(
    (Block.whole, "WH WL NH NL SH SL"),
    (Block.northwest, "WH WL NH NL"),
    (Block.east, "NH NL SH SL"),
    (Block.west, "WH WL"),
    (Block.north, "NH NL"),
    (Block.south, "SH SL"),
  )
  expect Sector.all.filter(sector => block.has(sector)).map(sector => sector.code).join(" ")
    == codes
}

test "a grouping is named after its blocks, and needs a controller for each" {
  expect Grouping.west_layers_apart.title() == "WH/WL/EAST"
  expect Grouping.west_layers_apart.controllers() == 3
  expect Grouping.west_layers_apart.block_of(:south_high) == :east
}

test "the groupings all differ, and are in order of the controllers that they need" {
  expect Set.of(Grouping.all.map(grouping => grouping.title())).size == Grouping.all.size
  expect Grouping.all.map(grouping => grouping.controllers()).is_sorted()
}
