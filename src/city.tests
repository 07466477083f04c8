import ./helpers { bridge }

test "the town sends two districts to festivals on other rafts" (day: Day) {
  [first, second] = town_festivals(day) else panic("there should be two")
  expect first.guests != second.guests
  expect first.guests != district_of(first.plot) and second.guests != district_of(second.plot)
}

test "an older city's shops are ranked in their order, and a new shop comes after them all" {
  saved = [Shop { plot: 53, good: :tea, owner: "bo" }, Shop { plot: 3, good: :silk, owner: "ann" }]
  var city = City.upgrade(CityV2.upgrade(CityV1 { day: 7, shops: saved }))
  _ = city.add_shop("ann", 0, :tea)
  expect city.day == 7
  expect city.shops.map(shop => (Int(shop.plot), shop.age_rank)) == [(53, 0), (3, 1), (0, 2)]
}

test "an older city keeps its rafts, bridges and festivals" {
  moved = layout.first().shifted(0, -1, 0) else panic("A still touches E")
  position = Position { layout: moved, bridges: [bridge("A8", "B1"), bridge("F3", "G1", "bo")] }
  saved = CityV1 { layout: moved, bridges: position.bridges, festivals: town_festivals(2) }
  expect City.upgrade(CityV2.upgrade(saved)) == City { position, festivals: town_festivals(2) }
}
