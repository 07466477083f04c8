test "the town sends two districts to festivals on other rafts" (day: Day) {
  [first, second] = town_festivals(day) else panic("there should be two")
  expect first.guests != second.guests
  expect first.guests != district_of(first.plot) and second.guests != district_of(second.plot)
}
