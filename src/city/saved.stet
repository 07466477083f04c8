// How the city is saved, and how one that an older build saved is read.
part of city

pub City is store.Row {
  version = 3

  fn upgrade(take old: CityV2) -> City {
    CityV2 { day, layout, shops, closed_shops, bridges, festivals } = take old
    City { day, position: Position { layout, bridges }, shops, closed_shops, festivals }
  }
}

// The city as it was saved before its rafts and bridges were kept together.
data CityV2 {
  day: Day = 1,
  layout: Layout = layout.first(),
  shops: List<Shop> = shops.town_stalls,
  closed_shops: List<Shop> = [],
  bridges: List<Bridge> = [],
  festivals: List<Festival> = [],
}

pub CityV2 is store.Row {
  version = 2

  fn upgrade(take old: CityV1) -> CityV2 {
    CityV1 { day, layout, shops, bridges, festivals } = take old
    ranked = List.filled_by(shops.size, age_rank => Shop { ..shops[age_rank], age_rank })
    CityV2 { day, layout, shops: ranked, bridges, festivals }
  }
}

// The city as it was saved before shops had age ranks, when only their order gave their ages.
data CityV1 {
  day: Day = 1,
  layout: Layout = layout.first(),
  shops: List<Shop> = shops.town_stalls,
  bridges: List<Bridge> = [],
  festivals: List<Festival> = [],
}

pub CityV1 is store.Row

pub proof fn an_upgrade_loses_nothing(saved: CityV2) {
  spec city = City.upgrade(saved)
  claim city.day == saved.day and city.festivals == saved.festivals
  claim city.position.layout == saved.layout and city.position.bridges == saved.bridges
  claim city.shops == saved.shops and city.closed_shops == saved.closed_shops
}

// The oldest kind of city has the same shops in the same order, and nothing to reopen.
pub proof fn an_upgrade_keeps_ages(saved: CityV1) {
  spec city = City.upgrade(CityV2.upgrade(saved))
  claim city.has_shops_in_age_order()
    and city.closed_shops.is_empty()
    and city.shops.size == saved.shops.size
  claim every at, shop in saved.shops { city.shops[at] == Shop { ..shop, age_rank: at } }
}
