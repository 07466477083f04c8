// The city as it stands today, and what players may add to it.
import random
import server/store
import ./bridges { Bridge }
import ./districts { District, Good, Plot, district_of }
import ./layout { Layout }
import ./players { Coins, Name }
import ./position { Position }
import ./refusal { Refusal }
import ./shops { Shop }
import ./walking { Paths }

pub const max_shops_each = 4
pub const max_bridges_each = 4
pub const festival_price = 50
const town_festivals_each_day = 2

pub type Day = Int where 1 <= it

// Every household of the invited district walks to the plot several times today.
// One with no host is the town's own.
pub data Festival { plot: Plot, guests: District, host: Name? = none }

pub data City {
  day: Day = 1,
  layout: Layout = layout.first(),
  shops: List<Shop> = shops.town_stalls,  // oldest first
  closed_shops: List<Shop> = [],          // those that their keepers closed today, and may reopen
  bridges: List<Bridge> = [],
  festivals: List<Festival> = [],
}

pub City is store.Row {
  version = 2

  fn upgrade(take old: CityV1) -> City {
    CityV1 { day, layout, shops, bridges, festivals } = take old
    numbered = List.filled_by(shops.size, number => Shop { ..shops[number], number })
    City { day, layout, shops: numbered, bridges, festivals }
  }
}

// The city as it was saved before shops had numbers, when only their order gave their ages.
data CityV1 {
  day: Day = 1,
  layout: Layout = layout.first(),
  shops: List<Shop> = shops.town_stalls,
  bridges: List<Bridge> = [],
  festivals: List<Festival> = [],
}

pub CityV1 is store.Row

// An older city has the same shops in the same order, and nothing to reopen.
pub proof fn an_upgrade_keeps_ages(saved: CityV1) {
  spec city = City.upgrade(saved)
  claim city.is_in_order() and city.closed_shops.is_empty() and city.shops.size == saved.shops.size
  claim every at, shop in saved.shops { city.shops[at] == Shop { ..shop, number: at } }
}

pub fn City.paths(self) -> Paths { Paths(Position { layout: @layout, bridges: @bridges }) }

// Nothing is listed twice. A second shop on a plot, or a second bridge between two, would be paid
// for the same trips, and a second invitation would repeat them.
pub spec fn City.is_sound(self) -> Bool {
  has_one_shop_per_plot(@shops)
    and has_no_twin_bridges(@bridges)
    and has_no_twin_festivals(@festivals)
}

spec fn has_one_shop_per_plot(open_shops: [Shop]) -> Bool {
  every plot in 0..districts.plot_count { open_shops.count(shop => shop.plot == plot) <= 1 }
}

pub spec fn has_no_twin_bridges(standing: [Bridge]) -> Bool {
  every a in 0..districts.plot_count {
    every b in 0..districts.plot_count { standing.count(bridge => bridge.joins(a, b)) <= 1 }
  }
}

spec fn has_no_twin_festivals(held: [Festival]) -> Bool {
  every i in 0..held.size {
    every j in 0..i {
      held[i].plot != held[j].plot or held[i].guests != held[j].guests
    }
  }
}

// The open shops are in the order of their numbers, and no closed shop shares its number. So
// there's just one way to list any of them that are open, however they came to be.
pub spec fn City.is_in_order(self) -> Bool {
  every i in 0..@shops.size {
    every j in 0..i { @shops[j].number < @shops[i].number }
  }
    and every i in 0..@closed_shops.size {
      every j in 0..i { @closed_shops[j].number != @closed_shops[i].number }
    }
    and every closed in @closed_shops {
      every shop in @shops { closed.number != shop.number }
    }
}

// Of the shops that a player keeps, only the oldest may have cost less than the full price.
pub spec fn City.has_no_extra_cheap_shop(self) -> Bool {
  every cheap in @shops {
    every other in @shops {
      if cheap.is_cheap and other.owner == cheap.owner { cheap.number <= other.number }
    }
  }
}

pub fn City.has_anything_of(self, player: Name) -> Bool {
  @shops.any(shop => shop.owner == player) or @bridges.any(bridge => bridge.owner == player)
}

// ## Shops

pub fn City.shop_at(self, plot: Plot) -> Shop? { @shops.first_where(shop => shop.plot == plot) }

pub fn City.shop_count(self, player: Name) -> Size { @shops.count(shop => shop.owner == player) }

fn City.check_site(self, plot: Plot, good: Good) {
  if @shop_at(plot) is not none { fail Refusal.plot_taken }
  if not districts.charter_of(plot).trades.has(good) {
    fail Refusal.not_licensed(district_of(plot))
  }
}

// Returns the city as it would be just after this shop had opened, whoever could pay for it.
pub fn City.with_shop(self, shop: Shop) -> City {
  @check_site(shop.plot, shop.good)
  var city = copy self
  city.insert_by_age(shop)
  city
}

fn City.insert_by_age(edit self, shop: Shop) {
  @shops.insert(@shops.find_where(other => other.number > shop.number) else @shops.size, shop)
}

fn City.check_room(self, player: Name, plot: Plot, good: Good) {
  @check_site(plot, good)
  if @shop_count(player) >= max_shops_each { fail Refusal.too_many_shops }
}

// A new shop is newer than the closed ones too, since they may come back.
pub fn City.next_shop_number(self) -> Int {
  ((@shops + @closed_shops).map(shop => shop.number).max() else 0) + 1
}

pub fn City.add_shop(
  edit self,
  player: Name,
  plot: Plot,
  good: Good,
  is_cheap: Bool = false,
) -> Shop {
  @check_room(player, plot, good)
  shop = Shop { plot, good, owner: player, number: @next_shop_number(), is_cheap }
  @closed_shops.retain(closed => closed.plot != plot)
  @shops.push(shop)
  shop
}

// Removes a shop for good.
pub fn City.remove_shop(edit self, player: Name, plot: Plot) -> Shop {
  claim succeeds == (old @shops).any(shop => shop.plot == plot and shop.owner == player)
  claim every shop in old @shops { shop.owner == player or @shops.has(shop) }

  at = @shops.find_where(shop => shop.plot == plot and shop.owner == player)
    else fail Refusal.not_your_shop
  @shops.remove(at)
}

pub fn City.close_shop(edit self, player: Name, plot: Plot) -> Shop {
  shop = @remove_shop(player, plot)
  @closed_shops.push(shop)
  shop
}

pub fn City.reopen_shop(edit self, player: Name, plot: Plot) -> Shop {
  // The open shops are then those that a question about this one supposed, in the same order.
  claim if succeeds { @shops == (old self).with_shop(result).shops }

  at = @closed_shops.find_where(shop => shop.plot == plot and shop.owner == player)
    else fail Refusal.nothing_to_reopen
  shop = @closed_shops[at]
  @check_room(player, plot, shop.good)
  in_the_way = shop.clashes(@shops)
  if not in_the_way.is_empty() {
    fail Refusal.cheap_shop_with_older(in_the_way.map(other => other.plot))
  }

  @closed_shops.remove(at)
  @insert_by_age(shop)
  shop
}

// ## Bridges

// Returns what the bridge costs.
pub fn City.add_bridge(edit self, bridge: Bridge) -> Coins {
  span = bridge.span(@layout) else fail Refusal.cannot_span
  if @bridges.any(other => other.joins(bridge.from, bridge.to)) { fail Refusal.bridged_already }
  if @bridges.count(other => other.owner == bridge.owner) >= max_bridges_each {
    fail Refusal.too_many_bridges
  }

  @bridges.push(bridge)
  bridges.price(span.size)
}

pub fn City.remove_bridge(edit self, player: Name, from: Plot, to: Plot) -> Bridge {
  claim succeeds == (old @bridges).any(bridge => bridge.joins(from, to) and bridge.owner == player)
  claim every bridge in old @bridges { bridge.owner == player or @bridges.has(bridge) }

  at = @bridges.find_where(bridge => bridge.joins(from, to) and bridge.owner == player)
    else fail Refusal.not_your_bridge
  @bridges.remove(at)
}

// ## Festivals

pub fn City.check_festival(self, festival: Festival) {
  if festival.guests == district_of(festival.plot) { fail Refusal.guests_live_here }
  if @festivals.any(other => other.plot == festival.plot) { fail Refusal.festival_already }
}

pub fn City.add_festival(edit self, festival: Festival) {
  host = festival.host else panic("the town's festivals are set at dawn")
  if @shop_at(festival.plot)?.owner != host { fail Refusal.not_your_shop }
  @check_festival(festival)
  @festivals.push(festival)
}

// The town holds its own festivals, so that the pulls keep changing and the city never settles for
// good. They depend only on the day.
pub fn town_festivals(day: Day) -> List<Festival> {
  claim has_no_twin_festivals(result)

  var rng = random.new(day)
  all_districts = List.filled_by(districts.district_count, district => District(district))
  rng.sample(all_districts, town_festivals_each_day).map(guests => {
    host_district =
      (guests + rng.between(1, districts.district_count - 1)) % districts.district_count
    plot = host_district * districts.plots_per_district + rng.below(districts.plots_per_district)
    Festival { plot, guests }
  })
}
