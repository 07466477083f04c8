// Opening, closing and reopening shops.
part of city

pub const max_shops_each = 4

pub fn City.shop_at(self, plot: Plot) -> Shop? { @shops.first_where(shop => shop.plot == plot) }

pub fn City.shop_count(self, player: Name) -> Size { @shops.count(shop => shop.owner == player) }

fn City.check_site(self, plot: Plot, good: Good) {
  if @shop_at(plot) is not none { fail Refusal.plot_taken }
  if not districts.charter_of(plot).trades.has(good) {
    fail Refusal.not_licensed(district_of(plot))
  }
}

// Returns the city as it would be just after this shop had opened, whoever could pay for it.
pub fn City.with_shop(self, shop: Shop) -> City {
  @check_site(shop.plot, shop.good)
  var city = copy self
  city.insert_by_age(shop)
  city
}

fn City.insert_by_age(edit self, shop: Shop) {
  @shops.insert(@shops.find_where(other => other.age_rank > shop.age_rank) else @shops.size, shop)
}

fn City.check_room(self, player: Name, plot: Plot, good: Good) {
  @check_site(plot, good)
  if @shop_count(player) >= max_shops_each { fail Refusal.too_many_shops }
}

// A new shop is newer than the closed ones too, since they may come back.
pub fn City.next_age_rank(self) -> Int {
  ((@shops + @closed_shops).map(shop => shop.age_rank).max() else 0) + 1
}

pub fn City.add_shop(
  edit self,
  player: Name,
  plot: Plot,
  good: Good,
  is_cheap: Bool = false,
) -> Shop {
  @check_room(player, plot, good)
  shop = Shop { plot, good, owner: player, age_rank: @next_age_rank(), is_cheap }
  @closed_shops.retain(closed => closed.plot != plot)
  @shops.push(shop)
  shop
}

// Removes a shop for good.
pub fn City.remove_shop(edit self, player: Name, plot: Plot) -> Shop {
  claim succeeds == (old @shops).any(shop => shop.plot == plot and shop.owner == player)
  claim every shop in old @shops { shop.owner == player or @shops.has(shop) }

  at = @shops.find_where(shop => shop.plot == plot and shop.owner == player)
    else fail Refusal.not_your_shop
  @shops.remove(at)
}

pub fn City.close_shop(edit self, player: Name, plot: Plot) -> Shop {
  shop = @remove_shop(player, plot)
  @closed_shops.push(shop)
  shop
}

pub fn City.reopen_shop(edit self, player: Name, plot: Plot) -> Shop {
  // The open shops are then those that a question about this one supposed, in the same order.
  claim if succeeds { @shops == (old self).with_shop(result).shops }

  at = @closed_shops.find_where(shop => shop.plot == plot and shop.owner == player)
    else fail Refusal.nothing_to_reopen
  shop = @closed_shops[at]
  @check_room(player, plot, shop.good)
  in_the_way = shop.clashes(@shops)
  if not in_the_way.is_empty() {
    fail Refusal.cheap_shop_with_older(in_the_way.map(other => other.plot))
  }

  @closed_shops.remove(at)
  @insert_by_age(shop)
  shop
}
