// What's true of a new city, and is proved to stay true through every change that's saved.
part of city

// Each invariant that held before a change still holds.
pub spec fn City.keeps_invariants(self, was: City) -> Bool {
  (@has_no_duplicates() or not was.has_no_duplicates())
    and (@has_shops_in_age_order() or not was.has_shops_in_age_order())
    and (@has_no_extra_cheap_shop() or not was.has_no_extra_cheap_shop())
}

// Nothing is listed twice. A second shop on a plot, or a second bridge between two, would be paid
// for the same trips, and a second invitation would repeat them.
pub spec fn City.has_no_duplicates(self) -> Bool {
  has_one_shop_per_plot(@shops)
    and has_no_twin_bridges(@position.bridges)
    and has_no_twin_festivals(@festivals)
}

spec fn has_one_shop_per_plot(open_shops: [Shop]) -> Bool {
  every plot in 0..districts.plot_count { open_shops.count(shop => shop.plot == plot) <= 1 }
}

pub spec fn has_no_twin_bridges(standing: [Bridge]) -> Bool {
  every a in 0..districts.plot_count {
    every b in 0..districts.plot_count { standing.count(bridge => bridge.joins(a, b)) <= 1 }
  }
}

spec fn has_no_twin_festivals(held: [Festival]) -> Bool {
  every i in 0..held.size {
    every j in 0..i {
      held[i].plot != held[j].plot or held[i].guests != held[j].guests
    }
  }
}

// The open shops are in the order of their ages, and no closed shop is as old as another. So
// there's just one way to list any of them that are open, however they came to be.
pub spec fn City.has_shops_in_age_order(self) -> Bool {
  every i in 0..@shops.size {
    every j in 0..i { @shops[j].age_rank < @shops[i].age_rank }
  }
    and every i in 0..@closed_shops.size {
      every j in 0..i { @closed_shops[j].age_rank != @closed_shops[i].age_rank }
    }
    and every closed in @closed_shops {
      every shop in @shops { closed.age_rank != shop.age_rank }
    }
}

// Of the shops that a player keeps, only the oldest may have cost less than the full price.
pub spec fn City.has_no_extra_cheap_shop(self) -> Bool {
  every cheap in @shops {
    every other in @shops {
      if cheap.is_cheap and other.owner == cheap.owner { cheap.age_rank <= other.age_rank }
    }
  }
}
