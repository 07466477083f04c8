// Which shop each district favors, once the rafts have moved.
import ./districts { District, Plot, Wealth, district_count, district_of, plots_per_district }
import ./position { Position }
import ./shops { Shop }
import ./walking { Paths }

// `steps` is the sum of the walks to the shop from each of the district's households.
pub data Favor { district: District, shop: Shop, steps: Int }

// What the favor is worth to the shop's keeper.
pub fn Favor.renown(self) -> Wealth { districts.charters[@district].wealth }

spec fn total_walk(morning: Position, district: District, place: Plot) -> Int {
  range_list(0, 8).sum(number => walking.distance(morning, 8 * district + number, place))
}

// The shop is on another raft. No other that is has a shorter walk, and no older one has as short.
spec fn is_right(favor: Favor, morning: Position, open_shops: [Shop]) -> Bool {
  favor.shop.plot / 8 != favor.district
    and favor.steps == total_walk(morning, favor.district, favor.shop.plot)
    and any at, shop in open_shops {
      shop == favor.shop and every i, other in open_shops {
        steps = total_walk(morning, favor.district, other.plot)
        other.plot / 8 == favor.district
          or favor.steps < steps
          or (favor.steps == steps and at <= i)
      }
    }
}

// Returns a favor for each district, from A to H. The shops are those that were open at dusk,
// oldest first.
pub fn award(morning: Position, open_shops: [Shop]) -> List<Favor> {
  claim result.size == district_count
  claim every district, favor in result {
    favor.district == district and is_right(favor, morning, open_shops)
  }

  paths = Paths(morning)
  walks = open_shops.map(shop => paths.walks_to(shop.plot))
  List.filled_by(district_count, district => {
    totals = walks.map(to_shop => to_shop.total_from(District(district)))
    prove every at, shop in open_shops { totals[at] == total_walk(morning, district, shop.plot) }
    at = choose(district, open_shops, totals)
    Favor { district, shop: open_shops[at], steps: totals[at] }
  })
}

spec fn is_nearest(chosen: Size, district: District, open_shops: [Shop], steps: [Int]) -> Bool {
  chosen < open_shops.size <= steps.size
    and open_shops[chosen].plot / 8 != district
    and every i, other in open_shops {
      other.plot / 8 == district
        or steps[chosen] < steps[i]
        or (steps[chosen] == steps[i] and chosen <= i)
    }
}

// Returns the position of the district's favorite, given its walk to each shop.
fn choose(district: District, open_shops: [Shop], steps: [Int]) -> Size {
  require steps.size == open_shops.size
  claim is_nearest(result, district, open_shops, steps)

  var best: Size? = none
  for at, shop in open_shops {
    invariant match best {
      some(older) => is_nearest(older, district, open_shops[..at], steps)
      none => open_shops[..at].all(it => it.plot / 8 == district)
    }

    if district_of(shop.plot) == district { continue }
    if best is some(older) and steps[older] <= steps[at] { continue }
    best = at
  }

  best else panic("the town's stalls are on several rafts, and never close")
}

// Gives the total of a district's walks as the average for one household.
pub fn average_text(steps: Int) -> Text { (F64(steps) / F64(plots_per_district)).to_fixed(1) }
