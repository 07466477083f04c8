// Which shop each district favors, once the rafts have moved.
import ./districts { District, Wealth, district_count, district_of, plots_per_district }
import ./shops { Shop }
import ./sliding { Position }
import ./walking { Paths, Walks }

// `steps` is the sum of the walks to the shop from each of the district's households.
pub data Favor { district: District, shop: Shop, steps: Int }

// What the favor is worth to the shop's keeper.
pub fn Favor.renown(self) -> Wealth { districts.charters[@district].wealth }

// Returns a favor for each district, from A to H. The shops are those that were open at dusk,
// oldest first.
pub fn award(morning: Position, open_shops: [Shop]) -> List<Favor> {
  paths = Paths(morning.layout, morning.bridges)
  walks = open_shops.map(shop => paths.walks_to(shop.plot))
  List.filled_by(district_count, district => choose(District(district), open_shops, walks))
}

fn choose(district: District, open_shops: [Shop], walks: [Walks]) -> Favor {
  var best: Favor? = none
  for at, shop in open_shops {
    if district_of(shop.plot) == district { continue }
    steps = steps_from(district, walks[at])
    if best is some(older) and older.steps <= steps { continue }
    best = Favor { district, shop, steps }
  }

  best else panic("the town's stalls are on several rafts, and never close")
}

// Adds up the walks from each of a district's households.
pub fn steps_from(district: District, walks: Walks) -> Int {
  districts.plots_of(district).sum(home => walks.steps_from(home))
}

// Gives such a sum as the average for one household.
pub fn average_text(steps: Int) -> Text { (F64(steps) / F64(plots_per_district)).to_fixed(1) }
