// The city as it stands today. Its parts in city/ say how it may change, what's always true of it,
// and how it's saved.
part city/shop_rules, city/bridge_rules, city/festival_rules, city/invariants, city/saved

import random
import server/store
import ./bridges { Bridge }
import ./districts { District, Good, Plot, district_of }
import ./layout { Layout }
import ./players { Coins, Name }
import ./position { Position }
import ./refusal { Refusal }
import ./shops { Shop }

pub type Day = Int where 1 <= it

pub data City {
  day: Day = 1,
  position: Position = Position { layout: layout.first(), bridges: [] },
  shops: List<Shop> = shops.town_stalls,  // oldest first
  closed_shops: List<Shop> = [],          // those that their keepers closed today, and may reopen
  festivals: List<Festival> = [],
}

pub fn City.has_anything_of(self, player: Name) -> Bool {
  @shops.any(shop => shop.owner == player)
    or @position.bridges.any(bridge => bridge.owner == player)
}
