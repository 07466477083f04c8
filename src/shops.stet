// Shops, and what they cost to open and to keep.
import server/store
import ./districts { Good, Plot }
import ./players { Coins, Name }

pub const full_price = 60
pub const rent = 10  // each night

// A shop with no owner is one of the town's stalls, which pay no rent and never close.
pub data Shop {
  plot: Plot,
  good: Good,
  owner: Name? = none,
  age_rank: Int = 0,       // An older shop has a lower rank.
  is_cheap: Bool = false,  // Its keeper paid less than the full price.
}

pub Shop is store.Row { age_rank as "number" }

pub fn Shop.name(self) -> Text { "{@good.name} at {districts.plot_name(@plot)}" }

// One for each good, so that residents have somewhere to go before any player arrives.
pub const town_stalls: List<Shop> = [
  Shop { plot: 12, good: :bread, age_rank: 0 },  // B5
  Shop { plot: 36, good: :fish, age_rank: 1 },   // E5
  Shop { plot: 55, good: :tea, age_rank: 2 },    // G8
  Shop { plot: 27, good: :rope, age_rank: 3 },   // D4
  Shop { plot: 20, good: :silk, age_rank: 4 },   // C5
]

// A player who owns nothing pays what they can, so that nobody is ever out of the game.
pub fn price(purse: Coins, owns_anything: Bool) -> Coins {
  if owns_anything { full_price } else { min(purse, full_price) }
}

// A cheap shop is bought while its keeper has no other open. If it could then be kept together with
// an older one, closing and reopening would get anyone four shops for nothing.
fn Shop.can_be_kept_with(self, other: Shop) -> Bool {
  newer = if @age_rank > other.age_rank { self } else { other }
  not newer.is_cheap
}

// Returns those of its keeper's shops that this one can't be kept with, oldest first.
pub fn Shop.clashes(self, others: [Shop]) -> List<Shop> {
  claim result.is_empty()
    == every other in others { other.owner != @owner or @can_be_kept_with(other) }

  others
    .filter(other => other.owner == @owner and not @can_be_kept_with(other))
    .sorted_by(other => other.age_rank)
}

expect town_stalls.map(stall => stall.good) == Good.all
expect town_stalls.all(stall => districts.charter_of(stall.plot).trades.has(stall.good))
