// The city as it stands today, and what players may add to it.
import ./bridges { Bridge }
import ./districts { Plot }
import ./layout { Layout }
import ./players { Coins, Name }
import ./refusal { Refusal }
import ./walking { Paths }

pub const max_bridges_each = 4

pub data City { layout: Layout = layout.first(), bridges: List<Bridge> = [] }

pub fn City.paths(self) -> Paths { Paths(@layout, @bridges) }

// Returns what the bridge costs.
pub fn City.add_bridge(edit self, bridge: Bridge) -> Coins {
  span = bridge.span(@layout) else fail Refusal.cannot_span
  if @bridges.any(other => other.joins(bridge.from, bridge.to)) { fail Refusal.bridged_already }
  if @bridges.count(other => other.owner == bridge.owner) >= max_bridges_each {
    fail Refusal.too_many_bridges
  }

  @bridges.push(bridge)
  bridges.price(span.size)
}

pub fn City.remove_bridge(edit self, player: Name, from: Plot, to: Plot) -> Bridge {
  at = @bridges.find_where(bridge => bridge.joins(from, to) and bridge.owner == player)
    else fail Refusal.not_your_bridge
  @bridges.remove(at)
}
