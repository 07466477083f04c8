// Building bridges, and taking them down.
part of city

pub const max_bridges_each = 4

// Returns what the bridge costs.
pub fn City.add_bridge(edit self, bridge: Bridge) -> Coins {
  span = bridge.span(@layout) else fail Refusal.cannot_span
  if @bridges.any(other => other.joins(bridge.from, bridge.to)) { fail Refusal.bridged_already }
  if @bridges.count(other => other.owner == bridge.owner) >= max_bridges_each {
    fail Refusal.too_many_bridges
  }

  @bridges.push(bridge)
  bridges.price(span.size)
}

pub fn City.remove_bridge(edit self, player: Name, from: Plot, to: Plot) -> Bridge {
  claim succeeds == (old @bridges).any(bridge => bridge.joins(from, to) and bridge.owner == player)
  claim every bridge in old @bridges { bridge.owner == player or @bridges.has(bridge) }

  at = @bridges.find_where(bridge => bridge.joins(from, to) and bridge.owner == player)
    else fail Refusal.not_your_bridge
  @bridges.remove(at)
}
