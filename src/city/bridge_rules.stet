// Building bridges, and taking them down.
part of city

pub const max_bridges_each = 4

// Returns what the bridge costs.
pub fn City.add_bridge(edit self, bridge: Bridge) -> Coins {
  span = bridge.span(@position.layout) else fail Refusal.cannot_span
  if @position.bridges.any(other => other.joins(bridge.from, bridge.to)) {
    fail Refusal.bridged_already
  }

  if @position.bridges.count(other => other.owner == bridge.owner) >= max_bridges_each {
    fail Refusal.too_many_bridges
  }

  @position.bridges.push(bridge)
  bridges.price(span.size)
}

pub fn City.remove_bridge(edit self, player: Name, from: Plot, to: Plot) -> Bridge {
  claim succeeds
    == (old @position.bridges).any(bridge => bridge.joins(from, to) and bridge.owner == player)
  claim every bridge in old @position.bridges {
    bridge.owner == player or @position.bridges.has(bridge)
  }

  at = @position.bridges.find_where(bridge => bridge.joins(from, to) and bridge.owner == player)
    else fail Refusal.not_your_bridge
  @position.bridges.remove(at)
}
