// The places that one raft can slide to in a night. It goes a square at a time, and the city is
// whole after every one of them.
import ./city
import ./districts { District }
import ./layout { moves_only }
import ./position { Position }

// The squares that a raft may go in a night. With much less, it can't get around its neighbors, and
// the city jams.
pub const reach = 12

// The straight ones come first, so that a raft only goes diagonally where that's shorter.
const headings = [(0, -1), (1, 0), (0, 1), (-1, 0), (1, -1), (1, 1), (-1, 1), (-1, -1)]

// No bridge appears or is doubled, and every one that's left reaches both of its ends.
pub spec fn keeps_sound_bridges(start: Position, end: Position) -> Bool {
  (every bridge in end.bridges {
    start.bridges.has(bridge) and bridge.span(end.layout) is not none
  }) and (not city.has_no_twin_bridges(start.bridges) or city.has_no_twin_bridges(end.bridges))
}

// Returns the nearest first, and leaves out where the raft is now.
pub fn options(start: Position, district: District) -> List<Position> {
  claim every option in result { moves_only(start.layout, option.layout, district) }
  claim every option in result { keeps_sound_bridges(start, option) }

  var found: List<Position> = [start], explored = 0
  for _ in 0..reach {
    frontier = copy found[explored..]
    explored = found.size
    for position in frontier {
      for (east, south) in headings {
        corner = position.layout.corners[district].plus(east, south)
        if found.any(other => other.layout.corners[district] == corner) { continue }
        if step(position, district, east, south) is some(next) { found.push(next) }
      }
    }
  }

  found.split_off(1)
}

// A bridge breaks as soon as it can't stand, even if its ends come to face each other again.
fn step(from: Position, district: District, east: Int, south: Int) -> Position? {
  claim if result is some(next) { keeps_sound_bridges(from, next) }

  // A raft can round a corner, but can't squeeze between two.
  if not from.layout.has_room(district, east, 0) and not from.layout.has_room(district, 0, south) {
    return none
  }

  layout = try from.layout.shifted(district, east, south)
  Position { layout, bridges: from.bridges.filter(bridge => bridge.span(layout) is not none) }
}
