import random
import ./bridges { Bridge }
import ./districts { Square }
import ./helpers { bridge }
import ./layout { Layout }
import ./plain

// Returns the position in which a raft's corner is on that square, if it can get there.
fn slide(bridges: [Bridge], district: District, x: Int, y: Int) -> Position? {
  options(Position { layout: layout.first(), bridges }, district)
    .first_where(position => position.layout.corners[district] == Square { x, y })
}

test "a raft slides up to twelve squares along its neighbors, and can round a corner" {
  expect slide([], 0, 0, 0) is none
  expect slide([], 0, -3, 0) is not none
  expect slide([], 0, 4, -1) is not none
  expect slide([], 0, 11, -1) is not none
  expect slide([], 0, 12, 0) is not none
  expect slide([], 0, 12, 1) is none
  expect slide([], 0, -4, 1) is not none
}

test "a raft that holds the city together can't leave" {
  // With A moved away from B, the ring is a chain, and G is in the middle of it.
  chain = layout.first().shifted(0, -1, 0) else panic("A still touches E")
  for position in options(Position { layout: chain, bridges: [] }, 6) {
    expect (position.layout.corners[6].y - 5).abs() <= 1 and position.layout.corners[6].x == 4
  }
}

test "a bridge stretches with its raft, but breaks if it's pulled sideways" {
  bridges = [bridge("A8", "B1"), bridge("A8", "E8"), bridge("F3", "G1")]
  expect slide(bridges, 0, -2, 0)?.bridges == [bridge("A8", "B1"), bridge("F3", "G1")]
}

test "a raft breaks a bridge that it runs into" {
  expect slide([bridge("B8", "G1")], 4, 1, 2)?.bridges == [bridge("B8", "G1")]
  expect slide([bridge("B8", "G1")], 4, 2, 2)?.bridges == []
}

test "a raft can't squeeze between two corners, even to a place where it would fit" {
  // With H moved, G is blocked by F to the west and by H to the south.
  pinched = layout.first().shifted(7, -1, 1) else panic("H still touches G")
  expect pinched.shifted(6, -1, 1) is not none
  expect options(Position { layout: pinched, bridges: [] }, 6).is_empty()
}

// ## Against the plain model

fn with_some_bridges(rafts: Layout, edit rng: random.Rng) -> Position {
  var bridges = List<Bridge>()
  for from in 0..64 {
    for to in 0..from {
      bridge = Bridge { from, to, owner: "ann" }
      if bridge.span(rafts) is not none and rng.below(4) == 0 { bridges.push(bridge) }
    }
  }

  Position { layout: rafts, bridges }
}

// A raft that can go straight to a place doesn't zigzag there, which could break more bridges.
fn expect_straight_slides(start: Position, district: District, found: [Position]) {
  for (east, south) in [(0, -1), (1, 0), (0, 1), (-1, 0)] {
    var position = start
    for _ in 0..reach {
      position = step(position, district, east, south) else break
      expect found.has(position)
    }
  }
}

test "as rafts wander, each can reach just the places that a plain model finds, nearest first" {
  set_time_limit(120s)
  var rng = random.new(each(0..4)), rafts = layout.first()
  for _ in 0..20 {
    district = District(rng.below(8))
    start = with_some_bridges(rafts, edit rng)
    found = options(start, district)
    plain.expect_every_slide(start, district, found)
    expect_straight_slides(start, district, found)
    rafts = rng.choice(found)?.layout else rafts
  }
}
