import random
import ./bridges
import ./helpers { bridge, plot }
import ./layout
import ./plain

fn tea_at(site: Str) -> Shop { Shop { plot: plot(site), good: :tea } }

// In a new city's layout, with a tea shop on each of these plots, oldest first.
fn favorite(district: District, sites: [Str], standing: [bridges.Bridge] = []) -> Text {
  position = Position { layout: layout.first(), bridges: standing }
  districts.plot_name(award(position, sites.map(site => tea_at(site)))[district].shop.plot)
}

test "a district favors a shop on another raft, however far away" {
  expect favorite(0, ["A7", "H8"]) == "H8" and favorite(7, ["A7", "H8"]) == "A7"
}

test "the nearer shop wins, and in a tie the older" {
  expect favorite(0, each(["B1", "B3", "H8", "A1"], ["A1", "H8", "B3", "B1"])) == "B1"

  // B2 and B4 are each a step from B1, which is the only way from A to B.
  expect favorite(0, ["B2", "B4", "A1"]) == "B2" and favorite(0, ["B4", "B2", "A1"]) == "B4"
}

test "a bridge can bring a shop nearer than another" {
  expect favorite(0, ["E1", "B2", "A1"]) == "E1"
  expect favorite(0, ["E1", "B2", "A1"], [bridge("A8", "B1")]) == "B2"
}

test "from a few shops to one on every plot, favors agree with a plain model" (seed: Int) {
  var rng = random.new(seed), sites = List.filled_by(64, site => districts.Plot(site))
  rng.shuffle(edit sites)
  open_shops = sites[..rng.between(9, 64)].map(site => Shop { plot: site, good: :tea })
  standing = [bridge("A8", "E8"), bridge("B8", "G1"), bridge("A8", "B1")][..rng.below(4)]
  position = Position { layout: layout.first(), bridges: standing }
  expect award(position, open_shops) == plain.favorites(position, open_shops)
}
