// Footbridges. Each is fixed to two plots, and stands for as long as they face each other.
import ./districts { Plot, Square, district_of }
import ./layout { Layout }
import ./players { Coins, Name }

pub const max_span = 3  // in squares of water

pub data Bridge { from: Plot, to: Plot, owner: Name }

pub fn Bridge.name(self) -> Text { "{districts.plot_name(@from)}-{districts.plot_name(@to)}" }

pub fn Bridge.joins(self, a: Plot, b: Plot) -> Bool {
  (@from == a and @to == b) or (@from == b and @to == a)
}

// Returns the squares of water under a bridge, or none if it can't stand in this layout. Between
// rafts that touch there are no squares, and the bridge only saves the climb.
pub fn Bridge.span(self, layout: Layout) -> List<Square>? {
  if district_of(@from) == district_of(@to) { return none }
  start = layout.square(@from)
  end = layout.square(@to)
  east = end.x - start.x
  south = end.y - start.y
  length = east.abs() + south.abs() - 1
  if (east != 0 and south != 0) or length > max_span { return none }

  squares = List.filled_by(length, i => start.plus((i + 1) * east.sign(), (i + 1) * south.sign()))
  if squares.all(square => layout.plot_at(square) is none) { squares } else { none }
}

pub fn price(span: Size) -> Coins { 30 + 10 * span }
