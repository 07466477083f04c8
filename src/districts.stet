// The districts, and the plots that they're made of. Nothing here changes during a game.

pub const district_count = 8
pub const plots_per_district = 8
pub const plot_count = district_count * plots_per_district

pub type District = Int where 0 <= it < district_count

// One square of a raft, with one household on it. District A has plots 0 to 7, shown as A1 to A8.
pub type Plot = Int where 0 <= it < plot_count

// A square of the sea. x grows to the east and y to the south. The range is far more than rafts can
// drift, and only keeps the arithmetic on a saved city from overflowing.
pub type Coordinate = Int where -(1 << 60) <= it <= 1 << 60
pub data Square { x: Coordinate, y: Coordinate }

pub fn Square.plus(self, east: Int, south: Int) -> Square { Square { x: @x + east, y: @y + south } }

pub type Good = bread | fish | tea | rope | silk
pub type Wealth = Int where 1 <= it <= 4

pub data Charter {
  name: Text,
  shape: Text,        // its rows, from north to south
  start: Square,      // where its north-west corner is on day 1
  wealth: Wealth,     // the coins that a resident spends on each errand
  trades: [Good; 2],  // what may be sold here, which is never all that its residents want
  wants: [Good; 4],   // each household's daily errands
}

pub const charters: [Charter; district_count] = [
  Charter {
    name: "Amber Quay",
    shape: "####/####",
    start: Square { x: 0, y: 0 },
    wealth: 4,
    trades: [:tea, :silk],
    wants: [:bread, :fish, :fish, :silk],
  },
  Charter {
    name: "Bellmoor",
    shape: "###/###/##.",
    start: Square { x: 4, y: 1 },
    wealth: 2,
    trades: [:bread, :rope],
    wants: [:bread, :fish, :tea, :tea],
  },
  Charter {
    name: "Coral Row",
    shape: "#####/.###.",
    start: Square { x: 7, y: 1 },
    wealth: 3,
    trades: [:fish, :silk],
    wants: [:bread, :tea, :rope, :silk],
  },
  Charter {
    name: "Dredgers",
    shape: "##/##/##/##",
    start: Square { x: 9, y: 3 },
    wealth: 1,
    trades: [:bread, :rope],
    wants: [:fish, :fish, :tea, :rope],
  },
  Charter {
    name: "Eel Corner",
    shape: "##../##../####",
    start: Square { x: 0, y: 2 },
    wealth: 1,
    trades: [:fish, :rope],
    wants: [:bread, :bread, :tea, :rope],
  },
  Charter {
    name: "Fogbank",
    shape: ".###/.###/##..",
    start: Square { x: 0, y: 5 },
    wealth: 2,
    trades: [:fish, :tea],
    wants: [:bread, :rope, :rope, :silk],
  },
  Charter {
    name: "Gull Court",
    shape: ".#./###/###/.#.",
    start: Square { x: 4, y: 5 },
    wealth: 2,
    trades: [:bread, :tea],
    wants: [:fish, :rope, :silk, :silk],
  },
  Charter {
    name: "High Tide",
    shape: "####./.####",
    start: Square { x: 7, y: 7 },
    wealth: 4,
    trades: [:rope, :silk],
    wants: [:bread, :fish, :tea, :tea],
  },
]

pub data Offset { x: u8, y: u8 }

// Where each plot is, from the north-west corner of its district.
pub const offsets: [Offset; plot_count] = read_shapes()

fn read_shapes() -> [Offset; plot_count] {
  var found = [Offset { x: 0, y: 0 }; plot_count], plot = 0
  for charter in charters {
    for y, row in charter.shape.split('/').list() {
      for x, mark in row.bytes {
        if mark != '#' { continue }
        found[plot] = Offset { x: u8(x), y: u8(y) }
        plot += 1
      }
    }
  }

  found
}

pub fn district_of(plot: Plot) -> District { plot / plots_per_district }

pub fn plots_of(district: District) -> List<Plot> {
  List.filled_by(plots_per_district, number => Plot(district * plots_per_district + number))
}

pub fn charter_of(plot: Plot) -> read Charter { charters[district_of(plot)] }

pub fn letter(district: District) -> Text { "{Char(u8('A' + district))}" }

pub fn title(district: District) -> Text { "{letter(district)} {charters[district].name}" }

pub fn plot_name(plot: Plot) -> Text {
  "{letter(district_of(plot))}{plot % plots_per_district + 1}"
}

// These read what `letter` and `plot_name` write, but in lower case.
pub fn parse_district(word: Str) -> District? {
  [byte] = word.bytes else return none
  District.of(Int(byte) - 'a')
}

pub fn parse_plot(word: Str) -> Plot? {
  if word.size != 2 { return none }
  district = try parse_district(word.first_bytes(1))
  number = try word.last_bytes(1).to_int()
  if 1 <= number <= plots_per_district { district * plots_per_district + number - 1 } else { none }
}

expect parse_plot("h8") == 63 and parse_plot(each("", "a", "a0", "a9", "i1", "a11", "é")) is none
expect charters.all(charter => not charter.wants.all(good => charter.trades.has(good)))
expect charters.all(charter => charter.shape.count("#") == plots_per_district)
expect plot_name(0) == "A1" and plot_name(63) == "H8"
