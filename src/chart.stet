// Draws the city in plain ASCII. A square is three characters wide, and between squares there's a
// column or a row for the edges of rafts.
import ./bridges { Bridge }
import ./city { City }
import ./districts { District, Square, district_of, plot_count }
import ./layout { Layout }

// `corner` is the north-west square that's shown.
type Canvas { corner: Square, columns: Int, rows: Int, lines: List<List<u8>> }

// Makes a blank canvas that just covers some squares.
fn Canvas.new(squares: [Square]) -> Canvas {
  xs = squares.map(square => square.x).sorted()
  ys = squares.map(square => square.y).sorted()
  columns = xs[xs.size - 1] - xs[0] + 1
  rows = ys[ys.size - 1] - ys[0] + 1
  lines = List.filled(2 * rows + 1, List.filled(4 * columns + 1, u8(' ')))
  Canvas { corner: Square { x: xs[0], y: ys[0] }, columns, rows, lines }
}

// Writes `east` characters and `south` lines away from the middle of a square.
fn Canvas.write(edit self, square: Square, east: Int, south: Int, text: Str) {
  edit line = @lines[2 * (square.y - @corner.y) + 1 + south]
  for i, byte in text.bytes { line[4 * (square.x - @corner.x) + 2 + east + i] = byte }
}

// An empty line would end the reply, so those beside a wake in open water are left out.
fn Canvas.text(self) -> Text {
  lines = @lines.map(line => "{line.utf8_lossy().trim_end()}\n")
  lines.filter(line => not line.is_blank()).join("")
}

// Given the layout at dusk, it also shows how the rafts have moved since.
pub fn draw(city: City, at_dusk: Layout? = none) -> Text {
  now = city.position.layout
  earlier = at_dusk else now
  squares = List.filled_by(plot_count, plot => now.square(plot))
  wakes = List.filled_by(plot_count, plot => earlier.square(plot))
  var canvas = Canvas(squares + wakes)
  draw_water(edit canvas)
  for plot in 0..plot_count {
    canvas.write(wakes[plot], -1, 0, "~{districts.letter(district_of(plot)).lower_ascii()}~")
  }

  draw_edges(edit canvas, now)
  for bridge in city.position.bridges { draw_bridge(edit canvas, now, bridge) }
  for plot in 0..plot_count {
    sign = city.shop_at(plot)?.good.name.first_bytes(1) else arrow(wakes[plot], squares[plot])
    canvas.write(squares[plot], -1, 0, "{districts.plot_name(plot)}{sign}")
  }

  canvas.text()
}

fn arrow(from: Square, to: Square) -> Str {
  east = to.x - from.x
  south = to.y - from.y
  if from == to { return " " }
  if east.abs() >= south.abs() {
    return if east > 0 { ">" } else { "<" }
  }

  if south > 0 { "v" } else { "^" }
}

fn draw_water(edit canvas: Canvas) {
  for row in 0..canvas.rows {
    for column in 0..canvas.columns { canvas.write(canvas.corner.plus(column, row), 0, 0, ".") }
  }
}

fn draw_edges(edit canvas: Canvas, layout: Layout) {
  for plot in 0..plot_count {
    square = layout.square(plot)
    for side in [-1, 1] {
      if district_at(layout, square.plus(0, side)) != district_of(plot) {
        canvas.write(square, -2, side, "+---+")
      }

      if district_at(layout, square.plus(side, 0)) != district_of(plot) {
        for south, mark in ["+", "|", "+"] { canvas.write(square, 2 * side, south - 1, mark) }
      }
    }
  }
}

// This draws from the middle of one plot to the middle of the other, so the plots are drawn later.
fn draw_bridge(edit canvas: Canvas, layout: Layout, bridge: Bridge) {
  start = layout.square(bridge.from)
  end = layout.square(bridge.to)
  east = end.x - start.x
  south = end.y - start.y
  for i in 1..4 * east.abs() { canvas.write(start, i * east.sign(), 0, "=") }
  for i in 1..2 * south.abs() { canvas.write(start, 0, i * south.sign(), "#") }
}

fn district_at(layout: Layout, square: Square) -> District? {
  district_of(try layout.plot_at(square))
}
