import ./helpers { bridge }
import ./position { Position }

test "the first day's map" {
  expected = """
    +---+---+---+---+
    |A1  A2  A3  A4 | .   .   .   .   .   .   .   .
    +               +---+---+---+---+---+---+---+---+
    |A5  A6  A7  A8 |B1  B2  B3 |C1  C2  C3  C4  C5s|
    +---+---+---+---+           +---+           +---+
    |E1  E2 | .   . |B4  B5b B6 | . |C6  C7  C8 | .
    +       +       +       +---+   +---+---+---+
    |E3  E4 | .   . |B7  B8 | .   .   . |D1  D2 | .
    +       +---+---+---+---+           +       +
    |E5f E6  E7  E8 | .   .   .   .   . |D3  D4r| .
    +---+---+---+---+   +---+           +       +
      . |F1  F2  F3 | . |G1 | .   .   . |D5  D6 | .
        +           +---+   +---+       +       +
      . |F4  F5  F6 |G2  G3  G4 | .   . |D7  D8 | .
    +---+   +---+---+           +---+---+---+---+
    |F7  F8 | .   . |G5  G6  G7 |H1  H2  H3  H4 | .
    +---+---+       +---+   +---+---+           +---+
      .   .   .   .   . |G8t| .   . |H5  H6  H7  H8 |
                        +---+       +---+---+---+---+
    """
  expect draw(City {}) == "{expected}\n"
}

test "bridges are drawn over the water and through the rafts' edges" {
  bridges = [bridge("D1", "B8"), bridge("A8", "E8"), bridge("A8", "B1")]
  lines = draw(City { position: Position { layout: layout.first(), bridges } }).lines()
  expect lines[3].starts_with("|A5  A6  A7  A8 =B1 ")
  expect lines[4].starts_with("+---+---+---+-#-+")
  expect lines[7] == "|E3  E4 | .   # |B7  B8 =============D1  D2 | ."
}

test "a wake beyond the city leaves no empty line, which would end the reply early" {
  at_dusk = layout.first().shifted(7, -1, 1) else panic("H still touches G")
  expect draw(City {}, at_dusk).lines().all(line => not line.is_blank())
}

fn arrow_for(east: Int, south: Int) -> Text {
  from = Square { x: 3, y: -7 }
  arrow(from, from.plus(east, south))
}

// An arrow points the way that a raft mostly went, and east or west in a tie.
test arrow_for {
  0, 0  => " "
  0, -1 => "^"
  0, 1  => "v"
  1, 0  => ">"
  -1, 0 => "<"
  1, -2 => "^"
  -1, 2 => "v"
  2, -2 => ">"
  -3, 2 => "<"
}

test "a raft that went down the page points down, and one that went up points up" {
  lowered = layout.first().shifted(5, 0, 1) else panic("F still touches G")
  going_down =
    draw(City { position: Position { layout: lowered, bridges: [] } }, layout.first()).lines()
  expect going_down[11].starts_with("  .  ~f~ ~f~ ~f~")
  expect going_down[13].starts_with("  . |F1v F2v F3v|")

  going_up = draw(City {}, lowered).lines()
  expect going_up[11].starts_with("  . |F1^ F2^ F3^|")
  expect going_up[17].starts_with(" ~f~ ~f~")
}
