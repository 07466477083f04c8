import ./helpers { bridge }

test "the first day's map" {
  expected = """
    +---+---+---+---+
    |A1  A2  A3  A4 | .   .   .   .   .   .   .   .
    +               +---+---+---+---+---+---+---+---+
    |A5  A6  A7  A8 |B1  B2  B3 |C1  C2  C3  C4  C5s|
    +---+---+---+---+           +---+           +---+
    |E1  E2 | .   . |B4  B5b B6 | . |C6  C7  C8 | .
    +       +       +       +---+   +---+---+---+
    |E3  E4 | .   . |B7  B8 | .   .   . |D1  D2 | .
    +       +---+---+---+---+           +       +
    |E5f E6  E7  E8 | .   .   .   .   . |D3  D4r| .
    +---+---+---+---+   +---+           +       +
      . |F1  F2  F3 | . |G1 | .   .   . |D5  D6 | .
        +           +---+   +---+       +       +
      . |F4  F5  F6 |G2  G3  G4 | .   . |D7  D8 | .
    +---+   +---+---+           +---+---+---+---+
    |F7  F8 | .   . |G5  G6  G7 |H1  H2  H3  H4 | .
    +---+---+       +---+   +---+---+           +---+
      .   .   .   .   . |G8t| .   . |H5  H6  H7  H8 |
                        +---+       +---+---+---+---+
    """
  expect draw(City {}) == "{expected}\n"
}

test "bridges are drawn over the water and through the rafts' edges" {
  lines =
    draw(City { bridges: [bridge("D1", "B8"), bridge("A8", "E8"), bridge("A8", "B1")] }).lines()
  expect lines[3].starts_with("|A5  A6  A7  A8 =B1 ")
  expect lines[4].starts_with("+---+---+---+-#-+")
  expect lines[7] == "|E3  E4 | .   # |B7  B8 =============D1  D2 | ."
}

test "a wake beyond the city leaves no empty line, which would end the reply early" {
  at_dusk = layout.first().shifted(7, -1, 1) else panic("H still touches G")
  expect draw(City {}, at_dusk).lines().all(line => not line.is_blank())
}
