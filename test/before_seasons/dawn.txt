Dawn of day 11. Yesterday residents made 352 trips.
+---+---+---+---+
|H1< H2< H3< H4<|~h~ ~h~  .   .   .   .   .   .
+---+           +---+
  . |H5< H6< H7< H8<|~h~ ~h~  .   .   .   .   .
    +---+---+---+---+---+---+---+
  . |A1  A2  A3  A4 |B1  B2  B3 | .   .   .   .
    +               +           +
  . |A5  A6  A7t A8 |B4  B5b B6 | .   .   .   .
    +---+---+---+---+       +---+---+
  .   .   . |E1  E2 |B7  B8 |D1  D2 | .   .   .
            +       +---+---+       +
  .   .   . |E3  E4 | .   . |D3  D4r| .   .   .
            +       +---+---+       +---+---+---+
  .   .   . |E5f E6  E7  E8 |D5  D6 |F1  F2  F3 |
    +---+---+---+---+---+---+       +           +
  . |C1  C2  C3  C4  C5s|G1 |D7  D8 |F4  F5  F6 |
    +---+           +---+   +---+---+   +---+---+
  .   . |C6  C7  C8 |G2  G3  G4 |F7  F8 | .   .
        +---+---+---+           +---+---+
  .   .   .   .   . |G5  G6  G7 | .   .   .   .
                    +---+   +---+
  .   .   .   .   .   . |G8t| .   .   .   .   .
                        +---+
Arrows mark the rafts that moved, and ~a~ is where raft A was.
H High Tide slid 2 west, which cuts the day's trips from 2804 steps to 2748.
    its 48 trips for the festival at A1: 96 steps shorter
    its 8 trips for bread at B5: 40 steps longer
D Dredgers stayed: at its turn it's wedged in, or is holding the city together.
A Amber Quay stayed: nowhere that it can reach is better for its residents.
E Eel Corner stayed: nowhere that it can reach is better for its residents.
F Fogbank stayed: nowhere that it can reach is better for its residents.
G Gull Court stayed: nowhere that it can reach is better for its residents.
B Bellmoor stayed: nowhere that it can reach is better for its residents.
C Coral Row stayed: nowhere that it can reach is better for its residents.
Today B Bellmoor goes to the town's festival at D4.
Today A Amber Quay goes to the town's festival at B3.
Your tea shop at A7 took 102 coins from 38 trips, and paid 10 in rent.
