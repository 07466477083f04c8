// Where the rafts are, and the bridges that stand between them. A night changes the two together,
// and they're all that a walk depends on.
import ./bridges { Bridge }
import ./layout { Layout }

pub data Position { layout: Layout, bridges: List<Bridge> }
