// What a player is told about the commands and the rules.
import unicode
import ./bridges
import ./city
import ./seasons
import ./shops
import ./sliding
import ./takings
import ./trips
import ./walking

const usages: List<(Text, Text)> = [
  ("join NAME", "become a player"),
  ("login NAME KEY", "come back"),
  ("rules", "how the city works"),
  ("map", "the rafts, shops and bridges"),
  ("districts", "what each district wants, pays and allows"),
  ("shops", "every shop, and its customers"),
  ("bridges", "every bridge, and its tolls"),
  ("today", "the time, and today's festivals"),
  ("dawn", "last night's moves, and why"),
  ("me", "your coins, what you own and your renown"),
  ("top", "the richest keepers"),
  ("season", "who has the most renown this season"),
  ("champions", "who won the last ten seasons"),
  ("walk PLOT PLOT", "the shortest way, as in: walk A1 H8"),
  ("scout PLOT GOOD", "what a shop would take, as in: scout A1 tea"),
  ("favors", "the shop that each district would favor tonight"),
  ("favors PLOT GOOD", "the same with a new shop, as in: favors A7 tea"),
  ("open PLOT GOOD", "open a shop"),
  ("close PLOT", "close it"),
  ("reopen PLOT", "bring back a shop that you closed today, for nothing"),
  ("bridge PLOT PLOT", "build a footbridge, as in: bridge B8 G1"),
  ("unbridge PLOT PLOT", "take it down"),
  ("forecast PLOT DISTRICT", "what a festival would change, as in: forecast B5 C"),
  ("forecast PLOT DISTRICT GOOD", "the same for an empty plot, as in: forecast A1 C tea"),
  ("festival PLOT DISTRICT", "invite a district to your shop, as in: festival A1 C"),
  ("sleep", "night falls as soon as everyone sleeps"),
  ("quit", "leave, though your shops stay open"),
]

pub fn commands() -> Text {
  unicode.format_table(usages.map(((form, use)) => [form, use]), [])
}

// Returns the forms of the command that begins with this word.
pub fn usage(word: Str) -> Text? {
  forms = usages.map(((form, _)) => form).filter(form => form.cut(' ').0 == word)
  if forms.is_empty() { none } else { forms.join(", or ") }
}

pub fn rules() -> Text {
  """
    Eight rafts, A to H, have eight plots each, with a household on every plot.
    WALKING    The next plot is 1 step. Climbing to a raft that touches is {walking.climbing_steps}.
    ERRANDS    Each household walks to the nearest shop for each thing it wants,
               if there's one within {trips.patience} steps. In a tie, the older shop wins.
    SHOPS      A shop costs {shops.full_price} coins. If you keep no shop and run no bridge, it costs
               what you can pay, up to {shops.full_price}. Its takings come in at dusk, and it closes
               if you can't pay {shops.rent} in rent. You may keep {city.max_shops_each}.
    REOPENING  A shop that you closed today can be reopened for nothing, as old as it
               was, until dusk or until anyone opens another on its plot. You still
               may keep only {city.max_shops_each}, and one that cost less than {shops.full_price} can't be kept together
               with an older one. Bridges and festivals can't be taken back this way.
               If you name its plot and its good, scout, favors and forecast answer
               for that shop, and not for a new one.
    BRIDGES    A bridge runs straight between two rafts, and is walked like a row
               of plots. It costs {bridges.price(0)} coins, or up to {bridges.price(bridges.max_span)} over {bridges.max_span} squares of water,
               and takes {takings.toll} from each trip. It breaks if its ends stop facing each
               other, or a raft runs into it. You may run {city.max_bridges_each}.
    FESTIVALS  For {city.festival_price} coins, each household of a district makes {trips.festival_visits} trips to your
               shop today. They buy nothing, but they pay tolls and pull their raft.
    NIGHT      A raft slides up to {sliding.reach} squares, if that shortens its own residents'
               trips and also the whole day's. Those on the edge move most easily.
    FAVOR      Once the rafts have moved, each district favors one shop on another
               raft: the one with the shortest average walk from its households,
               however far. Every shop that was open at dusk competes, and so do the
               town's stalls. In a tie, the older shop wins, and the stalls are oldest.
    RENOWN     A favored shop's keeper gains renown equal to what the district pays,
               even while away. It can't be spent, and stays if the shop closes.
    SEASONS    A season is {seasons.length} days. After its last night's favors, whoever has the
               most renown is champion. Those who tie share it, and nobody is if nobody
               has any. Then renown returns to 0, and everything else carries on.
    """
}
