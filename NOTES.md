# Notes

## Open questions about the spec
None.

## Rules that must always hold
1. **One city.** Every district keeps its shape, no two overlap, and the city is in one piece.
2. **Moves.** A district moves only if that shortens the day's trips overall, weighted by how often
   they were made, and the dawn map gives the true figures.
3. **Trips.** Residents walk to the nearest place that meets their need. Each completed trip is
   counted once: one sale, one pull, and one toll at each bridge on its way. A trip that nobody made
   counts for nothing.
4. **Property.** Nobody else can spend my coins or close what I own.
5. **Prices.** Nobody who keeps a shop or runs a bridge pays less than 60 coins for a shop, and
   nobody who owns nothing is refused one for lack of coins. A question or a refused command changes
   nothing and costs nothing.
6. **Reopening.** Only I can reopen my shop, and only on the day that I closed it. It's then just as
   it would be if I'd never closed it.
7. **True answers.** If the city gets the shop and the festival that a question supposed, and
   nothing else changes before dusk, all goes just as the answer said: the takings, the walks, the
   bridges that are broken or spared, and the favors. That holds for reopening my closed shop too.
8. **Festivals.** A festival is held on the day that its reply names.
9. **Renown.** My renown is exactly the favors that my shops have won this season, each counted
   once. No command changes it.
10. **Seasons.** Each season is settled once, and its result never changes.
11. **Crashes.** What the server has confirmed is still there after a crash, which neither repeats a
    day nor leaves half of one.
12. **Keys.** My key is shown only to me, and is never saved.

## Other rules that a player would notice

### Days
- A day lasts at least a second. Its clock starts over after a restart, or when everyone has left.
  No day ends once the server has been told to stop.
- `sleep` lasts until the next dawn or until the player leaves, and doesn't stop them from acting.
- A day's trips are all worked out at dusk, in the city as it then stands. So a shop or a bridge
  counts for the whole day however late it opened, and for nothing if it closed before dusk.
- A command that arrives while the night is being saved counts for the next day, though its reply
  may come before the dawn.
- A keeper who's away still earns, pays rent and gains renown.
- The dawn shows a player only their own receipts, but shows everyone all eight favors. Only the
  latest dawn is kept, and a client that falls behind gets only that one.

### Trips and rafts
- A trip is the way there, by the shortest real walk over rafts and bridges. So a move that would
  break a busy bridge has to make up for the detour. The way home adds no sale, toll or pull.
- Tolls don't put anyone off. Where two ways are equally short, residents take one of them.
- Bridges don't make the city connected. Rafts have to touch along an edge.
- A raft goes a square at a time, straight or diagonally, and the city is whole after each square.
  It never turns, pushes another raft or squeezes between two corners. It takes a way with the
  fewest squares, and a straight line if that's one, but doesn't turn aside to spare a bridge.
- Rafts whose residents made the most trips to other districts have their turns first, with ties in
  the order of the alphabet. Of the places that are best for the city, a raft takes the nearest. The
  dawn's reasons are about the city at its turn.

### Shops, bridges and festivals
- Takings come in before rent is due. If the purse runs short, the newest shops close.
- Nothing is refunded for a shop that closes or a bridge that's lost.
- Whoever closes, takes down or loses all that they own may have a cheap shop. One that's waiting to
  be reopened doesn't count as kept, for that or anything else.
- An `open` that's refused doesn't end the chance to reopen, and nor does a `reopen` that's refused.
- `reopen` looks first for a shop to reopen, then at the limit of four, and then at cheap shops.
  Only the last of those refusals lists plots to close. The reply to a cheap `open` lists the shops
  that it keeps from reopening. Both lists begin with the oldest shop.
- A shop that closed for rent can't be reopened, and bridges and festivals can't be taken back.
- The town's five stalls pay no rent, never close and gain no renown. They're the oldest shops, in
  the order B5, E5, G8, D4, C5.
- A bridge stretches or shrinks with its rafts, up to three squares. It breaks at the first square
  of a slide where it can't stand. Bridges have no upkeep, and may pass over one another.
- A festival's guests come however far it is, and even if its shop closes. They pay tolls, even if
  that repays the host.
- A plot has one festival a day at most, though the town may invite two districts to the same one.
  The town's festivals begin on day 2.

### Questions
- Anyone may ask any number of questions, and only `me` needs them to sign in. They needn't be able
  to pay for the shop or the festival that they ask about, or have room for another shop.
- The shop that a question supposes is the newest, unless it has the plot and the good of the
  asker's own closed shop. Then the answer is for that shop, and says so in its first line. It
  counts the keeper's other shops as they stand, even one that blocks its `reopen`.
- A forecast counts its shop both with the festival and without. It names anyone's bridges, in the
  order of `bridges`, but leaves out one that would stand or break either way.
- `favors PLOT GOOD` and `forecast PLOT DISTRICT GOOD` are refused where `scout` is, and the
  forecast then where one at that shop would be. A forecast for an empty plot that names no good is
  refused before anything else is looked at, even if the asker has a closed shop there.
- `top` ranks only those who keep a shop or a bridge. `season` ranks those who have renown, even if
  they own nothing, with ties by name.

### Favor and seasons
- A district's favor goes to a shop whatever it sells and however far away it is. The walk is
  measured over the bridges that outlast the night. The renown stays if the shop closes.
- The favors of a season's last night count for that season. So the next dawn shows renown that
  `me` no longer does.
- The seasons never run out, and every result stays saved.
- A city that was saved before there were seasons carries on in the season that its day falls in.
  It has no renown or results yet, and that season is settled on its usual night. One that was saved
  before there was `reopen` has nothing to reopen.

### Names and connections
- A name is 1 to 16 letters or digits, and is never freed. There's room for 100,000.
- A lost key can't be replaced. So a name whose key never arrived, because of a crash or a broken
  connection, stays lost.
- A `join` that may or may not have been saved still gives the key, but doesn't sign the player in.
  Each try counts toward an address's 60 in an hour.
- When the server's memory or files have no room for another connection, newcomers are turned away.
- Lines that are sent together are answered one by one. If the client hangs up without reading the
  replies, the rest of its lines may be dropped.
- A wrong key, a line over 256 bytes or an hour's silence ends a connection. A typing mistake
  doesn't.
