# Notes

## Open questions about the spec
- **Should an answer about a closed shop leave out the shops that block its `reopen`?** It doesn't:
  it's for the city as it stands, with that one shop added, since a player who keeps four could close
  any of them. Closing one to make room is another change, which rule 18 doesn't cover. After
  `open G4 tea`, `festival G4 A`, `close G4` and `open A7 tea`, `scout G4 tea` says 72 coins. But G4
  can only be reopened after `close A7`, and then `scout` says 98, which is what it takes.

## Rules that must always hold
1. Every district keeps its shape, and no two districts ever overlap.
2. The city is always in one piece.
3. A district moves only if that shortens the day's trips overall, weighted by how often they were
   made, and the dawn map gives the true figures.
4. Each completed trip is counted once: one sale, one pull, and one toll at each bridge on its way.
   A trip that nobody made counts for nothing, and a crash neither repeats a day nor leaves half
   of one.
5. Residents walk to the nearest place that meets their need.
6. Nobody else can spend my coins or close what I own, and a refused command costs me nothing.
7. What the server has confirmed is still there after a crash.
8. My key is shown only to me, and is never saved.
9. Nobody who keeps a shop or runs a bridge pays less than 60 coins for a shop, and nobody who owns
   nothing is refused one for lack of coins.
10. If the city gets the shop and the festival that a forecast was asked about, and nothing else
    changes before dusk, the night does just what the forecast said.
11. Asking for a forecast or for `favors` changes nothing and costs nothing.
12. If nothing else changes before dusk, favors go just as `favors` or `forecast` said.
13. My renown is exactly the favors that my shops have won this season, each counted once, crash or
    not. No command changes it.
14. Each season is settled once, and its result never changes.
15. A shop that I've reopened is just as it would be if I'd never closed it.
16. Only I can reopen my shop, and only on the day that I closed it.
17. If nothing else changes before dusk, a festival breaks and spares just the bridges that its
    forecast named.
18. If nothing else changes, what I'm told about my closed shop is what I get by reopening it.
19. A festival is held on the day that its reply names.

## Other rules that a player would notice
- The seasons never run out, and the city goes on for good.
- A day's trips are all worked out at dusk, in the city as it then stands. So a shop or a bridge
  counts for the whole day however late it opened, and for nothing if it closed before dusk.
- A command that arrives while the night is being saved counts for the next day, though its reply may
  come before the dawn.
- A trip's length is the shortest real walk, in steps, over rafts and bridges. So a move that would
  break a busy bridge has to make up for the detour.
- A trip is the way there. The way home adds no sale, toll or pull.
- Tolls don't put anyone off. Where two ways are equally short, residents take one of them.
- A raft moves only if both its own residents and the whole city gain.
- Bridges don't make the city connected. Rafts have to touch along an edge.
- A raft goes a square at a time, straight or diagonally, and the city is whole after each square.
  It never turns, pushes another raft or squeezes between two corners. It takes a way with the
  fewest squares, and a straight line if that's one, but doesn't turn aside to spare a bridge.
- Each raft has one turn a night, and those whose residents made the most trips to other districts
  go first, with ties in the order of the alphabet. A raft takes the place with the lowest total for
  the city, and the nearest such place in a tie. The dawn's reasons are about the city at its turn.
- A bridge stretches or shrinks with its rafts, up to three squares. It breaks at the first square of
  a slide where it can't stand. Bridges have no upkeep, and may pass over one another.
- A shop costs what you can pay, up to 60 coins, only if you keep no shop and run no bridge.
  Otherwise it costs 60. Whoever takes down or loses all that they own may have the cheap shop.
- A shop that cost less than 60 coins can't be kept together with an older one. `reopen` refuses
  whichever would be the second, and the chance to reopen it remains.
- `reopen` looks first for a shop to reopen, then at the limit of four, and then at cheap shops. Only
  the last of those refusals lists plots to close.
- A shop that's waiting to be reopened doesn't count as kept, for the cheap shop or anything else.
  The keeper's own new shop on its plot ends the chance too, but an `open` that's refused doesn't.
- A forecast for such a plot needs the good, even from its keeper, since the plot is empty.
- A city that was saved before there was `reopen` has nothing to reopen.
- Nothing is refunded for a shop that closes or a bridge that's lost. A festival goes on even if its
  shop closes.
- Takings come in before rent is due. If the purse runs short, the newest shops close.
- Guests go to a festival however far it is. A plot has one festival a day at most, though the
  town may invite two districts to the same one.
- A festival's guests pay tolls, even if that repays its host.
- Forecasts have no limit, and nobody has to sign in for one. The asker needn't be able to pay
  for the shop or the festival, or have room for another shop.
- `scout`, `favors PLOT GOOD` and a forecast for an empty plot take their shop to be the newest,
  unless it's the asker's own closed shop.
- A forecast for an empty plot is refused where `scout` is, and then where a forecast at that shop
  would be. Without a good, it's refused before anything else about the plot or the district is
  looked at.
- A district's favor goes to a shop whatever it sells and however far away it is, and even if the
  shop closes for rent that night. The walk is measured over the bridges that outlast the night.
- For a tie over a favor, the town's stalls are the oldest shops, in the order B5, E5, G8, D4, C5.
  The town gains no renown.
- A keeper gains renown whether or not they're signed in, and keeps it when a shop closes.
- `favors` has no limit, and nobody has to sign in for it, or for `season` or `champions`.
- `favors PLOT GOOD` is refused where `scout` is.
- The favors of a season's last night count for that season. So the next dawn shows renown that
  `me` no longer does.
- `season` ranks up to ten who have renown, with ties by name, even if they own nothing.
- `champions` gives the latest ten results, though every one stays saved.
- A city that was saved before there were seasons carries on in the season that its day falls in.
  That season is settled on its usual night, however little of it is left. The saved dawn reads as
  it did, with no favors.
- The town's five stalls pay no rent and never close. Its festivals begin on day 2.
- Shops earn and pay rent while their keepers are away, if somebody else is playing.
- A day lasts at least a second. Its clock starts over after a restart, or when everyone has left.
- No day ends once the server has been told to stop.
- `sleep` lasts until the next dawn or until the player leaves, and doesn't stop them from acting.
- The dawn shows a player only their own receipts, but shows everyone all eight favors.
- A client that falls behind gets only the latest dawn, and only the latest is kept.
- `top` ranks only those who keep a shop or a bridge.
- A name is 1 to 16 letters or digits, and is never freed. One person may have several.
- A lost key can't be replaced. So a name whose key never arrived, because of a crash or a broken
  connection, stays lost.
- A `join` that may or may not have been saved still gives the key, but doesn't sign the player in.
- There's room for 100,000 names, and an address may try to join 60 times an hour.
- When the server's memory or files have no room for another connection, newcomers are turned away.
- Lines that are sent together are answered one by one. If the client hangs up without reading the
  replies, the rest of its lines may be dropped.
- A wrong key, a line over 256 bytes or an hour's silence ends a connection. A typing mistake
  doesn't.
