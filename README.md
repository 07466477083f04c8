# The Drifting Districts

A game about a city of eight rafts, served over TCP. By day, residents walk to the nearest shops.
Overnight the rafts slide toward the places that their residents visited, which breaks bridges and
changes every shop's customers. You open shops, run footbridges for tolls, and hold festivals to tug
a wealthy district to your door. The districts' favor brings renown, and whoever has the most is the
season's champion.

## Running it

    stet build
    tmp/main --listen 127.0.0.1:7000 --data data --day 2m

Connect with any line-by-line client, such as `nc 127.0.0.1 7000`. The city is saved in the `--data`
folder. One that an older version saved carries on, with its shops as old as they were and nothing
to reopen, and with no renown and no results if it's from before there were seasons. Back it up
first if you may want to go back, since the older version can't open what this one saves.

Days pass only while a player is signed in, and one ends early when they've all gone to `sleep`, so
you can play alone at your own pace. Nothing is encrypted, including your login key.

**One address can take every free plot.** One person may have several names, and the 60 that an
address can join with in an hour are more than enough. So only let people that you trust reach the
server.

### Backups

Stop the server cleanly before you copy its data:

1. Press Ctrl-C, or send it SIGTERM, as a plain `kill` does. `kill -9` or closing its terminal isn't
   a clean stop.
2. Wait for it to exit with status 0. If it doesn't, or it had already crashed or been killed, start
   it and stop it again.
3. Copy the whole `--data` folder, including `state.end`, which records where the data ends.

If that copy is cut short, the server refuses to start on it, and exits with status 4. Copy it again,
and don't remove `state.end` to get past that.

**A copy of a running, killed or crashed server's data has no such check,** and nor does one that
lacks `state.end`. If it's cut short, the server may start on it anyway, without the latest changes.
Players who had just joined are then gone, and their keys are refused.

## Playing

In a new city, type these lines:

    join ann
    open A1 tea
    festival A1 C
    sleep

The dawn map shows that Coral Row has come around to your shop, and says why. This is part of it:

    +---+---+---+---+---+       +---+
    |C1< C2< C3< C4< C5s|B7^ B8^| .   .   .   .   .   .   .   .   .
    +---+           +---+---+---+---+
      . |C6< C7< C8<|A1t A2  A3  A4 | .   .   .   .   .   .   .   .
        +---+---+---+               +   +---+---+
      .   .   .   . |A5  A6  A7  A8 |~b~|D1< D2<|~c~ ~c~ ~c~ ~c~ ~c~

    C Coral Row slid 11 west and 2 north, which cuts the day's trips from 2687 steps to 2359.
        its 48 trips for the festival at A1: 516 steps shorter
        its 8 trips for tea at A1: 86 steps shorter
        its 8 trips for bread at B5: 58 steps longer
        its 8 trips for rope at D4: 270 steps longer
        all other trips: 54 steps shorter

`A1t` is plot A1 with a tea shop (the others are bread, fish, rope and silk), a dot is water, and
`=` and `#` are bridges. Arrows mark a raft that moved, and `~c~` is where raft C was.

| To | Type |
|-|-|
| Learn | `help`, `rules` |
| Sign in or out | `join NAME`, `login NAME KEY`, `quit` |
| Look | `map`, `districts`, `shops`, `bridges`, `today`, `dawn`, `me`, `top` |
| See who's winning | `season`, `champions`, `favors`, `favors PLOT GOOD` |
| Plan | `walk PLOT PLOT`, `scout PLOT GOOD`, `forecast PLOT DISTRICT`, `forecast PLOT DISTRICT GOOD` |
| Build | `open PLOT GOOD`, `close PLOT`, `reopen PLOT`, `bridge PLOT PLOT`, `unbridge PLOT PLOT` |
| Tug a district | `festival PLOT DISTRICT` |
| End your day | `sleep` |

`forecast PLOT DISTRICT` says how near a festival would bring that district to a plot that has a
shop. For an empty plot, add the good that you'd sell there, as in `forecast A1 C tea`. That shop
then counts both with the festival and without. A forecast goes on to each bridge, whoever runs it,
that the festival would break or spare, in the order of `bridges`. It leaves out one that would stand
or break either way. It ends with each district whose favor the festival would move to another shop.

The reply to `festival` names the day that it's held on. One that's sent just as night falls is held
the next day, even if its reply comes before the dawn.

`reopen PLOT` brings back the shop that you closed there today, for nothing. It has its good and its
age, so it wins the ties that it won before. Until then it's closed in every way, and the chance
ends at dusk, or as soon as anyone opens another shop on that plot. You still may keep only four,
and a shop that cost less than 60 coins can't be kept together with an older one. A shop that closed
for rent never comes back, and bridges and festivals can't be taken back this way.

When a shop opens for less than 60 coins, a second line lists any of yours that you can't reopen
while it's open. A `reopen` that's refused for a cheap shop lists the plots to close first. Both
lists begin with the oldest shop.

If you name the plot and the good of a shop that's waiting for you to reopen it, `scout`, `favors`
and `forecast` answer for that shop, at its own age, even if `reopen` would be refused just now. Your
other shops count as they stand. The answer begins "This is for your closed tea at G4, if you reopen
it." For anyone else, or another good, it's for a new shop.

`rules` gives the prices and distances, and NOTES.md has the finer points. Every reply, and every
dawn that's sent to you, ends with an empty line. A refusal begins with `No:`, and a change that
couldn't be saved for certain begins with `Trouble:`.

## Winning

Each night, once the rafts have moved, every district favors one shop on another raft: the one with
the shortest average walk from its eight households. Every shop that was open at dusk competes, and
so do the town's stalls. In a tie the older shop wins. Its keeper gains renown equal to what the
district pays, which `districts` lists, and a shop may win several districts. The dawn has a line
for each district:

    A Amber Quay favors the town's bread at B5, 7.0 steps away.
    B Bellmoor favors ann's tea at A7, 6.5 steps away: 2 renown.

Days 1 to 10 are season 1, and so on. After its last night's favors, whoever has the most renown is
champion. Those who tie share it, and nobody is champion if nobody has any. Then everyone's renown
returns to 0, while coins, shops, bridges and rafts carry on. Renown can't be spent.

`favors` says how tonight would go as things stand, and `favors PLOT GOOD` says how it would go if
that shop opened. `me` has your renown, `season` has the ten who have the most, and `champions` has
the latest ten results.

## What's proved

The proofs take the distances and routes as given, since finding the shortest walk is only tested.
They cover the calls that don't panic, and they trust the store to keep its rows. It's proved that a
refused command costs nothing and harms nobody else's open shops, bridges or festivals. That it
changes nothing at all is only tested.

**The rafts**
- Districts keep their shapes.
- No two plots are ever on one square, and no group of rafts is ever cut off from the rest. This is
  checked on every step that a raft tries and when a saved city is read. It's proved that the check
  can't be skipped, and that what passes it has no overlap and no island.
- Rafts move only when a day ends, and no day is repeated or skipped. It's that day's trips that
  pull them, and the rafts and bridges are saved as the night leaves them. When a day ends is only
  tested.
- Each raft has one turn a night. It moves only if that shortens both the whole city's trips and its
  own residents' trips to other districts. Each trip counts as many times as it was made.
- Of the places that were found for it and would help its residents, a raft takes one that's best
  for the city, and stays only if none would help the city. Finding those places, breaking a tie and
  the order of the turns are only tested.
- A night adds no bridge, and if a raft moves, every bridge that's left can still stand. Judging
  whether a bridge can stand, and that a night breaks no bridge without cause, are only tested.
- The saved dawn has how far each raft really went, the totals before and after, and the bridges
  that it broke, or else a reason for staying that's true of the places that were found. Its figures
  for each pull, its receipts, and the words and the map that players read are only tested.

**The trips**
- Each household goes for every good that it wants and can get within 20 steps, as often as it wants
  it, and for nothing else. It goes to the nearest shop with that good, or the oldest of the
  nearest. No errand is listed twice.
- Each household that's invited to a festival makes six trips to it, and no other makes any.
- A city that began on this version never has two shops on a plot, two bridges between the same
  plots, or two festivals with the same plot and guests, any of which would count a trip twice.

**The players**
- A night adds to a purse just one sale for each errand to its shops and one toll for each trip over
  each of its bridges, and takes just the rent of the shops that stay open. A shop closes at night
  only if its keeper is left with less than the rent. That the newest close first is only tested.
- A command that builds, closes, reopens or invites leaves the coins, open shops, bridges and
  festivals of every other player, and of the town, as they were. It costs exactly its price. What
  it does to the player's own bridges and festivals is only tested.
- A new shop costs 60 coins to anyone who has an open shop or a bridge. Anyone else pays what they
  can, up to 60, and is never refused a shop that a free plot allows. When any other `open` is
  refused, as for a fifth shop, is only tested. So is when a bridge or a festival is refused.
- A connection gives those commands, and asks its questions, only as the player who's signed in on
  it. Signing in takes a new name, or a key that passes the check for that name, and the connection
  is then that player and no other. Reading the line, that check, and whose receipts a dawn shows
  are only tested.
- A question, such as a forecast or `favors`, changes nothing that's saved, so it costs nothing.
  That a forecast comes true is only tested.
- Joining leaves the city and every other player as they were. Neither joining nor a command changes
  the saved dawn.
- A player is never removed or given another key. Only src/players.stet can read a key's hash, which
  the compiler enforces.

**Reopening**
- No command alters a shop's plot, good, keeper or age, whether it's open or closed. A new shop is
  newer than all the others, and the open shops are always in the order of their ages. So one that's
  reopened has its old place, whatever has opened, closed or reopened since.
- Only its keeper's `close` makes a shop one to reopen, and only their `reopen` brings it back,
  for nothing. That `close` takes the shop out of the day's business is only tested.
- A new shop on its plot ends the chance to reopen, and no other command loses it. A night leaves
  nothing to reopen, not even a shop that closed for rent.
- In a city that began on this version, nobody ever keeps a shop that cost less than 60 coins
  together with an older one.
- A player who has a shop to reopen is refused just when they already keep four, it would put such a
  cheap shop with an older one, or its plot is taken or doesn't allow its good.
- Reopening a shop leaves the open shops just as a question about that shop supposes them, in the
  same order. That `scout`, `favors` and `forecast` pick the right shop is only tested.
- A city that an older version saved has its shops in the same order, and nothing to reopen. Reading
  it from the disk is only tested.

**Favor and seasons**
- Each night, every district favors just one of the shops that were open at dusk. It's on another
  raft, and has the shortest average walk once the rafts have moved, or is the oldest of those that
  do. The saved dawn has those eight favors, with their true distances.
- A night adds to a player's renown just what each district that favored one of their shops pays.
  Nobody gains any without a shop, or loses any before the season ends. Nothing but a night changes
  it, so no command does.
- Every tenth night settles its season, after its own favors. The champions are just those with the
  most renown, or nobody if nobody has any, and everyone's renown is then 0. No result is added at
  any other time, and none is ever changed or removed.
- The favors that are worked out ahead for a city are those that its night awards, and the bridges
  are those that it leaves standing. That `favors` and `forecast` ask about the right city, with the
  shop or the festival in it, is only tested. So is which bridges a forecast names.
- All the words that players read are only tested, including the order and the figures in `season`,
  `champions` and `me`.

## What's checked at run time

Nothing is saved if a bridge wouldn't reach both of its ends. The proved rules about days, moves by
day, renown by day, results and keys are also checked at each save.

## What's only tested

Everything else.
- Random games are compared with a plain model (src/plain.tests). It works out the distances, the
  trips, every receipt, the places that each raft can reach, each raft's move or reason for staying,
  the favors, renown and a season's result. Where the rules allow several shortest walks or slides,
  it checks that the game took one of them, and counts the tolls and the broken bridges from that.
- Random openings, closings and reopenings are compared with a plain list in which a closed shop
  never leaves its place. That covers the warning about a cheap shop and the plots that a refusal
  says to close, which are then really closed.
- In random games, forecasts, scouts and `favors` are compared with what happens when a player
  really opens the shop and holds the festival, including the bridges that break. In cities with
  ties, the answers about a closed shop are compared with really reopening it.
- Examples cover the dawn's words and arrows, and that no reply to one player depends on another's
  key or receipts.
- Simulations cover players who act at once, shutdowns, and crashes and disk faults during a join, a
  command, a night or the end of a season. One has a festival race the night, and checks the day in
  its reply. Those that play a night are slow, so the gate tries only some of their faults and orders.
- Cities that were saved before there were seasons (test/before_seasons) and before there was
  `reopen` (test/before_reopening) are opened and played on.
- test/crowd.py plays the built server for over a season, with a shop on every plot and 359
  connections, and checks that no key is on the disk. It closes and reopens all those shops at once,
  asks about a closed one, and also fills a server that has 64 MB with visitors. After a clean stop,
  it checks that a whole copy of the data starts, and that one that's cut short doesn't.
