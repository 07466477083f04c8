# The Drifting Districts

The Drifting Districts is a game about keeping shop in a city of eight rafts. You can play it alone
or with friends, by typing lines to a small server.

By day, residents walk to the nearest shops. Overnight the rafts slide toward the places that their
residents visited, which breaks bridges and changes every shop's customers. You open shops, run
footbridges for tolls, and hold festivals to tug a wealthy district to your door. Each night, every
district favors one shop, and its keeper gains renown. Whoever has the most renown after ten days is
the season's champion.

## Starting the game

Build the server and start it:

    stet build
    tmp/main --listen 127.0.0.1:7000 --data data --day 2m

It saves the city in the `--data` folder, and `--day` says how long a day lasts. In another
terminal, connect with any line-by-line client:

    nc 127.0.0.1 7000

## Your first day

In a new city, type these lines, one at a time:

    join ann
    open A1 tea
    festival A1 C
    sleep

`join` gives you 150 coins and a `login` line. Keep that line, since it's the only way to come back
as Ann. You then open a tea shop on plot 1 of raft A for 60 coins, and pay 50 to invite raft C,
Coral Row, to a festival there. Days pass only while a player is signed in, and one ends early when
they've all gone to `sleep`, so the dawn comes at once.

The dawn's map shows that Coral Row has come around to your shop. This is part of it:

    +---+---+---+---+---+       +---+
    |C1< C2< C3< C4< C5s|B7^ B8^| .   .   .   .   .   .   .   .   .
    +---+           +---+---+---+---+
      . |C6< C7< C8<|A1t A2  A3  A4 | .   .   .   .   .   .   .   .
        +---+---+---+               +   +---+---+
      .   .   .   . |A5  A6  A7  A8 |~b~|D1< D2<|~c~ ~c~ ~c~ ~c~ ~c~

`A1t` is plot A1 with a tea shop, and the other goods are bread, fish, rope and silk. A dot is
water, and `=` and `#` are bridges. Arrows mark a raft that moved, and `~c~` is where raft C was.
Below the map, the dawn says why each raft moved:

    C Coral Row slid 11 west and 2 north, which cuts the day's trips from 2687 steps to 2359.
        its 48 trips for the festival at A1: 516 steps shorter
        its 8 trips for tea at A1: 86 steps shorter
        its 8 trips for bread at B5: 58 steps longer
        its 8 trips for rope at D4: 270 steps longer
        all other trips: 54 steps shorter

Further down, two districts favor your shop, and the last line has your takings:

    C Coral Row favors ann's tea at A1, 5.6 steps away: 3 renown.
    E Eel Corner favors ann's tea at A1, 8.3 steps away: 1 renown.
    Your tea shop at A1 took 64 coins from 32 trips, and paid 10 in rent.

Type `me` to see that you now have 94 coins and 4 renown.

## How to win

Each night, once the rafts have moved, every district favors one shop on another raft: the one with
the shortest average walk from its eight households. Every shop that was open at dusk competes, and
so do the town's stalls. In a tie the older shop wins. Its keeper gains renown equal to what the
district pays, which `districts` lists, and a shop may win several districts.

Days 1 to 10 are season 1, and so on. After its last night's favors, whoever has the most renown is
champion. Those who tie share it, and nobody is champion if nobody has any. Then everyone's renown
returns to 0, while coins, shops, bridges and rafts carry on. Renown can't be spent.

## The commands

| To | Type |
|-|-|
| Learn | `help`, `rules` |
| Sign in or out | `join NAME`, `login NAME KEY`, `quit` |
| Look | `map`, `districts`, `shops`, `bridges`, `today`, `dawn`, `me`, `top` |
| See who's winning | `season`, `champions`, `favors`, `favors PLOT GOOD` |
| Plan | `walk PLOT PLOT`, `scout PLOT GOOD`, `forecast PLOT DISTRICT`, `forecast PLOT DISTRICT GOOD` |
| Build | `open PLOT GOOD`, `close PLOT`, `reopen PLOT`, `bridge PLOT PLOT`, `unbridge PLOT PLOT` |
| Tug a district | `festival PLOT DISTRICT` |
| End your day | `sleep` |

`rules` gives the prices and distances, and NOTES.md has the finer points. `season` lists the ten
who have the most renown, and `champions` lists the latest ten results. Every reply and every dawn
ends with an empty line. A refusal begins with `No:`, and a change that couldn't be saved for
certain begins with `Trouble:`.

**You can look ahead for nothing.** `scout` says what a shop would take today. `favors` says which
shop each district would favor tonight, and `favors PLOT GOOD` counts one more shop. `forecast` says
how near a festival would bring a district, which bridges it would break or spare, and which favors
it would change. For an empty plot, add the good that you'd sell there, as in `forecast A1 C tea`.

**You can take back a `close`.** `reopen PLOT` brings back the shop that you closed there today, for
nothing and as old as it was. The chance ends at dusk, or as soon as anyone opens another shop on
that plot. You still may keep only four shops. Whoever owns nothing pays only what they can for a
shop, but one that cost less than 60 coins can't be kept together with an older one.

## Running a server for others

Only let people that you trust reach the server, because it has these limits:

- **One address can take every free plot.** One person may have several names, and the 60 that an
  address can join with in an hour are more than enough.
- **A player who's alone can sleep through a season in ten seconds.** Meanwhile, absent players'
  rafts drift and their rent falls due.
- **Nothing is encrypted,** including the login keys.

A city that an older version saved carries on, with nothing lost. Back it up first if you may want
to go back, since an older version can't open what this one saves.

### Backups

Stop the server cleanly before you copy its data:

1. Press Ctrl-C, or send it SIGTERM, as a plain `kill` does. `kill -9` or closing its terminal isn't
   a clean stop.
2. Wait for it to exit with status 0. If it doesn't, or it had already crashed or been killed, start
   it and stop it again.
3. Copy the whole `--data` folder, including `state.end`, which records where the data ends.

If that copy is cut short, the server refuses to start on it, and exits with status 4. Copy it
again, and don't remove `state.end` to get past that.

**A copy of a running, killed or crashed server's data has no such check,** and nor does one that
lacks `state.end`. If it's cut short, the server may start on it anyway, without the latest changes.
Players who had just joined are then gone, and their keys are refused.

## What's proved

`stet prove` shows that the rules below hold for every input. The proofs take the lengths and routes
of walks as given, cover the calls that don't panic, and trust the store to keep what's saved. They
aren't about the words that players read. The next section says what else they leave out.

**The rafts**
- Districts keep their shapes. No two overlap, and none is cut off from the rest. That's checked on
  every step that a raft tries and when a city is read, and it's proved that the check can't
  be skipped and lets neither fault through.
- Rafts move only when a day ends, pulled by that day's trips. No day is repeated or skipped.
- Each raft has one turn a night. It moves only if that shortens both the whole city's trips and its
  own residents', counting each trip as often as it was made. Of the places found that would help
  its residents, it takes one that's best for the city, and stays only if none would help the city.
- A night adds no bridge, and after a move it leaves none that can't stand.
- The saved dawn has each move's true distance, totals and broken bridges, or else a reason for
  staying that's true of the places found.

**Trips and coins**
- Each household goes for just the goods that it wants and can get within 20 steps, as often as it
  wants them, to the nearest shop or the oldest of the nearest. Each invited household makes six
  trips to a festival, and no other makes any. No errand is listed twice.
- A night adds to a purse just its sales and tolls, once for each trip, and takes just the rent of
  the shops that stay open. A shop closes at night only if its keeper is left with less than the
  rent.
- A command that builds, closes, reopens or invites costs exactly its price, and a refused one costs
  nothing. A new shop costs 60 coins to anyone who has an open shop or a bridge. Anyone else pays
  what they can, up to 60, and is never refused a shop that a free plot allows.
- A city that began on this version never has two shops on a plot, two bridges between the same
  plots, or the same festival twice. Nobody in it keeps a shop that cost less than 60 coins together
  with an older one.

**Favor and seasons**
- Each district's favor goes to the shop that "How to win" says, and the saved dawn records it.
- A night adds to a player's renown just what those districts pay, and no command changes it.
- Every tenth night settles its season. The champions are just those with the most renown, if anyone
  has some, and renown returns to 0. No result is added at another time, changed or removed.
- The rafts, bridges and favors that are worked out ahead for a city are those that its night
  leaves.

**The players**
- A command that builds, closes, reopens or invites leaves the coins, open shops, bridges and
  festivals of everyone else as they were. Joining changes neither the city nor another player, and
  a question changes nothing that's saved.
- A connection acts and asks only as the player who's signed in on it. Signing in takes a new name,
  or a key that passes the check for that name. A player is never removed or given another key.
- No command alters a shop's plot, good, keeper or age, and a new shop is the newest.
- Only its keeper's `close` makes a shop one to reopen, and only their `reopen` brings it back, to
  its old place among the others. A night or a new shop on its plot ends that chance, and no other
  command loses it. Until then, `reopen` is refused just when the rules for shops leave no room for
  it.
- Upgrading an older city keeps its shops in their order. If it's from the version just before this
  one, it's proved to keep everything else too.

## What's only tested

Everything else is only tested. These are the main things:

- **Walks and slides:** finding the shortest walk and the places that a raft can reach, the order of
  the turns, a tie between places, whether a bridge can stand, and that none breaks without cause.
- **Answers:** that `scout`, `favors` and `forecast` suppose the right shop and festival, and so
  come true. All the words and maps are only tested too, as are the dawn's pulls and receipts.
- **Commands:** reading a line, when any other `open`, a bridge or a festival is refused, and that a
  refusal changes nothing at all. So is what a command does to the player's own bridges and
  festivals, that a closed shop does no business, and that the newest shops close first for rent.
- **The server:** when a day ends, checking a key, whose receipts a dawn shows, reading a city from
  the disk, and what happens in a race, a shutdown or a crash.

`stet test --thorough --scripts` tests them in these ways:

- Random games are compared with a slow, plain model of the rules, in src/plain.tests. Forecasts are
  compared with really opening or reopening the shop, holding the festival and playing the night.
- Simulations run the server with players who act at once, and with crashes and disk faults. Those
  that play a night are slow, so only some of their faults and orders are tried.
- Cities that three older builds saved, in test/, are opened and played on.
- test/crowd.py plays the built server for over a season, with a shop on every plot and 359
  connections. It also checks that no key is on the disk, and that a cut-short backup is refused.

The running server also refuses to save a bridge that doesn't reach both of its ends, a skipped or
repeated day, a move or any renown by day, a changed result or a changed key.
