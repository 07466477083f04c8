# The Drifting Districts

A game about a city of eight rafts, served over TCP. By day, residents walk to the nearest shops.
Overnight the rafts slide toward the places that their residents visited, which breaks bridges and
changes every shop's customers. You open shops, run footbridges for tolls, and hold festivals to tug
a wealthy district to your door.

## Running it

    stet build
    tmp/main --listen 127.0.0.1:7000 --data data --day 2m

Connect with any line-by-line client, such as `nc 127.0.0.1 7000`. The city is saved in the `--data`
folder. Days pass only while a player is signed in, and one ends early when they've all gone to
`sleep`, so you can play alone at your own pace. Nothing is encrypted, including your login key.

## Playing

In a new city, type these lines:

    join ann
    open A1 tea
    festival A1 C
    sleep

The dawn map shows that Coral Row has come around to your shop, and says why. This is part of it:

    +---+---+---+---+---+       +---+
    |C1< C2< C3< C4< C5s|B7^ B8^| .   .   .   .   .   .   .   .   .
    +---+           +---+---+---+---+
      . |C6< C7< C8<|A1t A2  A3  A4 | .   .   .   .   .   .   .   .
        +---+---+---+               +   +---+---+
      .   .   .   . |A5  A6  A7  A8 |~b~|D1< D2<|~c~ ~c~ ~c~ ~c~ ~c~

    C Coral Row slid 11 west and 2 north, which cuts the day's trips from 2687 steps to 2359.
        its 48 trips for the festival at A1: 516 steps shorter
        its 8 trips for tea at A1: 86 steps shorter
        its 8 trips for bread at B5: 58 steps longer
        its 8 trips for rope at D4: 270 steps longer
        all other trips: 54 steps shorter

`A1t` is plot A1 with a tea shop (the others are bread, fish, rope and silk), a dot is water, and
`=` and `#` are bridges. Arrows mark a raft that moved, and `~c~` is where raft C was.

| To | Type |
|-|-|
| Learn | `help`, `rules` |
| Sign in or out | `join NAME`, `login NAME KEY`, `quit` |
| Look | `map`, `districts`, `shops`, `bridges`, `today`, `dawn`, `me`, `top` |
| Plan | `walk PLOT PLOT`, `scout PLOT GOOD`, `forecast PLOT DISTRICT` |
| Build | `open PLOT GOOD`, `close PLOT`, `bridge PLOT PLOT`, `unbridge PLOT PLOT` |
| Tug a district | `festival PLOT DISTRICT` |
| End your day | `sleep` |

`rules` gives the prices and distances, and NOTES.md has the finer points. Every reply, and every
dawn that's sent to you, ends with an empty line. A refusal begins with `No:`, and a change that
couldn't be saved for certain begins with `Trouble:`.

## What's proved

- Districts keep their shapes.
- No two plots are ever on one square, and no group of rafts is ever cut off from the rest. This is
  checked on every step that a raft tries and when a saved city is read. It's proved that the check
  can't be skipped, and that what passes it has no overlap and no island.
- In the night's moves, one raft moves at a time, and only if the weighted total of the day's trips
  gets strictly shorter, and that of its own residents' trips to other districts does too. Measuring
  the trips, that rafts do move, and that the moves are what's saved and shown are only tested.
- Given the distances, a household picks the nearest shop with the good that it wants, or the oldest
  of the nearest, and goes without only if none is within 20 steps. Finding the distances is only
  tested.
- The day's list of trips has no household's errand for a good twice. That it misses none, how often
  each is made, and the sales, tolls and festival trips are only tested.
- Closing a shop or a bridge never removes another player's, and a payment takes exactly its price
  or is refused. That each command acts for the player who's signed in is only tested.

## What's checked at run time

Nothing is saved if a day would be repeated or skipped, a raft would move by day, a bridge wouldn't
reach both of its ends, or a player's key would change.

## What's only tested

Everything else. Random games are compared with a plain model (src/plain.tests), which works out the
trips, the takings and the dawn's figures for itself. Simulations cover players who act at once, and
crashes and disk faults during a night. test/crowd.py plays the built server with a shop on every
plot and 359 connections.
