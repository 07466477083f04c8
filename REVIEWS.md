# Reviews

## 2027-01-07, after `reopen` (14a0b97)

**No bug found.**

### What was tried, on the built server
- 24 random games of 31 days, with 2 to 12 players and about 200 kills, against a model written for
  this review. Purses, the order of shops, what's refused, sales, the totals for each move, favors,
  renown and champions all matched. Tolls were checked only against an upper bound, and a raft's
  choice of place wasn't checked.
- Odd lines: tabs, CRLF, capitals, bytes that aren't UTF-8, 256 and 257 bytes, a line split by a
  dawn, and a client that hangs up. Odd values of `--day`.
- Eight connections of one player closing and reopening one shop, through one-second days.
- A full city with 28 bridges, while 300 visitors kept asking for `forecast` or `shops`. A player's
  command or night took under 0.2 s. 20,000 closes and reopens took 5 s.
- Cities played for 11 days on the builds from before seasons and from before `reopen`. Each read the
  same after the upgrade, and after a `close`, a kill and a `reopen`.
- Writes that fail during a `reopen` and a night, a data folder behind a link, one removed while in
  use, a second server on the same folder, and each data file cut short or missing.

### For the owner to decide
None of these breaks a rule, but each could hurt a player.
1. **A shop can be lost by trying another plot while short of coins** (the open question in
   NOTES.md). Type `open G4 tea`, `festival G4 A`, `close G4` and `open A7 tea`, which takes the last
   40 coins. `reopen G4` is then refused until A7 is closed, so one of the two is gone at dusk. The
   reply to `open` gives no warning, and the refusal doesn't say which shop to close.
2. **A rival can end your chance to reopen, for nothing.** Ann closes G4. Bo, who has no coins and
   nothing open, types `open G4 bread` (0 coins) and `close G4`. The plot is empty again, but Ann's
   `reopen G4` is refused. The ticket asks for this, but it also wants closing a shop to `scout` to
   be safe.
3. **Someone who's alone can play out a season in 10 seconds.** With the only other player signed
   out, Bo typed `sleep` ten times and was champion. Absent players' rafts drift, and their rent
   falls due, at that pace too.
4. **One address can take every free plot,** as README.md warns. 59 names from one address did.
5. **A copy of a killed server's data that's cut short starts without its latest changes.** With
   `state.1` cut before a player's `join`, the server started, logged only that it had removed 30
   incomplete bytes, and refused that player's key. After a clean stop, it refuses to start on such
   a file. This is the store's way, but README.md advises a backup without saying to stop the server
   cleanly first.

## 2027-01-07, a second look (5ebcba8)

**No bug found.** This review looked where the one above didn't.

### What was tried, on the built server
- 20 random games of 40 days, with 2 to 25 players and up to 32 bridges, against a new model. It
  worked out where each raft goes and the order of the turns (736 moves), every reason for staying,
  each pull's figures, the 558 broken bridges, every receipt and 645 forecasts. They all matched,
  and so did the plots, shops, arrows and bridges on the maps. Each trip's `walk` was a shortest one,
  and the tolls were exactly those of these walks. The town's festivals were taken from the dawn.
- 100,000 names, ten more that were refused, and a kill. Then 4,000 of those players signed in at
  once and played a season, at about a second a day.
- One city for nearly 2,700 days, and then a kill. Its memory stayed at about 6 MB, and `champions`
  stayed in order.
- A real hour's silence, with a dawn every two minutes. The player and the visitor were both let go
  on time.
- Cities from the first version, from before forecasts for empty plots and from before `reopen`,
  each after a kill and after a clean stop. Each carried on. Once the city had changed, the older
  build refused the data and left it unharmed.
- 30 copies of the data, taken while a player was busy. Each started, and knew that player's key.
- 10,000 logins and quits with nobody asleep, which ended no day. A client that never reads, a server
  that's paused for eight days' time, festivals sent right at dusk, a last line that's cut short,
  first lines that look like HTTP, and 1,500 forecasts on one connection.

### For the owner to decide
None of these breaks a rule, but each could hurt a player. The five above still stand.
1. **A forecast doesn't say that the festival would break your own bridge.** Type `open A1 tea`,
   `bridge C1 B3` and `forecast A1 B`. It tells only of a shorter walk and three favors. After
   `festival A1 B` and `sleep`, the bridge is gone. Without the festival it stands, and `bridges`
   gives it 102 coins for the next day.
2. **`scout` and `favors` undervalue a shop that you could reopen.** Ann opens tea at G4, and Bo at
   G6. After Ann's `close G4`, `scout G4 tea` says 0 coins, and `favors G4 tea` gives High Tide to
   G6. But `reopen G4` brings 98 coins and High Tide. NOTES.md says so, but the replies don't, and
   the ticket has players close a shop just to compare plots in this way.
3. **A festival that's sent just as night falls is held the next day.** It was asked for and paid
   for with the old map in mind, and its reply, which comes before the dawn, doesn't name the day.
   This happened with `festival G4 A` sent in the moment that the night was being worked out.
   NOTES.md allows it.
4. **Once you've typed `sleep`, someone else can end your chance to reopen.** With Bo signed in, Ann
   types `open G4 tea`, `sleep` and `close G4`. Bo hangs up, night falls at once, and `reopen G4` is
   refused. She had been told that night was 3,599 seconds off, or when one more player slept. She
   can still act while asleep, but no command wakes her.
5. **A festival can be held just for its tolls.** Type `open A1 tea`, `bridge B3 C1`, `bridge A8 B1`
   and `sleep`. `festival A1 D` then costs 50 coins and adds 96 in tolls. NOTES.md allows it, but it
   lets whoever has the bridges tug rafts at a profit.
6. **The town's festival keeps you from holding yours.** Type `open C6 fish` and `sleep`. The town
   invites Amber Quay to C6 on day 2, so `festival C6 H` is refused all that day.
