# Reviews

## 2027-01-07, after `reopen` (14a0b97)

**No bug found.**

### What was tried, on the built server
- 24 random games of 31 days, with 2 to 12 players and about 200 kills, against a model written for
  this review. Purses, the order of shops, what's refused, sales, the totals for each move, favors,
  renown and champions all matched. Tolls were checked only against an upper bound, and a raft's
  choice of place wasn't checked.
- Odd lines: tabs, CRLF, capitals, bytes that aren't UTF-8, 256 and 257 bytes, a line split by a
  dawn, and a client that hangs up. Odd values of `--day`.
- Eight connections of one player closing and reopening one shop, through one-second days.
- A full city with 28 bridges, while 300 visitors kept asking for `forecast` or `shops`. A player's
  command or night took under 0.2 s. 20,000 closes and reopens took 5 s.
- Cities played for 11 days on the builds from before seasons and from before `reopen`. Each read the
  same after the upgrade, and after a `close`, a kill and a `reopen`.
- Writes that fail during a `reopen` and a night, a data folder behind a link, one removed while in
  use, a second server on the same folder, and each data file cut short or missing.

### For the owner to decide
None of these breaks a rule, but each could hurt a player.
1. **A shop can be lost by trying another plot while short of coins** (the open question in
   NOTES.md). Type `open G4 tea`, `festival G4 A`, `close G4` and `open A7 tea`, which takes the last
   40 coins. `reopen G4` is then refused until A7 is closed, so one of the two is gone at dusk. The
   reply to `open` gives no warning, and the refusal doesn't say which shop to close.
2. **A rival can end your chance to reopen, for nothing.** Ann closes G4. Bo, who has no coins and
   nothing open, types `open G4 bread` (0 coins) and `close G4`. The plot is empty again, but Ann's
   `reopen G4` is refused. The ticket asks for this, but it also wants closing a shop to `scout` to
   be safe.
3. **Someone who's alone can play out a season in 10 seconds.** With the only other player signed
   out, Bo typed `sleep` ten times and was champion. Absent players' rafts drift, and their rent
   falls due, at that pace too.
4. **One address can take every free plot,** as README.md warns. 59 names from one address did.
5. **A copy of a killed server's data that's cut short starts without its latest changes.** With
   `state.1` cut before a player's `join`, the server started, logged only that it had removed 30
   incomplete bytes, and refused that player's key. After a clean stop, it refuses to start on such
   a file. This is the store's way, but README.md advises a backup without saying to stop the server
   cleanly first.
