// Everything that's saved, and the rules that every change to it has to follow.
import server/saved_state
import server/store
import ./city { City }
import ./dawn { Dawn }
import ./players { Coins, Name, Player }
import ./refusal { Refusal }
import ./seasons { Result, Season, Standings }

const max_players = 100_000

pub type State {
  pub city: City = City {},
  pub dawn: Dawn? = none,  // none on the first day
  pub readonly players: store.Table<Name, Player> = store.Table(max_rows: max_players),
  pub standings: Standings = Standings.new(),  // this season's
  pub readonly results: store.Table<Season, Result> = store.Table(),
}

pub State is store.Tables

pub fn State.new() -> State { State {} }

pub const database = saved_state.Database<State>.new()

pub State is saved_state.Stored {
  // This runs after every change, and nothing is saved if a rule is broken.
  fn rules(before: State, after: State, edit tx: saved_state.Tx) {
    keys_are_kept =
      after.players.all_changes(before.players, (_, was, now) => players.is_key_kept(was, now))

    kept_keys = tx.keeps_rule("a player is never removed or given another key", keys_are_kept)
    proved require kept_keys

    nights = after.city.day - before.city.day
    kept_days = tx.keeps_rule("no day is repeated or skipped", nights is 0 | 1)
    proved require kept_days
    kept_layout = tx.keeps_rule(
      "rafts only move at night",
      nights == 1 or after.city.position.layout == before.city.position.layout,
    )
    proved require kept_layout

    kept_renown = tx.keeps_rule(
      "renown only changes at night",
      nights == 1 or after.standings == before.standings,
    )
    proved require kept_renown

    // A result is only ever added, and only by its season's last night.
    is_season_over = nights == 1 and seasons.is_last_day(before.city.day)
    season = seasons.season_of(before.city.day)
    settles_once = after.results.all_changes(
      before.results,
      (changed, was, _) => was is none and is_season_over and changed == season,
    )
    kept_results = tx.keeps_rule(
      "a season is settled on its last night, and its result never changes",
      settles_once and (after.results.has(season) or not is_season_over),
    )
    proved require kept_results

    bridges_stand =
      after.city.position.bridges.all(bridge => bridge.span(after.city.position.layout) is not none)
    tx.guard_rule("every bridge reaches both of its ends", bridges_stand)

    // Only tests skip this, to break the rules on purpose.
    if not tx.skips_proof {
      proved require if before.city.has_no_duplicates() { after.city.has_no_duplicates() }
      proved require if before.city.has_shops_in_age_order() { after.city.has_shops_in_age_order() }
      proved require if before.city.has_no_extra_cheap_shop() {
        after.city.has_no_extra_cheap_shop()
      }
    }
  }
}

pub proof fn a_new_city_meets_the_invariants() {
  claim City {}.has_no_duplicates()
  claim City {}.has_shops_in_age_order() and City {}.has_no_extra_cheap_shop()
}

pub fn State.join(edit self, name: Name, key: Str) {
  claim if succeeds { (old self).players.row(name) is none }
  claim identical(@city, (old self).city) and identical(@dawn, (old self).dawn)
  claim @players.differs_only_at((old self).players, name)
  claim @keeps_seasons(old self)

  if @players.has(name) { fail Refusal.name_taken }
  if @players.size() >= max_players { fail Refusal.too_many_players }
  @players.insert(name, Player(key))
}

pub fn State.is_key_of(self, name: Name, key: Str) -> Bool {
  claim result == (@players.row(name) is some(player) and player.has_key(key))

  @players.get(name) is some(player) and player.has_key(key)
}

pub fn State.player(self, name: Name) -> Player {
  @players.get(name) else panic("players are never removed")
}

// ## Seasons

// Everyone's renown and every result are as they were.
pub spec fn State.keeps_seasons(self, was: State) -> Bool {
  identical(@standings, was.standings) and identical(@results, was.results)
}

// Records how a season ended, and starts the next one with no renown.
pub fn State.end_season(edit self, season: Season) {
  @results.insert(season, @standings.result())
  @standings = Standings.new()
}

// ## Purses, which only `earn` and `spend` can change

pub spec fn State.purse(self, name: Name) -> Int { @players.row(name)?.coins else 0 }

pub fn State.earn(edit self, name: Name, coins: Coins) {
  claim @purse(name) == (old self).purse(name) + coins
  claim @changes_only_purse(old self, name)

  @player_to_edit(name).coins += coins
}

pub fn State.spend(edit self, name: Name, price: Coins) {
  claim succeeds == (price <= (old self).purse(name))
  claim @purse(name) == (old self).purse(name) - if succeeds { price } else { 0 }
  claim @changes_only_purse(old self, name)

  @player_to_edit(name).spend(price)
}

pub spec fn State.changes_only_purse(self, was: State, name: Name) -> Bool {
  identical(@city, was.city)
    and identical(@dawn, was.dawn)
    and @keeps_seasons(was)
    and @players.differs_only_at(was.players, name)
    and players.is_key_kept(was.players.row(name), @players.row(name))
}

fn State.player_to_edit(edit self, name: Name) -> edit Player {
  edit player = @players.get_to_edit(name) else panic("players are never removed")
  player
}
