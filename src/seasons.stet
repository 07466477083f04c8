// The seasons, and the renown that players win in each.
import server/store
import ./city { Day }
import ./districts
import ./favors { Favor }
import ./players { Name }

pub const length = 10  // in days

pub type Season = Int where 1 <= it

pub fn season_of(day: Day) -> Season { (day - 1) / length + 1 }

pub fn day_in_season(day: Day) -> Int { (day - 1) % length + 1 }

pub fn is_last_day(day: Day) -> Bool { day_in_season(day) == length }

type Renown = Int where 1 <= it

// Has only those who've won a favor this season, so it stays small however many players there are.
pub type Standings { renown: Map<Name, Renown> = Map() }

pub Standings is store.Row

pub fn Standings.new() -> Standings { Standings {} }

pub fn Standings.of(self, name: Name) -> Int { @renown.get(name) else 0 }

// Each favor that one of the player's shops won counts once, for what its district pays.
pub spec fn won_by(name: Name, awarded: [Favor]) -> Int {
  awarded.sum(favor => if favor.shop.owner == name {
    districts.charters[favor.district].wealth
  } else {
    0
  })
}

pub fn Standings.add(edit self, awarded: [Favor]) {
  claim every name: Name { @of(name) == (old self).of(name) + won_by(name, awarded) }

  for favor in awarded {
    keeper = favor.shop.owner else continue
    @renown[keeper] = @of(keeper) + favor.renown()
  }
}

// Those who have renown, with the most first, and ties by name.
pub fn Standings.ranking(self) -> List<Name> {
  @renown.keys().sorted_by(name => (-@of(name), name[..]))
}

// How a season ended. Its champions are in the order of their names, and there may be none.
pub data Result { champions: List<Name>, renown: Int }

pub fn Standings.result(self) -> Result {
  claim every name: Name { @of(name) <= result.renown }
  claim every name: Name {
    result.champions.has(name) == (0 < @of(name) == result.renown)
  }

  claim result.champions.is_empty() == (result.renown == 0)

  most = @renown.values().max() else 0
  Result { champions: @renown.keys().filter(name => @of(name) == most).sorted(), renown: most }
}

pub fn Result.describe(self, season: Season) -> Text {
  if @champions.is_empty() { return "Season {season} went to nobody." }
  "Season {season} went to {@champions.join(" and ")}, with {@renown} renown."
}
