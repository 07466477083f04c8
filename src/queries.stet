// The commands that only look. Anyone may use them.
import unicode
import ./chart
import ./city { City }
import ./clock
import ./districts { Good, Plot, plot_name }
import ./forecast
import ./gazette
import ./help
import ./players { Name }
import ./protocol { Query }
import ./refusal { Refusal }
import ./seasons
import ./state { State }
import ./takings
import ./trips
import ./walking { Paths }

const top_size = 10
const results_shown = 10

pub fn run(state: State, reader: Name?, query: Query) -> Text {
  match query {
    :help => help.commands()
    :rules => help.rules()
    :me => describe_player(state, reader else fail Refusal.not_signed_in)
    :top => list_richest(state)
    :season => describe_season(state)
    :champions => list_champions(state)
    :today =>
      "Day {state.city.day}. {clock.describe(state.city.day)}\n{gazette.list_festivals(state.city)}"
    :map => chart.draw(state.city)
    :dawn => gazette.report(state, reader)
    :districts => list_districts()
    :shops => list_shops(state.city)
    :bridges => list_bridges(state.city)
    :scout(shop) => forecast.of_takings(state.city, reader, shop)
    :favors(shop) => forecast.of_favors(state.city, reader, shop)
    :forecast(festival, shop) => forecast.of_festival(state.city, reader, shop, festival)
    :walk(from, to) => describe_walk(state.city, from, to)
  }
}

fn describe_player(state: State, name: Name) -> Text {
  owned = state.city.shops.filter(shop => shop.owner == name).map(shop => shop.name())
    + state.city.position.bridges.filter(it => it.owner == name).map(it => "bridge {it.name()}")
  kept = if owned.is_empty() { "nothing yet" } else { owned.join(", ") }
  "{name} has {players.coins_text(state.player(name).coins)}, and keeps {kept}.\n"
    + "Renown this season: {state.standings.of(name)}."
}

// Only those who keep a shop or a bridge are ranked.
fn list_richest(state: State) -> Text {
  keepers = Set.of(
    state.city.shops.filter_map(shop => shop.owner)
      + state.city.position.bridges.map(bridge => bridge.owner)
  )
  if keepers.is_empty() { return "Nobody keeps a shop or a bridge yet." }
  ranked = keepers.keys().sorted_by(name => (-state.player(name).coins, name[..]))
  list_top(ranked, name => state.player(name).coins)
}

fn describe_season(state: State) -> Text {
  today = state.city.day
  ranked = state.standings.ranking()
  "Season {seasons.season_of(today)}, day {seasons.day_in_season(today)} of {seasons.length}.\n"
    + if ranked.is_empty() {
      "Nobody has any renown yet."
    } else {
      list_top(ranked, name => state.standings.of(name))
    }
}

fn list_top(ranked: [Name], score: fn(Name) -> Int) -> Text {
  rows: List<List<Text>> = ranked.first_items(top_size).map(name => [name, "{score(name)}"])
  unicode.format_table(rows, [:left, :right])
}

fn list_champions(state: State) -> Text {
  latest = state.results.all().reversed().limit(results_shown).to_list()
  if latest.is_empty() { return "No season has ended yet." }
  latest.map(((season, result)) => result.describe(season)).join("\n")
}

fn describe_walk(city: City, from: Plot, to: Plot) -> Text {
  walks = Paths(city.position).walks_to(to)
  route = walks.route_from(from).map(plot => plot_name(plot)).join(" ")
  "{walks.steps_from(from).with_noun("step", "steps")}: {route}"
}

fn list_districts() -> Text {
  var rows: List<List<Text>> = [["district", "pays", "allows", "each household's daily errands"]]
  for district, charter in districts.charters {
    title = districts.title(district)
    rows.push([title, "{charter.wealth}", goods_text(charter.trades), goods_text(charter.wants)])
  }

  unicode.format_table(rows, [:left, :right])
}

fn goods_text(goods: [Good]) -> Text { goods.map(good => good.name).join(", ") }

fn list_shops(city: City) -> Text {
  today = trips.of_day(city)
  var rows: List<List<Text>> = [["shop", "keeper", "coins", "today's customers, as things stand"]]
  for shop in city.shops.sorted_by(shop => (Int(shop.good), shop.plot)) {
    coins = takings.of_shop(today, shop).coins
    keeper = shop.owner else "(town)"
    rows.push([shop.name(), keeper, "{coins}", takings.describe_customers(today, shop)])
  }

  unicode.format_table(rows, [:left, :left, :right])
}

fn list_bridges(city: City) -> Text {
  if city.position.bridges.is_empty() { return "There are no bridges." }
  today = trips.of_day(city)
  var rows: List<List<Text>> = [["bridge", "keeper", "today's tolls"]]
  for bridge in city.position.bridges {
    rows.push([bridge.name(), bridge.owner, "{takings.of_bridge(today, bridge).coins}"])
  }

  unicode.format_table(rows, [:left, :left, :right])
}
