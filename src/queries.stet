// The commands that only look. Anyone may use them.
import unicode
import ./chart
import ./city { City }
import ./clock
import ./districts { Good, Plot, plot_name }
import ./gazette
import ./players { Name }
import ./protocol { Query }
import ./shops { Shop }
import ./state { State }
import ./takings
import ./trips

pub fn run(state: State, reader: Name?, query: Query) -> Text {
  match query {
    :today =>
      "Day {state.city.day}. {clock.describe(state.city.day)}\n{gazette.list_festivals(state.city)}"
    :map => chart.draw(state.city)
    :dawn => gazette.report(state, reader)
    :districts => list_districts()
    :shops => list_shops(state.city)
    :bridges => list_bridges(state.city)
    :scout(plot, good) => scout(state.city, Shop { plot, good })
    :walk(from, to) => describe_walk(state.city, from, to)
  }
}

fn describe_walk(city: City, from: Plot, to: Plot) -> Text {
  walks = city.paths().walks_to(to)
  route = walks.route_from(from).map(plot => plot_name(plot)).join(" ")
  "{walks.steps_from(from).with_noun("step", "steps")}: {route}"
}

fn list_districts() -> Text {
  var rows: List<List<Text>> = [["district", "pays", "allows", "each household's daily errands"]]
  for district, charter in districts.charters {
    title = districts.title(district)
    rows.push([title, "{charter.wealth}", goods_text(charter.trades), goods_text(charter.wants)])
  }

  unicode.format_table(rows, [:left, :right])
}

fn goods_text(goods: [Good]) -> Text { goods.map(good => good.name).join(", ") }

fn list_shops(city: City) -> Text {
  today = trips.of_day(city)
  var rows: List<List<Text>> = [["shop", "keeper", "coins", "today's customers, as things stand"]]
  for shop in city.shops.sorted_by(shop => (Int(shop.good), shop.plot)) {
    coins = takings.of_shop(today, shop).coins
    rows.push([shop.name(), shop.keeper(), "{coins}", takings.describe_customers(today, shop)])
  }

  unicode.format_table(rows, [:left, :left, :right])
}

fn list_bridges(city: City) -> Text {
  if city.bridges.is_empty() { return "There are no bridges." }
  today = trips.of_day(city)
  var rows: List<List<Text>> = [["bridge", "keeper", "today's tolls"]]
  for bridge in city.bridges {
    rows.push([bridge.name(), bridge.owner, "{takings.of_bridge(today, bridge).coins}"])
  }

  unicode.format_table(rows, [:left, :left, :right])
}

// Says what a shop would take if it opened now.
fn scout(city: City, shop: Shop) -> Text {
  city.check_site(shop.plot, shop.good)
  today = trips.of_day(City { ..city, shops: city.shops + [shop] })
  coins = players.coins_text(takings.of_shop(today, shop).coins)
  "Today {shop.name()} would take {coins}. Customers: {takings.describe_customers(today, shop)}."
}
