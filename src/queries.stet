// The commands that only look. Anyone may use them.
import unicode
import ./chart
import ./city { City }
import ./districts { Good, Plot, plot_name }
import ./protocol { Query }
import ./state { State }

pub fn run(state: State, query: Query) -> Text {
  match query {
    :map => chart.draw(state.city)
    :districts => list_districts()
    :walk(from, to) => describe_walk(state.city, from, to)
  }
}

fn describe_walk(city: City, from: Plot, to: Plot) -> Text {
  walks = city.paths().walks_to(to)
  route = walks.route_from(from).map(plot => plot_name(plot)).join(" ")
  "{walks.steps_from(from).with_noun("step", "steps")}: {route}"
}

fn list_districts() -> Text {
  var rows: List<List<Text>> = [["district", "pays", "allows", "each household's daily errands"]]
  for district, charter in districts.charters {
    title = "{districts.letter(district)} {charter.name}"
    rows.push([title, "{charter.wealth}", goods_text(charter.trades), goods_text(charter.wants)])
  }

  unicode.format_table(rows, [:left, :right])
}

fn goods_text(goods: [Good]) -> Text { goods.map(good => good.name).join(", ") }
