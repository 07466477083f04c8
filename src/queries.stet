// The commands that only look. Anyone may use them.
import ./chart
import ./city { City }
import ./districts { Plot, plot_name }
import ./protocol { Query }
import ./state { State }

pub fn run(state: State, query: Query) -> Text {
  match query {
    :map => chart.draw(state.city)
    :walk(from, to) => describe_walk(state.city, from, to)
  }
}

fn describe_walk(city: City, from: Plot, to: Plot) -> Text {
  walks = city.paths().walks_to(to)
  route = walks.route_from(from).map(plot => plot_name(plot)).join(" ")
  "{walks.steps_from(from).with_noun("step", "steps")}: {route}"
}
