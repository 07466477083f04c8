// The commands that only look. Anyone may use them.
import ./chart
import ./protocol { Query }
import ./state { State }

pub fn run(state: State, query: Query) -> Text {
  match query {
    :map => chart.draw(state.city)
  }
}
