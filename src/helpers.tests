// Helpers that several modules' tests share.
import ./districts { Plot }

pub fn plot(name: Str) -> Plot {
  districts.parse_plot(name.lower_ascii()) else panic("{name} isn't a plot")
}
