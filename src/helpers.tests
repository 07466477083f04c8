// Helpers that several modules' tests share.
import ./bridges { Bridge }
import ./districts { Plot }
import ./players { Name }

pub fn plot(name: Str) -> Plot {
  districts.parse_plot(name.lower_ascii()) else panic("{name} isn't a plot")
}

pub fn bridge(from: Str, to: Str, owner: Name = "ann") -> Bridge {
  Bridge { from: plot(from), to: plot(to), owner }
}
