// The players' festivals, and the town's.
part of city

pub const festival_price = 50
const town_festivals_each_day = 2

// Every household of the invited district walks to the plot several times today.
// One with no host is the town's own.
pub data Festival { plot: Plot, guests: District, host: Name? = none }

pub fn City.check_festival(self, festival: Festival) {
  if festival.guests == district_of(festival.plot) { fail Refusal.guests_live_here }
  if @festivals.any(other => other.plot == festival.plot) { fail Refusal.festival_already }
}

pub fn City.add_festival(edit self, festival: Festival) {
  host = festival.host else panic("the town's festivals are set at dawn")
  if @shop_at(festival.plot)?.owner != host { fail Refusal.not_your_shop }
  @check_festival(festival)
  @festivals.push(festival)
}

// The town holds its own festivals, so that the pulls keep changing and the city never settles for
// good. They depend only on the day.
pub fn town_festivals(day: Day) -> List<Festival> {
  claim has_no_twin_festivals(result)

  var rng = random.new(day)
  all_districts = List.filled_by(districts.district_count, district => District(district))
  rng.sample(all_districts, town_festivals_each_day).map(guests => {
    host_district =
      (guests + rng.between(1, districts.district_count - 1)) % districts.district_count
    plot = host_district * districts.plots_per_district + rng.below(districts.plots_per_district)
    Festival { plot, guests }
  })
}
