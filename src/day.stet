// Ends a day. The trips, the money and the night's moves are all one change to the State, so a
// crash can't count a trip twice, or count it for one purpose and not another.
import ./city { Day }
import ./dawn { Dawn, Receipt }
import ./districts
import ./drift
import ./shops
import ./sliding { Position }
import ./state { State }
import ./takings
import ./trips { Trip }

// Does nothing if that day has ended already, so it's safe to try again after a doubtful save.
pub fn end(edit state: State, day: Day) {
  if state.city.day != day { return }
  today = trips.of_day(state.city)

  // Tolls come first, since they may pay the rent.
  var receipts = collect_tolls(edit state, today)
  receipts.append(settle_shops(edit state, today))

  dusk = Position { layout: state.city.layout, bridges: state.city.bridges }
  turns = drift.night(dusk, today)
  morning = drift.morning(turns)
  state.city.layout = morning.layout
  state.city.bridges = morning.bridges
  state.city.day += 1
  state.city.festivals = city.town_festivals(state.city.day)
  state.dawn = Dawn {
    dusk_layout: dusk.layout,
    trips: today.sum(trip => trip.times),
    rafts: turns.map(turn => dawn.explain(turn, today)),
    receipts,
  }
}

fn collect_tolls(edit state: State, today: [Trip]) -> List<Receipt> {
  receipts = state.city.bridges.map(bridge => Receipt {
    owner: bridge.owner,
    source: "bridge {bridge.name()}",
    takings: takings.of_bridge(today, bridge),
    rent: :not_due,
  })

  for receipt in receipts {
    state.player_to_edit(receipt.owner).coins += receipt.takings.coins
  }

  receipts
}

// Every shop's takings come in before any rent is due, so a good shop can carry a poor one.
fn settle_shops(edit state: State, today: [Trip]) -> List<Receipt> {
  open_shops = copy state.city.shops
  for shop in open_shops {
    owner = shop.owner else continue
    state.player_to_edit(owner).coins += takings.of_shop(today, shop).coins
  }

  var receipts = List<Receipt>()
  for shop in open_shops {
    owner = shop.owner else continue
    can_pay = state.player(owner).coins >= shops.rent
    if can_pay {
      state.player_to_edit(owner).coins -= shops.rent
    } else {
      _ = state.city.remove_shop(owner, shop.plot) catch _ { panic("the shop is its owner's") }
    }

    receipts.push(Receipt {
      owner,
      source: "{shop.good.name} shop at {districts.plot_name(shop.plot)}",
      takings: takings.of_shop(today, shop),
      rent: if can_pay { :paid } else { :unpaid },
    })
  }

  receipts
}
