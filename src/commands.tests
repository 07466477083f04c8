import random
import ./day
import ./districts { Plot, plot_name }
import ./helpers {
  ask, cheap_refusal, listed_coins, new_game, nothing_to_reopen, play, reply_to, set_coins,
}
import ./plain

// ## Shops and bridges

test "a shop needs a free plot, in a district that allows its trade" {
  var state = new_game()
  expect reply_to(edit state, "ann", "open A1 fish")
    == "No: Amber Quay only allows tea and silk shops."
  expect reply_to(edit state, "ann", "open B5 rope") == "No: there's a shop there already."
  expect reply_to(edit state, "ann", "open A1 tea")
    == "You opened tea at A1 for 60 coins, and have 90 left."
  expect reply_to(edit state, "bo", "open A1 silk") == "No: there's a shop there already."
}

test "only its owner can close a shop" {
  var state = new_game(["open A1 tea"])
  expect reply_to(edit state, "bo", "close {each("A1", "B5", "A2")}")
    == "No: you have no shop there."
  expect reply_to(edit state, "ann", "close A1") == "You closed tea at A1."
  expect state.city.shops == shops.town_stalls
}

test "a bridge shortens walks, and only its owner can take it down" {
  var state = new_game()
  expect reply_to(edit state, "ann", "bridge A8 E8")
    == "You built the bridge A8-E8 for 50 coins, and have 100 left."
  expect reply_to(edit state, "bo", "bridge E8 A8") == "No: there's a bridge there already."
  expect reply_to(edit state, "bo", "unbridge A8 E8") == "No: you have no bridge there."
  expect ask(state, "walk E8 A8") == "3 steps: E8 A8"
  expect reply_to(edit state, "ann", "unbridge E8 A8") == "You took down the bridge A8-E8."
  expect ask(state, "walk E8 A8").starts_with("10 steps")
}

test "a bridge has to be able to stand, and nothing is refunded when it's taken down" {
  var state = new_game()
  expect reply_to(edit state, "ann", "bridge A1 {each("H8", "A1")}")
    == "No: a bridge runs straight between two rafts, over at most 3 squares of water."
  expect reply_to(edit state, "ann", "bridge B8 D1")
    == "You built the bridge B8-D1 for 60 coins, and have 90 left."
  expect reply_to(edit state, "ann", "unbridge D1 B8") == "You took down the bridge B8-D1."
  expect ask(state, "me", "ann").starts_with("ann has 90 coins, and keeps nothing yet.")
}

test "a player may have four shops and four bridges" {
  var state = new_game()
  set_coins(edit state, "ann", 1000)
  for plot in ["A1", "A2", "A3", "A4"] { play(edit state, "ann", ["open {plot} tea"]) }
  for ends in ["A5 E1", "A6 E2", "A7 E7", "A8 E8"] { play(edit state, "ann", ["bridge {ends}"]) }
  expect state.player("ann").coins == 1000 - 4 * 60 - 2 * 30 - 2 * 50
  expect reply_to(edit state, "ann", "open A5 tea") == "No: a player may keep 4 shops at most."
  expect reply_to(edit state, "ann", "bridge A8 B1") == "No: a player may run 4 bridges at most."
  expect reply_to(edit state, "bo", "bridge A8 B1").starts_with("You built")
}

// ## Festivals

test "a festival is held at your own shop, once a day, for another district" {
  var state = new_game(["open A1 tea"])
  expect reply_to(edit state, "bo", "festival {each("A1", "B5", "A2")} H")
    == "No: you have no shop there."
  expect reply_to(edit state, "ann", "festival A1 A").starts_with("No: a raft can't be tugged")
  expect reply_to(edit state, "ann", "festival A1 H")
    == "You invited High Tide to a festival at A1 on day 1 for 50 coins, and have 40 left."
  expect reply_to(edit state, "ann", "festival A1 C")
    == "No: there's a festival there today already."
}

test "a festival goes on if its shop closes, and nothing is refunded" {
  state = new_game(["open A1 tea", "festival A1 H", "close A1"])
  expect state.city.festivals == [Festival { plot: 0, guests: 7, host: "ann" }]
  expect state.player("ann").coins == 40
}

test "a player can't hold a festival where the town has one" {
  var state = new_game()
  state.city.festivals.push(Festival { plot: 0, guests: 7 })
  play(edit state, "ann", ["open A1 tea"])
  expect reply_to(edit state, "ann", "festival A1 {each("H", "C")}")
    == "No: there's a festival there today already."
}

// ## Reopening

test "a shop that's reopened costs nothing, and goes on to earn as any other does" {
  var state = new_game(["open A7 tea"])
  expect reply_to(edit state, "ann", "close A7") == "You closed tea at A7."
  expect listed_coins(ask(state, "shops"), "A7") is none
  expect reply_to(edit state, "ann", "reopen A7") == "You reopened tea at A7."
  expect ask(state, "me", "ann").starts_with("ann has 90 coins, and keeps tea at A7.")
  expect reply_to(edit state, "ann", "reopen A7") == nothing_to_reopen

  play(edit state, "ann", ["festival A7 C"])
  day.end(edit state, 1)
  expect ask(state, "me", "ann") == "ann has 94 coins, and keeps tea at A7.\nRenown this season: 6."
}

test "shops keep their ages, in whatever order they're closed and reopened" {
  var state = new_game(["open A7 tea", "open A1 silk"])
  for (first, second) in [("A7", "A1"), ("A1", "A7")] {
    play(edit state, "ann", [
      "close {first}",
      "close {second}",
      "reopen {first}",
      "reopen {second}",
    ])
    expect ask(state, "me", "ann").starts_with("ann has 30 coins, and keeps tea at A7, silk at A1.")
  }
}

test "reopening takes a plot, and a shop that the player closed there" {
  var state = new_game()
  expect reply_to(edit state, "ann", "reopen {each("A7", "B5")}") == nothing_to_reopen
  expect reply_to(edit state, "ann", "reopen") == "No: it's written like this: reopen PLOT"
  expect reply_to(edit state, "ann", "reopen Z9") == ask(state, "close Z9", "ann")
  expect ask(state, "me", "ann").starts_with("ann has 150 coins, and keeps nothing yet.")
}

test "only its keeper can reopen a shop, and only until another opens on its plot" {
  var state = new_game(["open A7 tea", "close A7"])
  expect reply_to(edit state, "bo", "reopen A7") == nothing_to_reopen
  for line in ["open A7 silk", "close A7"] {
    play(edit state, "bo", [line])
    expect reply_to(edit state, "ann", "reopen A7") == nothing_to_reopen
  }

  expect reply_to(edit state, "bo", "reopen A7") == "You reopened silk at A7."
  expect state.player("ann").coins == 90 and state.player("bo").coins == 90
}

test "only an open that succeeds ends the chance to reopen, even if it's the keeper's own" {
  var state = new_game(["open A1 tea", "close A1"])
  play(edit state, "bo", ["bridge A8 B1"])
  set_coins(edit state, "bo", 59)
  expect reply_to(edit state, "bo", "open A1 silk") == "No: that costs 60 coins, and you have 59."
  expect reply_to(edit state, "ann", "reopen A1") == "You reopened tea at A1."

  play(edit state, "ann", ["close A1", "open A1 silk", "close A1"])
  expect reply_to(edit state, "ann", "reopen A1") == "You reopened silk at A1."
  expect reply_to(edit state, "ann", "reopen A1") == nothing_to_reopen
}

test "a player who keeps four shops can reopen another once they've closed one" {
  set_time_limit(120s)
  var state = new_game(["open A7 tea", "festival A7 C"])
  for today in 1..=10 { day.end(edit state, today) }
  play(edit state, "ann", ["open A1 tea", "open A2 tea", "open A3 tea", "close A7", "open A4 tea"])
  expect reply_to(edit state, "ann", "reopen A7") == "No: a player may keep 4 shops at most."

  play(edit state, "ann", ["close A1", "reopen A7"])
  expect ask(state, "me", "ann")
    .starts_with("ann has 434 coins, and keeps tea at A7, tea at A2, tea at A3, tea at A4.")
}

// ## Cheap shops

test "a player who owns nothing can always afford one shop, but not two" {
  var state = new_game()
  set_coins(edit state, "ann", 7)
  expect reply_to(edit state, "ann", "open A1 tea").ends_with("for 7 coins, and have 0 left.")
  expect reply_to(edit state, "ann", "open A2 tea") == "No: that costs 60 coins, and you have 0."
}

test "a player who runs a bridge has no cheap shop until the last is taken down" {
  var state = new_game()
  all_ends = ["B8 D1", "B6 G4", "A8 B1"]
  for ends in all_ends { play(edit state, "ann", ["bridge {ends}"]) }
  for ends in all_ends {
    expect reply_to(edit state, "ann", "open A1 tea") == "No: that costs 60 coins, and you have 0."
    play(edit state, "ann", ["unbridge {ends}"])
  }

  expect reply_to(edit state, "ann", "open A1 tea")
    == "You opened tea at A1 for 0 coins, and have 0 left."
}

test "a player who runs a bridge can open a shop with their last 60 coins" {
  var state = new_game(["bridge B8 D1", "bridge A8 B1"])
  expect reply_to(edit state, "ann", "open A1 tea")
    == "You opened tea at A1 for 60 coins, and have 0 left."
}

test "another player's bridge doesn't stand in the way of a cheap shop" {
  var state = new_game()
  play(edit state, "bo", ["bridge A8 B1"])
  play(edit state, "ann", ["open A1 tea", "open A2 silk", "close A1", "close A2"])

  expect reply_to(edit state, "ann", "open A3 tea").lines() == [
    "You opened tea at A3 for 30 coins, and have 0 left.",
    "While it's open, you can't reopen tea at A1, silk at A2.",
  ]
}

test "closing and reopening doesn't get anyone a second shop for less than its price" {
  purse = each(0, 59, 60, 119)
  var state = new_game()
  set_coins(edit state, "ann", purse)
  play(edit state, "ann", ["open A1 tea", "close A1"])
  expect reply_to(edit state, "ann", "open A2 silk")
    .ends_with("and have 0 left.\nWhile it's open, you can't reopen tea at A1.")
  expect reply_to(edit state, "ann", "reopen A1") == "{cheap_refusal} Close A2 first."

  // She can still have either one.
  play(edit state, "ann", ["close A2"])
  expect reply_to(edit state, "ann", "reopen A1") == "You reopened tea at A1."
  expect reply_to(edit state, "ann", "reopen A2") == "{cheap_refusal} Close A1 first."
  play(edit state, "ann", ["close A1"])
  expect reply_to(edit state, "ann", "reopen A2") == "You reopened silk at A2."
}

test "a shop that took its keeper's last 60 coins isn't a cheap one" {
  var state = new_game()
  set_coins(edit state, "ann", 120)
  play(edit state, "ann", ["open A1 tea", "close A1", "open A2 silk"])
  expect reply_to(edit state, "ann", "reopen A1") == "You reopened tea at A1."
}

test "a cheap shop can be reopened beside its keeper's later shops, and other players' older ones" {
  var state = new_game()
  play(edit state, "bo", ["open A1 tea"])
  set_coins(edit state, "ann", 0)
  play(edit state, "ann", ["open G4 tea"])
  day.end(edit state, 1)
  play(edit state, "ann", ["open A2 silk", "close G4", "close A2"])
  for site in each(["G4", "A2"], ["A2", "G4"]) {
    expect reply_to(edit state, "ann", "reopen {site}").starts_with("You reopened")
  }

  play(edit state, "bo", ["close A1"])
  expect reply_to(edit state, "bo", "reopen A1") == "You reopened tea at A1."
}

test "a player is warned that a cheap shop shuts out their closed one, and told what to close" {
  var state = new_game(["open G4 tea", "festival G4 A", "close G4"])
  warning = "While it's open, you can't reopen tea at G4."
  expect reply_to(edit state, "ann", "open A7 tea")
    == "You opened tea at A7 for 40 coins, and have 0 left.\n{warning}"
  expect reply_to(edit state, "ann", "reopen G4") == "{cheap_refusal} Close A7 first."
  expect ask(state, "scout G4 tea", "ann")
    .starts_with("This is for your closed tea at G4, if you reopen it.\n")

  play(edit state, "ann", ["close A7"])
  expect reply_to(edit state, "ann", "open A7 silk")
    == "You opened silk at A7 for 0 coins, and have 0 left.\n{warning}"
}

test "the shops that are shut out, and those to close, are listed oldest first" {
  var state = new_game(["open G4 tea", "close G4"])
  expect reply_to(edit state, "ann", "open A1 silk")
    == "You opened silk at A1 for 60 coins, and have 30 left."
  play(edit state, "ann", ["close A1"])
  expect reply_to(edit state, "ann", "open A7 tea").lines() == [
    "You opened tea at A7 for 30 coins, and have 0 left.",
    "While it's open, you can't reopen tea at G4, silk at A1.",
  ]

  play(edit state, "ann", ["close A7", "reopen A1", "reopen G4"])
  expect reply_to(edit state, "ann", "reopen A7") == "{cheap_refusal} Close G4, A1 first."
  play(edit state, "ann", ["close G4"])
  expect reply_to(edit state, "ann", "reopen A7") == "{cheap_refusal} Close A1 first."
  play(edit state, "ann", ["close A1"])
  expect reply_to(edit state, "ann", "reopen A7") == "You reopened tea at A7."
}

test "a cheap shop can shut out four, and the limit of four is the first reason not to reopen it" {
  var state = new_game(["open G4 tea", "open A8 silk"])
  day.end(edit state, 1)
  expect state.player("ann").coins == 168
  play(edit state, "ann", ["open A1 tea", "open A2 tea"])
  play(edit state, "ann", ["close G4", "close A8", "close A1", "close A2"])
  expect reply_to(edit state, "ann", "open A3 tea").lines() == [
    "You opened tea at A3 for 48 coins, and have 0 left.",
    "While it's open, you can't reopen tea at G4, silk at A8, tea at A1, tea at A2.",
  ]

  play(edit state, "ann", ["close A3", "reopen A2", "reopen A1", "reopen A8", "reopen G4"])
  expect reply_to(edit state, "ann", "reopen A3") == "No: a player may keep 4 shops at most."
  play(edit state, "ann", ["close A8"])
  expect reply_to(edit state, "ann", "reopen A3") == "{cheap_refusal} Close G4, A1, A2 first."
}

// ## Against the plain model

// Closing the plots that a refusal lists has to be enough, and closing fewer of them mustn't be.
fn expect_good_advice(state: State, player: Name, line: Str, refusal: Str) {
  listed = refusal.strip_prefix("{cheap_refusal} Close ")?.strip_suffix(" first.")
    else panic("the refusal doesn't say what to close")
  sites = listed.split_text(", ").list()
  for left_open in 0..=sites.size {
    var trial = copy state
    for i, site in sites {
      if i != left_open { play(edit trial, player, ["close {site}"]) }
    }

    expect ask(trial, line, player).starts_with("You") == (left_open == sites.size)
  }
}

// Two players contend for eight plots, each of them rich or poor.
test "random openings, closings and reopenings agree with a plain model" {
  set_time_limit(120s)
  (one_raft, every_raft) = (districts.plots_of(0), List.filled_by(8, raft => Plot(8 * raft)))
  sites = each(one_raft, every_raft)
  var state = new_game(), register = plain.Register.new(), rng = random.new(each(0..12))
  for today in 1..=3 {
    for name in ["ann", "bo"] {
      set_coins(edit state, Name(name), [0, 150, 2000][rng.below(3)])
    }

    for _ in 0..400 {
      player = Name(["ann", "bo"][rng.below(2)])
      site = sites[rng.below(8)]
      purse = state.player(player).coins
      match rng.below(5) {
        0 => {
          good = districts.charter_of(site).trades[rng.below(2)]
          reply = reply_to(edit state, player, "open {plot_name(site)} {good.name}")
          if reply.starts_with("You") {
            paid = purse - state.player(player).coins
            expect reply.lines()[1..].map(it => "{it}") == register.open(site, good, player, paid)
          }
        }
        1 => if reply_to(edit state, player, "close {plot_name(site)}").starts_with("You") {
          register.close(site)
        }
        else => {
          line = "reopen {plot_name(site)}"
          reply = reply_to(edit state, player, line)
          if reply.starts_with(cheap_refusal) { expect_good_advice(state, player, line, reply) }
          expect reply == register.reopen(site, player)
          expect state.player(player).coins == purse
        }
      }

      expect state.city.shops[..5] == shops.town_stalls
      register.expect_open(state.city.shops[5..])
    }

    at_dusk = state.city.shops.map(shop => shop.plot)
    day.end(edit state, today)
    register.end_day(closed_for_rent: at_dusk.filter(site => state.city.shop_at(site) is none))
  }
}
