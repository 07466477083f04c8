// When night falls, and which day a command counts for if it arrives just then.
import server/scenarios { close, set_disk_fault, wait, write_bytes }
import ./helpers { nothing_to_reopen }
import ./scenes { act, connect, join, log_in, race, receive, send, sleep, with_server }

with scenarios

// ## The length of a day

test "night falls on time, and everyone who's connected gets the dawn map once" {
  with_server(() => {
    _ = join("ann")
    act("ann", ["open A8 silk"])
    connect("visitor")
    wait(290s)
    expect receive("ann") == ""

    wait(10s)
    news = receive("ann")
    expect news.starts_with("Dawn of day 2.") and news.count("Dawn") == 1
    expect news.ends_with("Your silk shop at A8 took 60 coins from 22 trips, and paid 10 in rent.")
    expect send("ann", "dawn") == news
    expect receive("visitor").starts_with("Dawn of day 2.")
  })
}

test "everyone can see the time and today's festivals" {
  with_server(() => {
    connect("visitor")
    expect send("visitor", "today") == "Day 1. The day's clock starts when a player signs in."
    _ = join("ann")
    act("ann", ["open C1 fish", "festival C1 A"])

    [time, festival] = send("visitor", "today").lines() else panic("there should be two lines")
    expect time.starts_with("Day 1. Night falls in 29")
    expect festival == "Today A Amber Quay goes to ann's festival at C1."
  })
}

test "a day ends early once everyone sleeps or leaves, and they're all awake for the next" {
  with_server(() => {
    for name in ["ann", "bo", "cy"] { _ = join(name) }
    expect send("ann", "sleep").ends_with("seconds, or when 2 more players sleep.")
    expect send("bo", "sleep").ends_with("seconds, or when 1 more player sleeps.")
    expect receive("ann") == ""

    close("cy")
    expect receive("ann").starts_with("Dawn of day 2.")
    expect receive("bo").starts_with("Dawn of day 2.")
    expect send("bo", "sleep").ends_with("seconds, or when 1 more player sleeps.")
  })
}

test "a day lasts a second, even if everyone sleeps at once" {
  with_server(() => {
    connect("ann")
    expect not write_bytes("ann", "join ann\nsleep\n", 800ms).bytes().contains("Dawn")
    expect receive("ann").starts_with("Dawn of day 2.")
  })
}

// ## Coming and going

test "a player with two connections stays in the game until both have closed" {
  with_server(() => {
    login = join("ann")
    _ = join("bo")
    _ = log_in("second", login)
    close("ann")
    expect send("bo", "sleep").ends_with("or when 1 more player sleeps.")
  })
}

test "no days pass while no player is signed in" {
  with_server(() => {
    _ = join("ann")
    expect send("ann", "quit") == "Fair winds."
    connect("visitor")
    wait(20m)
    expect send("visitor", "dawn") == "It's the first day, and no night has passed yet."
  })
}

test "night isn't falling when the only player has come and gone" {
  with_server(() => {
    connect("visitor")
    _ = join("ann")
    expect send("ann", "quit") == "Fair winds."
    expect send("visitor", "today") == "Day 1. The day's clock starts when a player signs in."
  })
}

test "whoever signs in to an empty city gets a whole day, whenever the last player left" {
  with_server(day: "2s", scenario: () => {
    connect("bo")
    _ = join("ann")
    wait(each(0s, 500ms, 1500ms))
    close("ann")
    wait(each(10ms, 300ms, 3s))

    // This returns 100 ms after the reply.
    expect send("bo", "join bo").starts_with("Welcome, bo.")
    expect write_bytes("bo", "", 1850ms).bytes().is_empty()
    expect write_bytes("bo", "", 100ms).bytes().starts_with("Dawn of day 2.")
  })
}

test "a keeper who's away still gains renown" {
  with_server(() => {
    _ = join("ann")
    act("ann", ["open A7 silk"])
    expect send("ann", "quit") == "Fair winds."
    _ = join("bo")
    expect sleep("bo").contains("\nB Bellmoor favors ann's silk at A7")
    expect send("bo", "season") == "Season 1, day 2 of 10.\nann  2"
  })
}

// ## Races with the night

test "players who sleep at once end just one day" {
  with_server(() => {
    for name in ["ann", "bo", "cy"] { _ = join(name) }
    replies = race([("ann", "sleep"), ("bo", "sleep"), ("cy", "sleep")])
    expect replies.all(reply => reply.starts_with("You turn in."))
    wait(10s)
    connect("visitor")
    expect send("visitor", "dawn").starts_with("Dawn of day 2.")
  })
}

test "a shop that opens as night falls is paid for the whole of that day, or for none of it" {
  with_server(() => {
    for name in ["ann", "bo"] { _ = join(name) }
    act("ann", ["sleep"])
    wait(2s)
    replies = race([("bo", "sleep"), ("ann", "open A8 silk")])
    expect replies[1].contains("You opened")
    _ = receive("ann")

    news = send("ann", "dawn")
    (coins, renown) = if news.contains("Your silk shop at A8 took 60 coins") {
      (140, 3)
    } else {
      (90, 0)
    }

    expect news.starts_with("Dawn of day 2.")
    expect send("ann", "me")
      == "ann has {coins} coins, and keeps silk at A8.\nRenown this season: {renown}."
  })
}

test "a shop that's reopened as night falls is open for that day, or stays closed for good" {
  with_server(() => {
    for name in ["ann", "bo"] { _ = join(name) }
    act("ann", ["open A8 silk", "close A8", "sleep"])
    wait(2s)
    orders = each([("bo", "sleep"), ("ann", "reopen A8")], [("ann", "reopen A8"), ("bo", "sleep")])
    replies = race(orders)
    _ = receive("ann")

    expect send("ann", "dawn").starts_with("Dawn of day 2.")
    expect send("ann", "reopen A8") == nothing_to_reopen
    expect send("ann", "me")
      == if replies.any(reply => reply.contains("You reopened")) {
        "ann has 140 coins, and keeps silk at A8.\nRenown this season: 3."
      } else {
        "ann has 90 coins, and keeps nothing yet.\nRenown this season: 0."
      }
  })
}

test "a festival that's sent as night falls is held the next day, and its reply says so" {
  with_server(() => {
    _ = join("ann")
    act("ann", ["open G4 tea"])
    wait(2s)
    is_night_slow = each(true, false)
    if is_night_slow { set_disk_fault(:slow(300ms)) }
    falling = send("ann", "sleep")
    expect falling.starts_with("You turn in. Night is falling.")

    seen = falling + send("ann", "festival G4 A") + receive("ann")
    (before_reply, reply) = seen.cut_text("You invited ")
    expect before_reply.contains("Dawn of day 2.") != is_night_slow
    expect reply is some(text)
      and text.starts_with(
        "Amber Quay to a festival at G4 on day 2 for 50 coins, and have 128 left."
      )
    expect send("ann", "today").ends_with("Today A Amber Quay goes to ann's festival at G4.")
  })
}
