// What a connection may do, and what happens when several act at once.
import server/scenarios { power_loss, set_disk_fault, wait, write_bytes }
import ./helpers { listed_coins, nothing_to_reopen }
import ./scenes { act, connect, join, log_in, race, receive, restart, send, with_server }

with scenarios

// ## Names and keys

test "a name belongs to whoever joins with it first, even after a power failure" {
  with_server(() => {
    _ = join("ann")
    expect send("ann", "join bo") == "No: you're signed in already."

    restart(power_loss)
    connect("other")
    expect send("other", "JOIN Ann") == "No: that name is taken."
  })
}

test "only a player's own key signs them in, and a wrong one ends the connection" {
  with_server(() => {
    login = join("ann")
    bos_key = join("bo").cut_last(' ').1 else panic("a login ends with its key")
    restart(power_loss)

    for attempt in ["login ann {bos_key}", "login ann 0", "login nobody {bos_key}"] {
      connect(attempt)
      reply = write_bytes(attempt, "{attempt}\n{login}\n", 1s)
      expect reply.bytes() == "No: that name and key don't match.\n\n"
      expect reply.is_closed()
    }

    expect log_in("again", login) == "Welcome back, ann. You have 150 coins."
  })
}

test "a key is 16 random bytes, and a player who's signed in can't become another" {
  with_server(() => {
    logins = [join("ann"), join("bo")]
    keys = logins.map(login => login.cut_last(' ').1 else panic("a login ends with its key"))
    expect keys.all(key => key.size == 32) and keys[0] != keys[1]
    expect send("ann", logins[1]) == "No: you're signed in already."
    expect send("ann", "me").starts_with("ann has")
  })
}

test "one address can't take names without end" {
  with_server(() => {
    for i in 0..60 { _ = join("player{i}") }
    connect("late")
    expect send("late", "join late").starts_with("No: too many players have joined")
  })
}

// ## Lines and replies

test "a mistake is explained, but a line that's too long ends the connection" {
  with_server(() => {
    connect("ann")
    expect send("ann", "jion ann") == "No: that isn't a command. Try: help"
    expect send("ann", "join a!") == "No: a name is 1 to 16 letters or digits."

    reply = write_bytes("ann", "{"x".repeat(300)}\njoin ann\n", 1s)
    expect reply.bytes() == "That line is too long.\n\n"
    expect reply.is_closed()
  })
}

test "a line can be 256 bytes, and a connection can be silent for up to an hour" {
  with_server(() => {
    connect("visitor")
    wait(59m)
    expect send("visitor", "walk A1 A2".pad_end(256)) == "1 step: A1 A2"
    wait(61m)
    expect receive("visitor") == "You've been quiet for too long."
  })
}

test "a reply doesn't wait for the lines that were sent after its own" {
  with_server(() => {
    connect("ann")
    set_disk_fault(:slow(2s))
    reply = write_bytes("ann", "join ann\nopen A1 tea\nopen A2 tea\n", 3s)
    expect reply.bytes().starts_with("Welcome, ann.")
  })
}

test "what a player can't pay for isn't built" {
  with_server(() => {
    _ = join("ann")
    act("ann", ["bridge B8 D1", "bridge A8 E8"])
    expect send("ann", "bridge A7 E7") == "No: that costs 50 coins, and you have 40."
    expect send("ann", "unbridge A7 E7") == "No: you have no bridge there."
    expect send("ann", "bridge F3 G1").ends_with("and have 0 left.")
  })
}

// ## Who is asking

test "a visitor can look around without joining" {
  with_server(() => {
    connect("visitor")
    expect send("visitor", "map").contains("|A5  A6  A7  A8 |B1  B2  B3 |C1")
    expect send("visitor", "walk a7 B2") == "6 steps: A7 A8 B1 B2"
    expect send("visitor", "walk A1 A1") == "0 steps: A1"
    expect send("visitor", "HELP me") == send("visitor", "help")

    expect send("visitor", "walk A7 B9").starts_with("No: a plot is")
    expect send("visitor", "forecast B5 Z") == "No: a district is a letter from A to H."
    expect send("visitor", "scout A1 gold") == "No: the goods are bread, fish, tea, rope, silk."
  })
}

test "a visitor can't give commands, sleep or ask about themselves" {
  with_server(() => {
    connect("visitor")
    for line in ["bridge A8 E8", "reopen A7", "sleep", "me"] {
      expect send("visitor", line) == "No: join or log in first."
    }
  })
}

test "a question is answered for whoever is signed in on its connection" {
  with_server(() => {
    for name in ["ann", "bo"] { _ = join(name) }
    act("ann", ["open G4 tea", "close G4"])
    connect("visitor")
    for asker in ["ann", "bo", "visitor"] {
      for line in ["scout G4 tea", "favors G4 tea", "forecast G4 D tea"] {
        expect send(asker, line).starts_with("This is for your closed tea") == (asker == "ann")
      }
    }

    expect listed_coins(send("ann", "shops"), "G4") is none
  })
}

test "anyone can have a forecast for an empty plot, which builds nothing and costs nothing" {
  with_server(() => {
    connect("visitor")
    stalls = send("visitor", "shops")
    expect send("visitor", "forecast H8 A rope").starts_with("As things stand")
    expect send("visitor", "shops") == stalls and stalls.count("(town)") == 5

    // Ann is left without enough for the shop or for its festival.
    _ = join("ann")
    act("ann", ["open A1 tea", "open A2 tea", "close A2"])
    expect send("ann", "forecast H8 A rope") == send("visitor", "forecast H8 A rope")
    expect send("ann", "me") == "ann has 30 coins, and keeps tea at A1.\nRenown this season: 0."
  })
}

// ## Races

test "when several players ask for one name at once, one gets it" {
  with_server(() => {
    for connection in ["first", "second", "third"] { connect(connection) }
    replies = race([("first", "join ann"), ("second", "join ann"), ("third", "join ann")])
    expect replies.count(reply => reply.starts_with("Welcome, ann.")) == 1
    expect replies.count(reply => reply == "No: that name is taken.") == 2
  })
}

test "when two players want one plot at once, one gets it, and only that one pays" {
  with_server(() => {
    for name in ["ann", "bo"] { _ = join(name) }
    replies = race([("ann", "open A1 tea"), ("bo", "open A1 tea")])
    expect replies.sorted() == [
      "No: there's a shop there already.",
      "You opened tea at A1 for 60 coins, and have 90 left.",
    ]

    loser = if replies[0].starts_with("No") { "ann" } else { "bo" }
    expect send(loser, "open A2 tea").ends_with("have 90 left.")
  })
}

test "a player with two connections can't spend the same coins on both at once" {
  with_server(() => {
    login = join("ann")
    act("ann", ["open A1 tea"])
    _ = log_in("second", login)

    replies = race([("ann", "open A2 tea"), ("second", "open A3 tea")])
    expect replies.count(reply => reply == "No: that costs 60 coins, and you have 30.") == 1
    bought = if replies[0].starts_with("No") { "A3" } else { "A2" }
    expect send("ann", "me")
      == "ann has 30 coins, and keeps tea at A1, tea at {bought}.\nRenown this season: 0."
  })
}

test "when a shop is reopened from two connections as a rival opens there, just one of them gets it" {
  with_server(() => {
    login = join("ann")
    _ = join("bo")
    _ = log_in("second", login)
    act("ann", ["open A7 tea", "close A7"])

    orders = each(
      [("second", "reopen A7"), ("ann", "reopen A7"), ("bo", "open A7 silk")],
      [("bo", "open A7 silk"), ("ann", "reopen A7"), ("second", "reopen A7")],
    )
    replies = race(orders).sorted()
    if send("ann", "me").starts_with("ann has 90 coins, and keeps tea at A7.") {
      expect replies
        == ["No: there's a shop there already.", nothing_to_reopen, "You reopened tea at A7."]
    } else {
      expect replies == [
        nothing_to_reopen,
        nothing_to_reopen,
        "You opened silk at A7 for 60 coins, and have 90 left.",
      ]
    }

    expect send("ann", "shops").count(" at A7 ") == 1
  })
}
