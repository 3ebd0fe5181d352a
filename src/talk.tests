// Sessions on the running server: signing in, news, limits, and connections that act at once.
import tasks
import server/scenarios { send_sigterm, wait, write_bytes }
import ./main { ann_picks, join, next_news, receive, restless, send, with_server }

with scenarios

test "a wrong key closes the connection" {
  with_server(() => {
    _ = join("ann")
    reply = write_bytes("thief", "login {each("ann", "nobody")} 1234\nhelp\n", 1s)
    expect reply.bytes().ends_with("! That name and key don't match.\n\n")
    expect reply.is_closed()
  })
}

test "when several ask for a name at once, one gets it" {
  with_server(() => {
    replies = simulate(only: [], () => tasks.map_index(3, i => send("client-{i}", "join ann")))
    expect replies.count(reply => reply.starts_with("Welcome, ann.")) == 1
    expect replies.count(reply => reply == "! That name is taken.") == 2
  })
}

test "one address can join only 30 times in an hour" {
  with_server(() => {
    for i in 0..30 { expect join("ann{i}").starts_with("login") }
    expect join("bob").starts_with("! Too many observers")
  })
}

test "a typo is forgiven, unless it's the first line" {
  with_server(() => {
    expect send("ann", "help").contains("join NAME")
    expect send("ann", "hlep") == "! That isn't a command. Try: help"

    expect write_bytes("stranger", "EHLO there\njoin ann\n", 1s).is_closed()
    expect join("ann").starts_with("login")
  })
}

test "a shutdown says goodbye to an idle player" {
  with_server(() => {
    _ = join("ann")
    send_sigterm()
    expect write_bytes("ann", "", 1s).bytes() == "! The server is stopping. Goodbye.\n\n"
  })
}

test "anyone sees the stations, but only an observer plants one" {
  with_server(() => {
    _ = join("ann")
    expect send("ann", "plant i5").starts_with("Your station at I5 stands on quiet bedrock.")
    expect send("ann", "island").contains(" 5        , . . . ^ @ ^ .")
    expect send("visitor", "island").contains(" 5        , . . . ^ o ^ .")
    expect send("visitor", "lift i5") == "! Only an observer can do that. Type: join NAME"
  })
}

test "a station is lifted once, and quitting closes the connection" {
  with_server(() => {
    _ = join("ann")
    _ = send("ann", "plant I5")
    expect send("ann", "lift I5") == "You've lifted your station at I5."
    expect send("ann", "lift I5") == "! You have no station at I5."
    goodbye = write_bytes("ann", "quit\n", 1s)
    expect goodbye.bytes() == "The needles scribble on.\n\n"
    expect goodbye.is_closed()
  })
}

test "a tremor that comes before I log in doesn't deny my stations" {
  with_server(() => {
    login = join("ann")
    for station in ["i5", "u9", "g17"] { _ = send("ann", "plant {station}") }
    _ = send("again", "")
    expect next_news("again") == "* The ground shakes! This is tremor 1. You aren't signed in."
    _ = send("again", login)
    expect send("again", "trace").count("Tremor 1 at ") == 3
  })
}

test "a visitor is told of a season's last tremor, and of its end" {
  with_server(pace: restless, () => {
    _ = send("visitor", "")
    for _ in 1..20 { _ = next_news("visitor") }
    expect next_news("visitor")
      == "* The ground shakes! This is tremor 20, the season's last. You aren't signed in."
    expect next_news("visitor").lines() == [
      "* Season 1 is over, and the faults have moved. See where they ran: faults",
      "* Nobody won it.",
      "* The ground shakes! This is tremor 21. You aren't signed in.",
    ]
  })
}

test "each connection is answered as its own observer, and sees nothing of another's work" {
  with_server(() => {
    _ = join("bob")
    _ = send("bob", "plant n11")
    _ = ann_picks()
    _ = send("visitor", "help")
    lines = ["status", "trace 1", "predict", "publish 1", "publish 1 n11", "readings 1", "map 1"]
    outsiders_see = ["bob", "visitor"].flat_map(who => lines.map(line => send(who, line)))
    expect not outsiders_see.any(reply => reply.contains("Picked") or reply.contains("Published"))

    expect send("ann", "pick 1 n11 3 9").contains("Picked")
    expect send("ann", "predict k8").contains("on 1 of the 40")
    expect ["bob", "visitor"].flat_map(who => lines.map(line => send(who, line))) == outsiders_see
  })
}

test "a key signs in only its own observer" {
  with_server(() => {
    _ = join("ann")
    bobs_login = join("bob")
    expect send("thief", bobs_login.replace("bob", "ann")) == "! That name and key don't match."
  })
}

test "a pick is published once, though two connections ask at once" {
  with_server(() => {
    _ = send("second", ann_picks())
    replies = simulate(only: [], () => tasks.map(["ann", "second"], at => send(at, "publish 1")))
    expect replies.count(reply => reply.count("Published reading") == 2) == 1
    expect replies.has("! There's no new pick to publish.")
  })
}

test "each part is published once, though four connections ask at once" {
  with_server(() => {
    login = ann_picks()
    for station in ["i5", "n11"] { _ = send("ann", "pick 1b {station} 30 45") }
    for at in 0..4 { _ = send("client-{at}", login) }
    names = ["1", "1b", "1", "1b"]
    replies =
      simulate(only: [], () => tasks.map_index(4, at => send("client-{at}", "publish {names[at]}")))
    expect replies.count(reply => reply == "! There's no new pick to publish.") == 2
    for (part, gap) in [("1", 10), ("1b", 15)] {
      expect replies.count(reply => reply.count("of tremor {part}: gap {gap} ") == 2) == 1
      expect send("ann", "readings {part}").starts_with("Tremor {part} is open, with 2 readings.")
    }
  })
}

test "a reading that races its tremor's closing is either paid or refused" {
  with_server(pace: restless, () => {
    _ = ann_picks()
    _ = send("ann", "pick 1 i5 0 75")  // No source is this far away.
    for _ in 2..=4 { _ = next_news("ann") }

    // The next tremor is from four to eight seconds away.
    wait(each(3s, 5s, 6s, 7s, 9s))
    reply = simulate(only: [], () => send("ann", "publish 1 i5"))
    wait(10s)
    is_published = reply.starts_with("Published")
    expect is_published or reply == "! Tremor 1 is closed."
    expect send("visitor", "scores").ends_with(if is_published { " -3" } else { " 0" })
  })
}

test "the longest line is served, and a longer one closes the connection" {
  with_server(() => {
    _ = join("ann")
    longest = "predict {"d8 w8 ".repeat(169)}d8"
    expect longest.size == 1_024
    expect send("ann", longest).contains("on 20 of the 40 squares")
    expect send("ann", "{longest} ") == "! That line is too long. Goodbye."
  })
}

test "a player may be silent for an hour, or take two minutes over a line" {
  (sent, limit) = each(("", 1h), ("sta", 2m))
  with_server(pace: 24h, () => {
    _ = join("ann")
    _ = write_bytes("ann", sent, 1s)
    wait(limit - 10s)
    expect receive("ann") == ""
    wait(20s)
    expect receive("ann") == "! You've been quiet for a long time. Goodbye.\n\n"
  })
}
