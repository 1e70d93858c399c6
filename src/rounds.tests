import test_tabs { css }
import server/scenarios { wait }
import ./main { play }
import ./scene { Crew, february, handing_in }
import ./scene_people { invited }

with scenarios

test "a list is saved with its numbers tidied" {
  play(() => {
    (gus, _) = invited("gus", :guard)
    expect gus.send(handing_in(28, "tx-4821, 53012\nTX 4821")).numbers == "TX4821\n53012"
  })
}

test "a list is refused if a line isn't a number, or if it's empty by accident" {
  play(() => {
    (gus, _) = invited("gus", :guard)
    expect gus.send(handing_in(28, "TX4821\n48?1")) fails e
      and e.message.starts_with("“48?1” isn't")
    blank = Server.rounds.hand_in(february(28), Edit.of(Sheet {}, Sheet {}))
    expect gus.send(blank) fails e and e.message.contains("tick that the yard was empty")
    expect gus.send(handing_in(28, "")).is_yard_empty
  })
}

test "two numbers on one line are refused, and nothing is saved" {
  play(() => {
    (gus, _) = invited("gus", :guard)
    for entry in ["53012 53013", "TX4821 TX4822", "53 012"] {
      expect gus.send(handing_in(28, "77B\n{entry}")) fails e
        and e.message.contains("“{entry}”")
        and e.message.contains("Put each number on its own line.")
    }

    expect gus.send(Server.rounds.one(february(28))).status is none
  })
}

test "a space that isn't between digits is ignored, even a no-break one" {
  play(() => {
    (gus, _) = invited("gus", :guard)
    expect gus.send(handing_in(25, "TX 4821")).numbers == "TX4821"
    expect gus.send(handing_in(26, "TX\u{a0}4821")).numbers == "TX4821"
    expect gus.send(handing_in(27, "4821 A\n53-012")).numbers == "4821A\n53012"
    expect gus.send(handing_in(28, "53012, 53013")).numbers == "53012\n53013"
  })
}

test "a night's list can't be handed in before 6 pm" {
  play(() => {
    (gus, _) = invited("gus", :guard)
    wait(14h + 50m)
    expect gus.send(handing_in(29, "TX4821")) fails e and e.message.contains("hasn't begun")
    wait(10m)
    _ = gus.send(handing_in(29, "TX4821"))
  })
}

test "nobody but a guard can hand in a list" {
  play(() => {
    crew = Crew()
    for person in [invited("ann").0, crew.add_carrier("Norte").client, crew.manager] {
      expect person.send(handing_in(28, "TX4821")) fails e and e.kind is :forbidden
    }
  })
}

test "a night closes after a month, unless its list is still unsettled" {
  play(() => {
    crew = Crew()
    expect crew.hand_in(-3, "AA") fails e and e.message.contains("the last 31 nights")
    crew.hand_in(-2, "AA")
    crew.send_back(-2)
    wait(24h)
    rounds = crew.gus.send(Server.rounds.mine())
    expect rounds.size == 32 and rounds[31].night == february(-2)
    change = Edit.of(Sheet { numbers: "AA" }, Sheet { numbers: "BB" })
    _ = crew.gus.send(Server.rounds.hand_in(february(-2), change))
  })
}

test "a guard can withdraw only their own list, and not once it's accepted" {
  play(() => {
    (crew, (lupe, _)) = (Crew(), invited("lupe", :guard))
    crew.walk(1, ["AA"])
    withdrawing = Server.rounds.withdraw(february(1), Seen.of(Sheet { numbers: "AA" }))
    expect crew.gus.send(withdrawing) fails e and e.message.contains("has been accepted")
    crew.send_back(1)
    expect lupe.send(withdrawing) fails e and e.kind is :not_found
    crew.gus.send(withdrawing)
    expect crew.accept(1) fails e and e.message == "That list has already been withdrawn."
  })
}

// ## Through the page

test "a guard sees how their list is read, and hands it in" with test_tabs {
  play(() => {
    tab = Crew().gus.open_tab("/")
    tab.click("Start the walk")
    tab.type("Trailer numbers", "tx-4821\n53012\nTX4821\n48?1")
    expect tab.texts(css(".plate")) == ["TX4821", "53012"] and tab.is_visible("2 trailers")
    expect tab.texts(css(".preview p"))
      == ["Can't be read: 48?1", "Repeated, and counted once: TX4821"]
    tab.click("Hand in")
    expect tab.has_text(css("form"), "“48?1” isn't a trailer number.")

    tab.type("Trailer numbers", "tx-4821\n53012\n4871")
    tab.click("Hand in")
    expect tab.is_visible("Sunday, February 28, 2027")
    expect tab.texts(css(".latest-night .round-state")) == ["3 trailers Waiting"]
  })
}

test "the preview and the refusal both quote a line that has two numbers" with test_tabs {
  play(() => {
    tab = Crew().gus.open_tab("/rounds/2027-02-28")
    tab.type("Trailer numbers", "77B\n53012 53013")
    advice = "“53012 53013” has a space between digits. Put each number on its own line."
    expect tab.texts(css(".plate")) == ["77B"] and tab.texts(css(".preview p")) == [advice]
    tab.click("Hand in")
    expect tab.texts(css("form [role=alert]")) == [advice]
  })
}

test "a walk survives a reload, and is handed in once whatever the network does" with test_tabs {
  play(() => {
    crew = Crew()
    tab = crew.gus.open_tab("/rounds/2027-02-28")
    tab.type("Trailer numbers", "AA\nBB")
    wait(5s)
    tab.reload()
    expect tab.value("Trailer numbers") == "AA\nBB"
    tab.set_network(each(:lost_request(1), :lost_reply(1), :repeat(5s)))
    tab.click("Hand in")
    wait(45s)
    expect tab.address() == "/rounds" and crew.review(28).history.size == 1
  })
}

test "a guard is told why a list came back, corrects it, and then withdraws it" with test_tabs {
  play(() => {
    crew = Crew()
    crew.hand_in(27, "AA")
    tab = crew.gus.open_tab("/")
    crew.send_back(27)
    wait(5s)
    expect tab.is_visible("Your list for Sat, Feb 27 came back. Row C is missing.")
    tab.click("Correct it")
    tab.type("Trailer numbers", "AA\nCC")
    tab.click("Hand in")
    tab.click("Sat, Feb 27")
    tab.click("Withdraw this list")
    tab.click("Withdraw")
    expect tab.texts(css(".history p")) == [
      "gus handed in a list of 1 trailer",
      "Yard manager returned a list of 1 trailer",
      "gus handed in a list of 2 trailers",
      "gus withdrew a list of 2 trailers",
    ]
  })
}

test "a guard sees which nights others have walked, but not what they saw" with test_tabs {
  play(() => {
    (crew, (lupe, _)) = (Crew(), invited("lupe", :guard))
    crew.walk(27, ["TX4821"])
    crew.hand_in(26, "TX4821")
    tab = lupe.open_tab("/")
    states = tab.texts(css(".rounds .round-state"))
    expect states.size == 7 and states[..2] == ["Walked by another guard", "No accepted list"]
    tab.click("Show the whole month")
    expect tab.count(css(".rounds li")) == 30
    tab.click("Sat, Feb 27")
    expect tab.value("Trailer numbers") == ""
  })
}
