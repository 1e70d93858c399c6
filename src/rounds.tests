import server/scenarios { wait }
import ./main { play }
import ./people { invited }
import ./roles { Role }
import ./scene { Crew, february, handing_in }

with scenarios

test "a list is saved with its numbers tidied" {
  play(() => {
    (gus, _) = invited("gus", :guard)
    expect gus.send(handing_in(28, "tx-4821, 53012\nTX 4821")).numbers == "TX4821\n53012"
  })
}

test "a list is refused if a line isn't a number, or if it's empty by accident" {
  play(() => {
    (gus, _) = invited("gus", :guard)
    expect gus.send(handing_in(28, "TX4821\n48?1")) fails e
      and e.message.starts_with("“48?1” isn't")
    blank = Server.rounds.hand_in(february(28), Edit.of(Sheet {}, Sheet {}))
    expect gus.send(blank) fails e and e.message.contains("tick that the yard was empty")
    expect gus.send(handing_in(28, "")).is_yard_empty
  })
}

test "a night's list can't be handed in before 6 pm" {
  play(() => {
    (gus, _) = invited("gus", :guard)
    wait(14h + 50m)
    expect gus.send(handing_in(29, "TX4821")) fails e and e.message.contains("hasn't begun")
    wait(10m)
    _ = gus.send(handing_in(29, "TX4821"))
  })
}

test "nobody but a guard can hand in a list" {
  play(() => {
    (ann, _) = invited("ann", each(Role.newcomer, Role.carrier, Role.manager))
    expect ann.send(handing_in(28, "TX4821")) fails e and e.kind is :forbidden
  })
}

test "a night closes after a month, unless its list is still unsettled" {
  play(() => {
    crew = Crew()
    expect crew.hand_in(-3, "AA") fails e and e.message.contains("the last 31 nights")
    crew.hand_in(-2, "AA")
    crew.send_back(-2)
    wait(24h)
    rounds = crew.gus.send(Server.rounds.mine())
    expect rounds.size == 32 and rounds[31].night == february(-2)
    change = Edit.of(Sheet { numbers: "AA" }, Sheet { numbers: "BB" })
    _ = crew.gus.send(Server.rounds.hand_in(february(-2), change))
  })
}

test "a guard can withdraw only their own list, and not once it's accepted" {
  play(() => {
    (crew, (lupe, _)) = (Crew(), invited("lupe", :guard))
    crew.walk(1, ["AA"])
    withdrawing = Server.rounds.withdraw(february(1), Seen.of(Sheet { numbers: "AA" }))
    expect crew.gus.send(withdrawing) fails e and e.message.contains("has been accepted")
    crew.send_back(1)
    expect lupe.send(withdrawing) fails e and e.kind is :not_found
    crew.gus.send(withdrawing)
    expect crew.accept(1) fails e and e.message == "That list has already been withdrawn."
  })
}
