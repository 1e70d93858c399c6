import server/scenarios { wait }
import ./main { play }
import ./people { invited }
import ./roles { Role }
import ./scene { february, handing_in }

with scenarios

test "a list is saved with its numbers tidied" {
  play(() => {
    (gus, _) = invited("gus", :guard)
    expect gus.send(handing_in(28, "tx-4821, 53012\nTX 4821")).numbers == "TX4821\n53012"
  })
}

test "a list is refused if a line isn't a number, or if it's empty by accident" {
  play(() => {
    (gus, _) = invited("gus", :guard)
    expect gus.send(handing_in(28, "TX4821\n48?1")) fails e
      and e.message.starts_with("“48?1” isn't")
    blank = Server.rounds.hand_in(february(28), Edit.of(Sheet {}, Sheet {}))
    expect gus.send(blank) fails e and e.message.contains("tick that the yard was empty")
    expect gus.send(handing_in(28, "")).is_yard_empty
  })
}

test "a night's list can't be handed in before 6 pm" {
  play(() => {
    (gus, _) = invited("gus", :guard)
    wait(14h + 50m)
    expect gus.send(handing_in(29, "TX4821")) fails e and e.message.contains("hasn't begun")
    wait(10m)
    _ = gus.send(handing_in(29, "TX4821"))
  })
}

test "nobody but a guard can hand in a list" {
  play(() => {
    (ann, _) = invited("ann", each(Role.newcomer, Role.carrier, Role.manager))
    expect ann.send(handing_in(28, "TX4821")) fails e and e.kind is :forbidden
  })
}
