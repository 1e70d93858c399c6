import tasks
import test_tabs { css }
import server/scenarios { anonymous, checkpoint }
import ./main { play }
import ./people
import ./reset
import ./roles { Role }
import ./scene_people { id_of, invite, invited, joined, mailed_code, moving, signed_in }

test "a manager invites someone as another, demotes them, and disables them"
    with scenarios, test_tabs {
  play(() => {
    (office, since) = (signed_in("manager").open_tab("/account"), checkpoint())
    office.click("People")
    office.click("Invite someone")
    office.type("Their name", "ann")
    office.type("Their email", "ann@example.com")
    office.type("Their role", "manager")
    office.click("Invite")
    anonymous().send(Server.reset.set_password(mailed_code("ann", since), "a-password"))

    ann = signed_in("ann")
    expect ann.send(Server.people.list()).size == 2
    office.click("Manage ann@example.com")
    office.click("Change role…")
    office.type("Their role", "guard")
    office.click("Save")
    expect ann.send(Server.people.list()) fails e and e.kind is :forbidden
    office.click("Manage ann@example.com")
    office.click("Disable")
    expect ann.send(Server.people.list()) fails e and e.kind is :signed_out
  })
}

test "only a manager can invite someone, give a role or disable an account" with scenarios {
  play(() => {
    ((ann, _), (_, bo_id)) = (invited("ann", each(Role.newcomer, Role.guard)), invited("bo"))
    inviting = Server.people.invite("cy", "cy@example.com", Position { role: :guard })
    expect ann.send(inviting) fails e and e.kind is :forbidden
    expect ann.send(moving(bo_id, :newcomer, :guard)) fails e and e.kind is :forbidden
    expect ann.send(Server.people.set_disabled(bo_id, true)) fails e and e.kind is :forbidden
  })
}

test "a manager can disable another, even the first, but not themselves" with scenarios {
  play(() => {
    ((ann, ann_id), first) = (invited("ann", :manager), signed_in("manager"))
    _ = ann.send(Server.people.set_disabled(id_of(ann, "manager"), true))
    expect first.send(Server.people.list()) fails e and e.kind is :signed_out
    expect ann.send(Server.people.set_disabled(ann_id, true)) fails e and e.kind is :forbidden
  })
}

test "a newcomer sees nothing until the manager links them to one carrier"
    with scenarios, test_tabs {
  play(() => {
    (manager, (cora, _)) = (signed_in("manager"), invited("cora"))
    _ = manager.send(Server.carriers.add("Bravo"))
    norte = manager.send(Server.carriers.add("Norte"))
    expect cora.send(Server.carriers.list()) fails e and e.kind is :forbidden

    office = manager.open_tab("/people")
    office.click("Manage cora@example.com")
    office.click("Change role…")
    office.type("Their role", "carrier")
    office.click("Save")
    expect office.is_visible("Choose the carrier that they work for.")
    office.type("Their carrier", norte)
    office.click("Save")
    expect office.texts(css(".title")) == ["Norte", "Manager"]
    expect cora.send(Server.carriers.list()).map(carrier => carrier.id) == [norte]
  })
}

test "someone who moves to another carrier, or becomes a guard, loses the old one" with scenarios {
  play(() => {
    manager = signed_in("manager")
    (norte, bravo) =
      (manager.send(Server.carriers.add("Norte")), manager.send(Server.carriers.add("Bravo")))
    (cora, id) = invited("cora", :carrier, norte)
    at_norte = Position { role: :carrier, carrier_id: norte }
    at_bravo = Position { role: :carrier, carrier_id: bravo }
    _ = manager.send(Server.people.set_position(id, Seen.of(at_norte), at_bravo))
    expect cora.send(Server.carriers.list()).map(carrier => carrier.id) == [bravo]

    // The form still holds the carrier after its field has been hidden.
    as_guard = Position { role: :guard, carrier_id: bravo }
    _ = manager.send(Server.people.set_position(id, Seen.of(at_bravo), as_guard))
    expect cora.send(Server.account.me()).carrier is none
  })
}

test "a change of role asks what to keep if another manager has changed it meanwhile"
    with scenarios, test_tabs {
  play(() => {
    (manager, (ann, ann_id)) = (signed_in("manager"), invited("ann"))
    office = manager.open_tab("/people")
    office.click("Manage ann@example.com")
    office.click("Change role…")
    office.type("Their role", "guard")
    is_on_its_way = each(false, true)
    if is_on_its_way {
      office.set_network(:late_request(3s), only: "set_position")
      office.click("Save")
    }

    _ = manager.send(moving(ann_id, :newcomer, :manager))
    scenarios.wait(5s)
    office.set_network(:ok)
    if not is_on_its_way { office.click("Save") }
    expect ann.send(Server.account.me()).role == :manager
    office.click("Save")
    expect office.has_text(css("dialog"), "This changed to “Manager” while you were editing.")
    office.click("Keep mine")
    office.click("Save")
    expect ann.send(Server.account.me()).role == :guard
  })
}

test "a withdrawn invitation's link is dead, and its address starts again as a newcomer"
    with scenarios, test_tabs {
  play(() => {
    manager = signed_in("manager")
    code = invite(manager, "cora", :carrier, manager.send(Server.carriers.add("Norte")))
    office = manager.open_tab("/people")
    office.click("Manage cora@example.com")
    office.click("Withdraw the invitation")
    expect office.texts(css(".title")) == ["Manager"]
    expect anonymous().send(Server.reset.set_password(code, "a-password")) fails _

    me = joined("cora").send(Server.account.me())
    expect me.role == :newcomer and me.carrier is none
  })
}

test "only a manager withdraws an invitation, and not once it's accepted" with scenarios {
  play(() => {
    manager = signed_in("manager")
    norte = manager.send(Server.carriers.add("Norte"))
    code = invite(manager, "Cora", :carrier, norte)
    withdrawing = Server.people.withdraw(id_of(manager, "cora"))
    for other in [invited("gus", :guard).0, invited("cy", :carrier, norte).0, joined("ann")] {
      expect other.send(withdrawing) fails e and e.kind is :forbidden
    }

    anonymous().send(Server.reset.set_password(code, "a-password"))
    expect manager.send(withdrawing) fails e and e.code == "in_use"
    me = signed_in("cora").send(Server.account.me())
    expect me.name == "Cora" and me.carrier?.id == norte
  })
}

test "an invitation that's accepted as it's withdrawn is one or the other" with scenarios {
  play(() => {
    manager = signed_in("manager")
    code = invite(manager, "cora", :carrier, manager.send(Server.carriers.add("Norte")))
    id = id_of(manager, "cora")
    simulate(only: [], () => {
      replies = tasks.map_index(2, i => match i {
        0 => anonymous().post_call(Server.reset.set_password(code, "a-password"))
        else => manager.post_call(Server.people.withdraw(id))
      })

      expect replies.count(reply => reply.status() == 200) == 1
      titles = manager.send(Server.people.list()).map(person => person.title)
      expect titles.has("Norte") == (replies[0].status() == 200)
    })
  })
}

test "two managers who demote each other at once leave one manager" with scenarios {
  play(() => {
    ((ann, ann_id), first) = (invited("ann", :manager), signed_in("manager"))
    first_id = id_of(ann, "manager")
    simulate(only: [], () => {
      _ = tasks.map_index(2, i => match i {
        0 => first.post_call(moving(ann_id, :manager, :guard))
        else => ann.post_call(moving(first_id, :manager, :guard))
      })

      roles_left = [ann.send(Server.account.me()).role, first.send(Server.account.me()).role]
      expect roles_left.count(role => role == :manager) == 1
    })
  })
}
