import calls { Edit }
import tasks
import test_tabs { css }
import server/scenarios { kill, start, wait }
import ./main { play }
import ./rounds { Sheet }
import ./scene { Crew, Yard, february, handing_in }
import ./scene_people { invited, moving }

with scenarios

test "a review compares a list with the last accepted one, and says what it would bill" {
  play(() => {
    crew = Crew()
    crew.walk(1, ["AA, BB, CC"])
    crew.hand_in(2, "ZZ")
    crew.hand_in(4, "DD, BB, AA")
    review = crew.review(4)
    expect review.comparison == Comparison {
      previous_night: february(1),
      arrived: ["DD"],
      stayed: ["AA", "BB"],
      gone: ["CC"],
    }

    expect review.version.effect == Tally { witnessed: 3, inferred: 4 }
  })
}

test "a late list takes away the inferred nights that it witnesses or contradicts" {
  play(() => {
    crew = Crew()
    crew.walk(1, ["AA, BB", "?", "?", "AA, BB"])
    crew.hand_in(2, "AA")
    expect crew.review(2).version.effect == Tally { witnessed: 1, inferred: -3 }
  })
}

test "a second guard's list only adds the trailers that the first didn't see" {
  play(() => {
    (crew, (lupe, lupe_id)) = (Crew(), invited("lupe", :guard))
    crew.walk(1, ["AA, BB, CC, DD", "AA, BB"])
    _ = lupe.send(handing_in(2, "BB, CC"))
    review = crew.manager.send(Server.reviews.one(february(2), lupe_id))
    expect review.version.effect == Tally { witnessed: 1 } and review.comparison.gone == ["DD"]
  })
}

test "a list isn't accepted if the guard has changed it since the manager saw it" {
  play(() => {
    crew = Crew()
    crew.hand_in(1, "AA")
    seen = Seen.of(crew.review(1).version)
    change = Edit.of(Sheet { numbers: "AA" }, Sheet { numbers: "BB" })
    _ = crew.gus.send(Server.rounds.hand_in(february(1), change))
    expect crew.manager.send(Server.reviews.accept(seen)) fails e and e.code == "changed_elsewhere"
  })
}

test "an accepted list can't be changed until it's returned, even after a restart" {
  play(() => {
    crew = Crew()
    crew.walk(1, ["AA"])
    kill()
    start([])
    change =
      Server.rounds.hand_in(february(1), Edit.of(Sheet { numbers: "AA" }, Sheet { numbers: "BB" }))
    expect crew.gus.send(change) fails e and e.message.contains("ask the manager to return it")
    crew.send_back(1)
    expect crew.accept(1) fails e and e.message == "That list has already been returned."
    _ = crew.gus.send(change)
    expect crew.review(1).history.map(line => line.status)
      == [:waiting, :accepted, :returned, :waiting]
  })
}

test "nobody accepts their own list, even once they're a manager" {
  play(() => {
    crew = Crew()
    crew.hand_in(1, "AA")
    accepting = Server.reviews.accept(Seen.of(crew.review(1).version))
    expect crew.gus.send(accepting) fails e and e.message == "Only the yard manager can do that."
    _ = crew.manager.send(moving(crew.gus_id, :guard, :manager))
    expect crew.gus.send(accepting) fails e and e.message.contains("another manager")
    expect not crew.gus.send(Server.reviews.one(february(1), crew.gus_id)).may_accept
  })
}

test "of two managers who decide on a list at once, only one succeeds" {
  play(() => {
    (crew, (mia, _)) = (Crew(), invited("mia", :manager))
    crew.hand_in(1, "AA")
    seen = Seen.of(crew.review(1).version)
    simulate(only: [], () => {
      replies = tasks.map_index(2, i => match i {
        0 => crew.manager.post_call(Server.reviews.accept(seen))
        else => mia.post_call(Server.reviews.send_back(seen, Seen.of(""), "Walk it again."))
      })

      expect replies.count(reply => reply.status() == 200) == 1
      expect (crew.review(1).status == :accepted) == (replies[0].status() == 200)
    })
  })
}

test "two managers who are each shown no inferred nights can't bill a month of them at once" {
  play(() => {
    (crew, (mia, _)) = (Crew(), invited("mia", :manager))
    for day in [1, 28] { crew.hand_in(day, "AA, BB") }
    (first, last) = (crew.review(1), crew.review(28))
    expect first.version.effect.inferred == 0 and last.version.effect.inferred == 0
    simulate(only: [], () => {
      replies = tasks.map_index(2, i => match i {
        0 => crew.manager.post_call(Server.reviews.accept(Seen.of(first.version)))
        else => mia.post_call(Server.reviews.accept(Seen.of(last.version)))
      })

      expect replies.count(reply => reply.status() == 200) == 1
    })
  })
}

test "a list is accepted once, even if the server crashes or its disk fails" {
  play(() => {
    crew = Crew()
    crew.hand_in(1, "AA")
    accepting = Server.reviews.accept(Seen.of(crew.review(1).version))
    same_call = crew.manager.with_header("idempotency-key", "first-acceptance")
    _ = simulate(() => same_call.post_call(accepting))
    same_call.send(accepting)
    expect crew.review(1).history.map(line => line.status) == [:waiting, :accepted]
  })
}

// ## Through the page

test "the manager reads what has changed, and accepts a list" with test_tabs {
  play(() => {
    crew = Crew()
    crew.walk(1, ["AA, BB, CC"])
    crew.hand_in(4, "EE, DD, BB, AA, FF")
    tab = crew.manager.open_tab("/lists")
    expect tab.texts(css(".tiles p")) == ["5 trailers, from gus"]
    tab.click("Review gus's list for Thu, Feb 4")
    expect tab.texts(css(".stats dt + dd")) == ["5", "+5", "+4"]
    expect tab.is_visible("Since the walk of Mon, Feb 1")
    expect tab.texts(css(".arrived .plate")) == ["DD", "EE", "FF"]
    expect tab.texts(css(".gone .plate")) == ["CC"]
    expect tab.texts(css(".stayed .plate")) == ["AA", "BB"]

    tab.set_network(each(:ok, :lost_reply(1)))
    tab.click("Accept")
    wait(45s)
    expect tab.is_visible("No list is waiting for you.")
    expect tab.texts(css("td"))
      == ["Feb 4, 2027", "gus", "Accepted", "5", "Feb 1, 2027", "gus", "Accepted", "3"]
  })
}

test "a guard who takes the manager's name is still told apart, by their address" with test_tabs {
  play(() => {
    crew = Crew()
    crew.walk(28, ["AA"])
    _ = crew.gus.send(Server.account.rename(Edit.of("gus", "Yard manager")))
    office = crew.manager.open_tab("/lists/2027-02-28/{crew.gus_id}")
    expect office.texts(css("hgroup p")) == ["List from Yard manager (gus@example.com) Accepted"]
    expect office.texts(css(".history p")) == [
      "Yard manager (gus@example.com) handed in a list of 1 trailer",
      "Yard manager (manager@example.com) accepted a list of 1 trailer",
    ]

    own = crew.gus.open_tab("/rounds/2027-02-28")
    expect own.count(css(".history p")) == 2 and not own.screen().contains("manager@")
    expect not crew.gus.post_call(Server.rounds.one(february(28))).contains("manager@")
  })
}

const aliases: [Str] = ["gus", "Yard manager", "Yard manager (manager@example.com)"]

test "whatever names people take, a review never gives one without that person's address"
    with test_tabs {
  play(() => {
    (crew, (mia, _)) = (Crew(), invited("mia", :manager))
    crew.walk(28, ["AA"])
    mia.send(crew.sending_back(28))
    change = Edit.of(Sheet { numbers: "AA" }, Sheet { numbers: "BB", remark: "Row C too." })
    _ = crew.gus.send(Server.rounds.hand_in(february(28), change))
    (his, hers) = (each(aliases), each(aliases))
    _ = crew.gus.send(Server.account.rename(Edit.of("gus", his)))
    _ = mia.send(Server.account.rename(Edit.of("mia", hers)))

    tab = crew.manager.open_tab("/lists/2027-02-28/{crew.gus_id}")
    tab.click("Return…")
    (guard, manager) = ("{his} (gus@example.com)", "Yard manager (manager@example.com)")
    expect tab.texts(css("hgroup p, .alert, .history p, dialog h2")).sorted()
      == [
        "List from {guard} Waiting",
        "Return this list to {guard}",
        "{guard} says: Row C too.",
        "{guard} handed in a list of 1 trailer",
        "{manager} accepted a list of 1 trailer",
        "{hers} (mia@example.com) returned a list of 1 trailer",
        "{guard} handed in a list of 1 trailer",
      ].sorted()
  })
}

test "returning a list takes a reason, which reaches the guard" with test_tabs {
  play(() => {
    crew = Crew()
    crew.hand_in(28, "AA")
    tab = crew.manager.open_tab("/lists/2027-02-28/{crew.gus_id}")
    tab.click("Return…")
    tab.type("What needs correcting?", " ")
    tab.click("Return the list")
    expect tab.is_visible("Tell the guard why, in up to 500 characters.")
    tab.type("What needs correcting?", "Only one?")
    tab.click("Return the list")
    expect crew.gus.send(Server.rounds.mine())[0].note == "Only one?"
  })
}

test "Accept is stopped once if the list changes while the manager reads it" with test_tabs {
  play(() => {
    crew = Crew()
    crew.hand_in(28, "AA")
    tab = crew.manager.open_tab("/lists/2027-02-28/{crew.gus_id}")
    change = Edit.of(Sheet { numbers: "AA" }, Sheet { numbers: "AA, BB" })
    _ = crew.gus.send(Server.rounds.hand_in(february(28), change))
    wait(5s)
    tab.click("Accept")
    expect tab.has_text(css("body"), "has changed since") and crew.review(28).status == :waiting
    tab.click("Accept")
    expect crew.review(28).status == :accepted
  })
}

test "Accept is stopped once if another list makes this one bill more nights" with test_tabs {
  play(() => {
    crew = Crew()
    crew.hand_in(28, "AA, BB")
    tab = crew.manager.open_tab("/lists/2027-02-28/{crew.gus_id}")
    crew.walk(1, ["AA, BB"])
    wait(5s)
    tab.click("Accept")
    expect tab.has_text(css("body"), "has changed since") and crew.review(28).status == :waiting
    expect tab.texts(css(".stats dt + dd")) == ["2", "+2", "+52"]
    tab.click("Accept")
    expect crew.review(28).status == :accepted
  })
}

test "Accept isn't stopped if it would bill other nights, but just as many" with test_tabs {
  play(() => {
    crew = Yard().crew
    crew.walk(10, ["AA"])
    crew.hand_in(15, "AA, BB")
    tab = crew.manager.open_tab("/lists/2027-02-15/{crew.gus_id}")
    expect tab.texts(css(".stats dt + dd")) == ["2", "+2", "+4"]
    crew.walk(12, ["AA, BB"])
    wait(5s)
    tab.click("Accept")
    expect crew.review(15).status == :accepted and crew.owed_by(none) == 3500
  })
}
