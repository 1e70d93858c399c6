// What the manager is shown of whose nights a Return would change.
import calls { Edit, Seen }
import tasks
import test_tabs { BrowserTab }
import server/scenarios { wait }
import ./main { play }
import ./scene { Crew, Yard, february, rows, told }
import ./trailers
import ./carriers
import ./typos

with scenarios

// 53012 is on February 10, when it's Norte's, and again on the 20th, when it's unassigned.
fn yard_with_two_stays() -> Yard {
  yard = Yard()
  yard.crew.walk(10, ["53012", ""])
  yard.crew.walk(20, ["53012"])
  yard.crew.walk(29, [""])
  yard.crew.assign_stay("53012", 10, yard.norte.id)
  yard
}

// Opens a list's Return, and gives the reason.
fn returning(crew: Crew, day: Int) -> BrowserTab {
  tab = crew.manager.open_tab("/lists/{february(day)}/{crew.gus_id}")
  tab.click("Return…")
  tab.type("What needs correcting?", "Row C is missing.")
  tab
}

test "a Return that would give Norte another's stay says so, and can be canceled" with test_tabs {
  play(() => {
    Yard { crew, norte, .. } = yard_with_two_stays()
    tab = returning(crew, 11)
    expect rows(tab) == ["53012 | Feb 20, 2027 | 1 | No carrier | Norte"]
    goes_ahead = each(false, true)
    tab.click(if goes_ahead { "Return the list" } else { "Cancel" })
    expect norte.statement(2).due == if goes_ahead { 3850 } else { 350 }
  })
}

test "a Return that would take a stay from Norte says so" with test_tabs {
  play(() => {
    Yard { crew, norte, .. } = Yard()
    crew.walk(10, ["53012"])
    crew.assign(["53012"], norte.id)
    for day in 11..=29 { crew.walk(day, ["53012"]) }
    expect rows(returning(crew, 15)).is_empty()
    tab = returning(crew, 10)
    expect rows(tab) == ["53012 | Feb 11 – Mar 1, 2027 | 19 | Norte | No carrier"]
    tab.click("Return the list")
    expect norte.statement(2).due == 0 and crew.owed_by(none) == 6300
  })
}

test "a Return that joins two stays in a closed month is charged in the next" with test_tabs {
  play(() => {
    Yard { crew, norte, .. } = yard_with_two_stays()
    crew.close(2)
    tab = returning(crew, 11)
    expect rows(tab) == ["53012 | Feb 20, 2027 | 1 | No carrier | Norte"]
    tab.click("Return the list")
    expect norte.statement(2).due == 350 and norte.statement(3).due == 3500
    expect told(norte.statement(3).adjustments) == ["53012 2/11-2/20 1+9 3500.00"]
  })
}

test "returning a merged typo's list moves no night, and accepting it again asks again" {
  play(() => {
    Yard { crew, norte, bravo } = Yard()
    crew.walk(1, ["TX4821", "TX4827", "TX4821", "TX4821"])
    crew.assign_stay("TX4821", 1, norte.id)
    crew.assign(["TX4827"], bravo.id)
    suspect = crew.manager.send(Server.typos.questions())[0].suspect
    crew.manager.send(Server.typos.decide(suspect, :merged))
    expect norte.statement(2).due == 1400 and crew.return_warning(2).rows.is_empty()
    crew.send_back(2)
    expect told(norte.statement(2).lines) == ["TX4821 2/1-2/4 3+1 1400.00"]

    crew.walk_again(2, "TX4827")
    expect crew.manager.send(Server.typos.questions()).map(it => it.suspect) == [suspect]
    expect (norte.statement(2).due, bravo.statement(2).due, crew.owed_by(none)) == (350, 350, 700)
  })
}

const joined_rows: List<Text> = [
  "53012 | Feb 10, 2027 | 1 | Norte | No carrier",
  "53012 | Feb 20, 2027 | 1 | Bravo | No carrier",
]

test "Return is stopped once if its rows change, even while the press is on its way"
    with test_tabs {
  play(() => {
    Yard { crew, norte, bravo } = yard_with_two_stays()
    tab = returning(crew, 11)
    is_on_its_way = each(false, true)
    if is_on_its_way {
      tab.set_network(:late_request(3s), only: "send_back")
      tab.click("Return the list")
    }

    crew.assign_stay("53012", 20, bravo.id)
    wait(5s)
    tab.set_network(:ok)
    if not is_on_its_way { tab.click("Return the list") }
    expect crew.review(11).status == :accepted and rows(tab) == joined_rows
    tab.click("Return the list")
    expect crew.review(11).status == :returned
    expect crew.owed_by(norte.id) == 0 and crew.owed_by(bravo.id) == 0
    expect crew.owed_by(none) == 3850
  })
}

test "Return is stopped once if its first row appears, or its last one goes" with test_tabs {
  play(() => {
    Yard { crew, norte, .. } = yard_with_two_stays()
    (first, then) = each<(Text?, Text?)>((copy norte.id, none), (none, copy norte.id))
    crew.assign_stay("53012", 20, first)
    tab = returning(crew, 11)
    crew.assign_stay("53012", 20, then)
    wait(5s)
    tab.click("Return the list")
    expect crew.review(11).status == :accepted and rows(tab).is_empty() == (then is not none)
    tab.click("Return the list")
    expect crew.review(11).status == :returned
  })
}

test "Return is stopped just once if both its rows and its counts of nights change" with test_tabs {
  play(() => {
    crew = yard_with_two_stays().crew
    tab = returning(crew, 11)
    crew.walk(19, ["53012"])
    wait(5s)
    tab.click("Return the list")
    expect crew.review(11).status == :accepted
    expect rows(tab) == ["53012 | Feb 19 – Feb 20, 2027 | 2 | No carrier | Norte"]
    tab.click("Return the list")
    expect crew.review(11).status == :returned
  })
}

test "Return isn't stopped by another stay's carrier, or by rows that changed before it opened"
    with test_tabs {
  play(() => {
    Yard { crew, bravo, .. } = yard_with_two_stays()
    crew.walk(25, ["TX4821"])
    tab = crew.manager.open_tab("/lists/2027-02-11/{crew.gus_id}")
    crew.assign_stay("53012", 20, bravo.id)
    wait(5s)
    tab.click("Return…")
    expect rows(tab) == joined_rows
    crew.assign(["TX4821"], bravo.id)
    wait(5s)
    tab.type("What needs correcting?", "Row C is missing.")
    tab.click("Return the list")
    expect crew.review(11).status == :returned
  })
}

test "Return is stopped by a change in its counts, even one from before it was opened"
    with test_tabs {
  play(() => {
    crew = yard_with_two_stays().crew
    tab = crew.manager.open_tab("/lists/2027-02-11/{crew.gus_id}")
    crew.walk(12, [each("53012", "")])
    wait(5s)
    tab.click("Return…")
    tab.type("What needs correcting?", "Row C is missing.")
    tab.click("Return the list")
    expect crew.review(11).status == :accepted
    tab.click("Return the list")
    expect crew.review(11).status == :returned
  })
}

test "a Return that's canceled and opened again has the latest rows, and takes one press"
    with test_tabs {
  play(() => {
    Yard { crew, bravo, .. } = yard_with_two_stays()
    tab = returning(crew, 11)
    tab.click("Cancel")
    crew.assign_stay("53012", 20, bravo.id)
    wait(5s)
    tab.click("Return…")
    tab.type("What needs correcting?", "Row C is missing.")
    expect rows(tab) == joined_rows
    tab.set_network(each(:ok, :lost_reply(1)))
    tab.click("Return the list")
    wait(45s)
    expect crew.review(11).status == :returned and tab.address() == "/lists"
  })
}

test "renaming a carrier doesn't stop a Return, but swapping a row's carrier does" {
  play(() => {
    Yard { crew, norte, bravo } = yard_with_two_stays()
    press = crew.sending_back(11)
    crew.assign_stay("53012", 10, bravo.id)
    expect crew.manager.send(press) fails e and e.code == "changed_elsewhere"
    crew.assign_stay("53012", 10, norte.id)
    _ = crew.manager.send(Server.carriers.rename(norte.id, Edit.of("Norte", "Sur")))
    crew.manager.send(press)
  })
}

test "a list can't be returned until its rows have come" with test_tabs {
  play(() => {
    crew = yard_with_two_stays().crew
    tab = crew.manager.open_tab("/lists/2027-02-11/{crew.gus_id}")
    tab.set_network(:offline)
    tab.click("Return…")
    expect not tab.is_visible("Return the list")
    tab.set_network(:ok)
    wait(30s)
    expect rows(tab).size == 1 and tab.is_visible("Return the list")
  })
}

test "of a Return and an assignment that changes its rows, sent at once, only one succeeds" {
  play(() => {
    Yard { crew, bravo, .. } = yard_with_two_stays()
    second = crew.stays_of(["53012"]).filter(stay => stay.carrier_id is none)
    presses = [crew.sending_back(11), Server.trailers.assign(Seen.of(second), bravo.id)]
    simulate(only: [], () => {
      replies = tasks.map_index(2, i => crew.manager.post_call(presses[i]))
      expect replies.count(reply => reply.status() == 200) == 1
      expect crew.owed_by(none) == 0
    })
  })
}
