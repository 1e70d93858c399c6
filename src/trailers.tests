import test_tabs
import server/scenarios { TestClient }
import ./main { play }
import ./billing
import ./scene { Crew, february, rows }
import ./setup

with scenarios

fn numbers_shown_to(person: TestClient) -> List<Text> {
  person.send(Server.trailers.list()).map(trailer => trailer.number)
}

test "a carrier sees just their own trailers, and a guard sees none" {
  play(() => {
    crew = Crew()
    (norte, bravo) = (crew.add_carrier("Norte"), crew.add_carrier("Bravo"))
    crew.walk(1, ["AA, BB, CC"])
    crew.assign(["AA"], norte.id)
    crew.assign(["BB"], bravo.id)
    expect numbers_shown_to(crew.manager) == ["AA", "BB", "CC"]
    expect numbers_shown_to(norte.client) == ["AA"] and numbers_shown_to(bravo.client) == ["BB"]
    expect numbers_shown_to(crew.gus) fails e and e.kind is :forbidden
  })
}

test "a trailer is only assigned by a manager, to a real carrier, from a current screen" {
  play(() => {
    crew = Crew()
    (norte, bravo) = (crew.add_carrier("Norte"), crew.add_carrier("Bravo"))
    crew.walk(1, ["AA"])
    taking = Server.trailers.assign(Seen.of(crew.stays_of(["AA"])), norte.id)
    expect norte.client.send(taking) fails e and e.kind is :forbidden
    expect crew.assign(["AA"], "nobody") fails e and e.message == "There's no such carrier."
    crew.assign(["AA"], bravo.id)
    expect crew.manager.send(taking) fails e and e.message == pick_again
  })
}

test "a later stay doesn't get the carrier of one whose only sighting was returned" {
  play(() => {
    crew = Crew()
    norte = crew.add_carrier("Norte")
    crew.walk(1, ["AA", "AA, BB"])
    crew.assign(["AA", "BB"], norte.id)
    crew.send_back(2)
    crew.walk(9, ["BB"])
    expect numbers_shown_to(norte.client) == ["AA"]
  })
}

test "a stay can't be assigned once it has no sighting, as from an old screen" {
  play(() => {
    crew = Crew()
    norte = crew.add_carrier("Norte")
    crew.walk(1, ["AA", "AA, BB"])
    assigning = Server.trailers.assign(Seen.of(crew.stays_of(["BB"])), norte.id)
    crew.send_back(2)
    expect crew.manager.send(assigning) fails e and e.message == pick_again
    crew.walk(9, ["BB"])
    expect numbers_shown_to(norte.client).is_empty()
  })
}

test "a carrier isn't shown or billed for a later trailer with their trailer's number" {
  play(() => {
    crew = Crew()
    crew.manager.send(Server.setup.set_opening_price(350))
    norte = crew.add_carrier("Norte")
    crew.walk(1, ["53012", "53012", "53012", ""])
    crew.assign(["53012"], norte.id)
    crew.walk(20, ["53012", "53012"])
    expect norte.client.send(Server.billing.statement(norte.id, none)).total.amount == 1050
    expect norte.client.send(Server.trailers.list()).map(it => (it.last_seen, it.is_in_yard))
      == [(february(3), false)]
  })
}

// ## Through the page

test "the manager assigns several trailers, and their carrier sees them at once" with test_tabs {
  play(() => {
    crew = Crew()
    norte = crew.add_carrier("Norte")
    crew.walk(1, ["AA, BB", "BB, CC"])
    (office, tab) = (crew.manager.open_tab("/trailers"), norte.client.open_tab("/trailers"))
    expect tab.is_visible("No trailers have been seen yet.")

    office.click("Select AA")
    office.click("Select BB")
    office.click("Assign 2 stays…")
    office.type("Belongs to", norte.id)
    office.click("Assign")
    office.click("Only unassigned")
    expect rows(office) == ["CC | No carrier yet | In the yard | Feb 2, 2027 | Feb 2, 2027"]
    scenarios.wait(5s)
    expect rows(tab) == ["BB | In the yard | Feb 2, 2027", "AA | Gone | Feb 1, 2027"]
  })
}
