// A carrier belongs to a stay, and not to a number.
import calls { Seen }
import tasks
import test_tabs { BrowserTab, css }
import server/scenarios { TestClient }
import ./billing
import ./main { play }
import ./scene { Crew, Yard, confirming, february, rows }
import ./scene_people { invited }
import ./stays { Tally }
import ./timeline
import ./to_do
import ./trailers { Proposal }
import ./typos
import ./yard { Mark }

with scenarios

// What Norte owes, what Bravo does, and what's unassigned.
fn amounts(yard: Yard) -> List<Text> {
  Yard { crew, norte, bravo } = yard
  nortes = norte.client.send(Server.billing.statement(norte.id, none)).total.amount
  bravos = bravo.client.send(Server.billing.statement(bravo.id, none)).total.amount
  expect (nortes, bravos) == (crew.owed_by(norte.id), crew.owed_by(bravo.id))
  ["{nortes}", "{bravos}", "{crew.owed_by(none)}"]
}

fn stays_shown_to(person: TestClient) -> List<Text> {
  person.send(Server.trailers.list())
    .map(it => "{it.number} {it.first_seen.day}-{it.last_seen.day} {it.carrier}")
}

fn suggestions(crew: Crew) -> List<Text> {
  crew.manager.send(Server.trailers.list()).map(trailer => trailer.suggested)
}

fn sees_nothing(person: TestClient, number: Str) -> Bool {
  person.send(Server.trailers.list()).is_empty()
    and person.send(Server.yard.chart(none)).rows.is_empty()
    and person.post_call(Server.timeline.of_trailer(number)).status() == 404
}

// Norte's 53012 has left, and another has come.
fn with_a_second_53012() -> Yard {
  yard = Yard.in_february()
  yard.crew.walk(1, ["53012", "53012", "53012"])
  yard.crew.assign_stay("53012", 1, yard.norte.id)
  yard.crew.walk(4, [""])
  yard.crew.walk(20, ["53012", "53012"])
  yard
}

fn all_that_norte_sees(yard: Yard) -> List<Text> {
  [
    yard.norte.client.post_call(Server.trailers.list()).body,
    yard.norte.client.post_call(Server.yard.chart(none)).body,
    yard.norte.client.post_call(Server.timeline.of_trailer("53012")).body,
    yard.norte.client.post_call(Server.billing.statement(yard.norte.id, none)).body,
  ]
}

test "two carriers' trailers with one number are kept apart" {
  play(() => {
    yard = with_a_second_53012()
    Yard { crew, norte, bravo } = yard
    expect amounts(yard) == ["1050.00", "0.00", "700.00"]
    expect stays_shown_to(crew.manager) == ["53012 1-3 Norte", "53012 20-21 No carrier yet"]
    expect crew.manager.send(Server.to_do.counts()).unassigned == 1
    expect suggestions(crew) == ["", "Norte"]

    timeline = norte.client.send(Server.timeline.of_trailer("53012"))
    expect timeline.stays.map(stay => (stay.first, stay.last)) == [(february(1), february(3))]
    expect norte.client.send(Server.trailers.list()) == [timeline.trailer]
    expect timeline.trailer.last_seen == february(3) and not timeline.trailer.is_in_yard
    chart = norte.client.send(Server.yard.chart(none))
    expect chart.rows.size == 1 and chart.in_yard_count == 0
    expect chart.rows[0].marks
      == List.filled_by(28, i => if i < 3 { Mark.witnessed } else { :unbilled })

    seen_before = all_that_norte_sees(yard)
    crew.assign_stay("53012", 20, bravo.id)
    expect amounts(yard) == ["1050.00", "700.00", "0.00"]
    expect stays_shown_to(bravo.client) == ["53012 20-21 Bravo"]
    expect bravo.client.send(Server.timeline.of_trailer("53012")).stays.size == 1
    expect bravo.client.send(Server.yard.chart(none)).rows[0].marks[..19]
      .all(mark => mark == :unbilled)
    expect all_that_norte_sees(yard) == seen_before
  })
}

// The list that parted Norte's stay from Bravo's has been returned.
fn with_two_stays_joined() -> Yard {
  yard = with_a_second_53012()
  yard.crew.assign_stay("53012", 20, yard.bravo.id)
  yard.crew.send_back(4)
  yard
}

test "two carriers' stays that run into one are nobody's, until a list parts them again" {
  play(() => {
    yard = with_two_stays_joined()
    expect amounts(yard) == ["0.00", "0.00", "7350.00"]
    expect yard.crew.manager.send(Server.timeline.of_trailer("53012")).stays.map(it => it.tally)
      == [Tally { witnessed: 5, inferred: 16 }]
    expect sees_nothing(yard.norte.client, "53012") and sees_nothing(yard.bravo.client, "53012")
    yard.crew.walk_again(4, "")
    expect amounts(yard) == ["1050.00", "700.00", "0.00"]
  })
}

test "a stay keeps its carrier as it grows, but not a part that's cut off and has no record" {
  play(() => {
    yard = Yard.in_february()
    Yard { crew, norte, .. } = yard
    crew.walk(1, ["53012"])
    crew.assign_stay("53012", 1, norte.id)
    crew.walk(2, ["53012", "?", "?", "53012"])
    expect amounts(yard) == ["1750.00", "0.00", "0.00"]
    expect norte.client.send(Server.billing.statement(norte.id, none)).total.tally
      == Tally { witnessed: 3, inferred: 2 }
    crew.walk(3, [""])
    expect amounts(yard) == ["700.00", "0.00", "350.00"]
    expect stays_shown_to(crew.manager) == ["53012 1-2 Norte", "53012 5-5 No carrier yet"]
    expect suggestions(crew) == ["", "Norte"]
    crew.manager.send(confirming(crew.manager, ["53012"]))
    expect amounts(yard) == ["1050.00", "0.00", "0.00"]
  })
}

test "a merge and its undo leave every record as it was" {
  play(() => {
    yard = Yard.in_february()
    Yard { crew, norte, bravo } = yard
    crew.walk(1, ["TX4821", "TX4827", "TX4821"])
    crew.assign_stay("TX4821", 1, norte.id)
    crew.assign_stay("TX4827", 2, bravo.id)
    expect amounts(yard) == ["350.00", "350.00", "350.00"]
    question = crew.manager.send(Server.typos.questions())[0]
    expect question.missing.carriers == ["Norte", "No carrier yet"]
      and question.written.carriers == ["Bravo"]

    crew.manager.send(Server.typos.decide(question.suspect, :merged))
    expect amounts(yard) == ["1050.00", "0.00", "0.00"]
      and sees_nothing(yard.bravo.client, "TX4827")
    crew.manager.send(Server.typos.undo(crew.manager.send(Server.typos.decisions())[0]))
    expect amounts(yard) == ["350.00", "350.00", "350.00"]
    expect stays_shown_to(yard.norte.client) == ["TX4821 1-1 Norte"]
  })
}

test "returning a list leaves every record as it was, even if it's a stay's only list" {
  play(() => {
    yard = Yard.in_february()
    Yard { crew, norte, .. } = yard
    crew.walk(1, ["A1"])
    crew.assign_stay("A1", 1, norte.id)
    crew.send_back(1)
    expect sees_nothing(norte.client, "A1") and amounts(yard) == ["0.00", "0.00", "0.00"]
    crew.walk_again(1, "A1, B22")
    expect amounts(yard) == ["350.00", "0.00", "350.00"] and suggestions(crew) == ["", ""]
    expect stays_shown_to(crew.manager) == ["A1 1-1 Norte", "B22 1-1 No carrier yet"]
  })
}

test "an inferred night is recorded too, and a record in January counts in February" {
  play(() => {
    yard = Yard.in_february()
    Yard { crew, norte, .. } = yard
    crew.walk(-2, ["AA", "?", "AA"])
    crew.assign_stay("AA", 0, norte.id)
    for day in [-2, 0] { crew.send_back(day) }
    crew.walk(-1, ["AA", "?", "AA"])
    expect amounts(yard) == ["350.00", "0.00", "0.00"]
  })
}

test "a suggestion is from the latest earlier stay that has a carrier, and is confirmed only as shown" {
  play(() => {
    yard = Yard.in_february()
    Yard { crew, norte, bravo } = yard
    crew.walk(1, ["AA", "", "AA", "", "AA", "", "AA", "", "AA"])
    crew.assign_stay("AA", 3, norte.id)
    expect suggestions(crew) == ["", "", "Norte", "Norte", "Norte"]
    last = OwnedStay {
      span: Span { number: "AA", first: february(9), last: february(9) },
      carrier_id: none,
    }

    crew.assign_stay("AA", 5, bravo.id)
    expect suggestions(crew) == ["", "", "", "Bravo", "Bravo"]

    outdated = Server.trailers.confirm(Seen.of([Proposal { stay: last, suggested_id: norte.id }]))
    expect crew.manager.send(outdated) fails e and e.code == "changed_elsewhere"
    expect amounts(yard) == ["350.00", "350.00", "1050.00"]
  })
}

test "of two managers who assign one stay at once, only one succeeds" {
  play(() => {
    (yard, (mia, _)) = (with_a_second_53012(), invited("mia", :manager))
    seen = Seen.of(yard.crew.stays_of(["53012"]).filter(stay => stay.carrier_id is none))
    simulate(only: [], () => {
      replies = tasks.map_index(2, i => match i {
        0 => yard.crew.manager.post_call(Server.trailers.assign(seen, yard.norte.id))
        else => mia.post_call(Server.trailers.assign(seen, yard.bravo.id))
      })

      expect replies.count(reply => reply.status() == 200) == 1
      expect (yard.crew.owed_by(yard.bravo.id) == 700) == (replies[1].status() == 200)
    })
  })
}

// ## Through the page

test "the manager gives one of a number's stays to a carrier, on its timeline" with test_tabs {
  play(() => {
    yard = with_a_second_53012()
    office = yard.crew.manager.open_tab("/trailers/53012")
    expect office.texts(css(".stay .owner")) == ["No carrier yet", "Norte"]
    office.click("Assign the stay of Feb 20 – Feb 21, 2027")
    expect office.texts(css("dialog li")) == ["53012 Feb 20 – Feb 21, 2027"]
    office.type("Belongs to", yard.bravo.id)
    office.click("Assign")
    expect office.texts(css(".stay .owner")) == ["Bravo", "Norte"]
    office.click("Yard")
    expect rows(office) == ["53012 | Bravo | 2 | 0", "53012 | Norte | 3 | 0"]

    tab = yard.norte.client.open_tab("/trailers")
    expect rows(tab) == ["53012 | Gone | Feb 3, 2027"]
    tab.click("Statement")
    tab.click("Download")
    expect tab.downloads()[0].text().lines()[1..] == ["53012,2027-02-01,2027-02-03,3,0,1050.00"]
  })
}

// AA and BB have come back, and CC is new. All three unassigned rows are ticked.
fn with_suggestions_ticked() -> (Yard, BrowserTab) {
  yard = Yard.in_february()
  yard.crew.walk(1, ["AA, BB"])
  yard.crew.assign(["AA"], yard.norte.id)
  yard.crew.assign(["BB"], yard.bravo.id)
  yard.crew.walk(2, ["", "AA, BB, CC", "BB"])
  office = yard.crew.manager.open_tab("/trailers?unassigned=true")
  for number in ["AA", "BB", "CC"] { office.click("Select {number}") }
  (yard, office)
}

test "one press confirms two carriers' suggestions, and leaves a stay that has none"
    with test_tabs {
  set_time_limit(3m)
  play(() => {
    (yard, office) = with_suggestions_ticked()
    expect rows(office) == [
      "BB | No carrier yet | Bravo | In the yard | Feb 3, 2027 | Feb 4, 2027",
      "AA | No carrier yet | Norte | Gone | Feb 3, 2027 | Feb 3, 2027",
      "CC | No carrier yet | Gone | Feb 3, 2027 | Feb 3, 2027",
    ]
    expect amounts(yard) == ["350.00", "350.00", "1400.00"]
    office.set_network(each(:ok, :lost_reply(1)))
    office.click("Confirm 2 suggestions")
    scenarios.wait(45s)
    expect amounts(yard) == ["700.00", "1050.00", "350.00"]
    expect rows(office) == ["CC | No carrier yet | Gone | Feb 3, 2027 | Feb 3, 2027"]
  })
}

test "no suggestion is confirmed if a ticked stay has changed, even one that has none"
    with test_tabs {
  play(() => {
    (yard, office) = with_suggestions_ticked()
    yard.crew.assign(["CC"], yard.bravo.id)
    scenarios.wait(5s)
    office.click("Confirm 2 suggestions")
    expect office.has_text(css("body"), "Pick them again.")
    expect amounts(yard) == ["350.00", "700.00", "1050.00"]
    expect rows(office).size == 2 and office.is_disabled("Confirm suggestions")
  })
}

test "No carrier clears a stay's records, even if they disagree" with test_tabs {
  play(() => {
    yard = with_two_stays_joined()
    office = yard.crew.manager.open_tab("/trailers/53012")
    office.click("Assign the stay of Feb 1 – Feb 21, 2027")
    office.type("Belongs to", "none")
    office.click("Assign")
    yard.crew.walk_again(4, "")
    expect amounts(yard) == ["0.00", "0.00", "1750.00"]
  })
}

test "a press is refused whole if a ticked stay has changed, even one that has left the table"
    with test_tabs {
  set_time_limit(3m)
  play(() => {
    yard = Yard.in_february()
    Yard { crew, norte, bravo } = yard
    crew.walk(2, ["AA"])
    crew.walk(3, ["AA, BB"])
    crew.walk(4, ["BB"])
    office = crew.manager.open_tab("/trailers?unassigned=true")
    office.click("Select AA")
    office.click("Select BB")
    match each("first night", "last night", "carrier") {
      "first night" => crew.walk(1, ["AA"])
      "last night" => crew.walk(5, ["BB"])
      else => crew.assign(["BB"], bravo.id)
    }

    scenarios.wait(5s)
    office.click("Assign 2 stays…")
    office.type("Belongs to", norte.id)
    office.click("Assign")
    expect office.has_text(css("body"), "Pick them again.") and crew.owed_by(norte.id) == 0

    office.click("Cancel")
    office.click("Select AA")
    office.click("Assign 1 stay…")
    office.type("Belongs to", norte.id)
    office.click("Assign")
    expect crew.stays_of(["AA"]).map(stay => stay.carrier_id) == [some(norte.id)]
  })
}
