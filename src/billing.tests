import test_tabs { css }
import server/scenarios { TestClient }
import ./main { play }
import ./scene { Crew, Yard, february, month, rows }
import ./setup
import ./tariff { PriceChange }

with scenarios

// A night costs 100 until January 31, 150 on February 1 and 2, and 200.50 after that. Returns the
// crew, and someone who works for Norte.
fn turn_of_the_month() -> (Crew, TestClient) {
  crew = Crew()
  (norte, bravo) = (crew.add_carrier("Norte"), crew.add_carrier("Bravo"))
  crew.manager.send(Server.setup.set_opening_price(100))
  crew.manager.send(Server.setup.change_price(PriceChange { from: february(3), price: 200.50 }))
  crew.manager.send(Server.setup.change_price(PriceChange { from: february(1), price: 150 }))
  crew.walk(-1, ["N1, B1", "?", "?", "N1, N2, B1", "N2, X9", "N1, N2"])
  crew.assign(["N1", "N2"], norte.id)
  crew.assign(["B1"], bravo.id)
  (crew, norte.client)
}

test "a statement splits stays at the month's end, and prices each night" with test_tabs {
  play(() => {
    tab = turn_of_the_month().1.open_tab("/")
    tab.click("Statement")
    expect rows(tab) == [
      "N1 | Feb 1 – Feb 2 | 1 | 1 | MX$300.00",
      "N2 | Feb 2 – Feb 4 | 3 | 0 | MX$551.00",
      "N1 | Feb 4 | 1 | 0 | MX$200.50",
    ]
    expect tab.texts(css(".stats dd")) == [
      "MX$1,051.50", "MX$1,051.50", "6 nights", "MX$901.50", "5 nights", "MX$150.00", "1 night",
      "MX$0.00",
    ]
    expect tab.has_text(css("main"), "This month is still open.")

    tab.click("Previous month")
    expect rows(tab) == ["N1 | Jan 30 – Jan 31 | 1 | 1 | MX$200.00"]
    expect not tab.has_text(css("main"), "This month is still open.")
  })
}

test "a statement's spreadsheet has the same lines" with test_tabs {
  play(() => {
    tab = turn_of_the_month().1.open_tab("/")
    tab.click("Statement")
    tab.click("Download")
    expect tab.downloads()[0].text().lines()[1..] == [
      "N1,2027-02-01,2027-02-02,1,1,300.00",
      "N1,2027-02-04,2027-02-04,1,0,200.50",
      "N2,2027-02-02,2027-02-04,3,0,551.00",
    ]
  })
}

test "the manager sees each carrier's total, and what has no carrier" with test_tabs {
  play(() => {
    tab = turn_of_the_month().0.manager.open_tab("/billing")
    expect rows(tab) == [
      "Bravo | 1 | 1 | MX$300.00 | MX$0.00 | MX$300.00",
      "Norte | 5 | 1 | MX$1,051.50 | MX$0.00 | MX$1,051.50",
      "No carrier yet | 1 | 0 | MX$200.50",
    ]
    expect tab.texts(css(".stats dt + dd")) == ["MX$1,552.00", "MX$1,252.00", "MX$300.00"]
    tab.click("Bravo")
    expect rows(tab) == ["B1 | Feb 1 – Feb 2 | 1 | 1 | MX$300.00"]
  })
}

test "a carrier can't read another's statement or the yard's totals, and nor can a guard" {
  play(() => {
    (crew, norte) = turn_of_the_month()
    bravo_id = crew.manager.send(Server.carriers.list())[0].id
    expect norte.send(Server.billing.statement(bravo_id, none)) fails e and e.kind is :not_found
    expect norte.send(Server.billing.overview(none)) fails e and e.kind is :forbidden
    expect crew.gus.send(Server.billing.statement(bravo_id, none)) fails e and e.kind is :forbidden
  })
}

// ## A trailer that wasn't theirs

test "a closed line's number is shown while it's theirs on one of its nights, or just beside them" {
  play(() => {
    Yard { crew, norte, bravo } = Yard()
    crew.walk(25, ["53012", "53012"])
    crew.walk(29, [""])
    crew.assign(["53012"], norte.id)
    crew.close(2)
    for day in [25, 26] { crew.send_back(day) }

    (day, payer) = (each(23..=28), each(copy norte, copy bravo))
    if day is 25 | 26 { crew.walk_again(day, "53012") } else { crew.walk(day, ["53012"]) }
    crew.assign(["53012"], payer.id)
    is_shown = payer.id == norte.id and 24 <= day <= 27
    expect norte.statement(2).lines.map(row => row.number)
      == [if is_shown { some("53012") } else { none }]
    expect crew.manager.send(Server.billing.statement(norte.id, month(2))).lines[0].number
      == "53012"
  })
}

test "removed lines keep their dates and figures, on the screen and in the download"
    with test_tabs {
  play(() => {
    Yard { crew, norte, bravo } = Yard()
    crew.walk(26, ["AA, BB, CC, DD", "BB, CC, DD", "BB", ""])
    crew.assign(["AA", "BB", "CC", "DD"], norte.id)
    crew.close(2)
    crew.assign(["AA", "CC", "DD"], bravo.id)
    tab = norte.client.open_tab("/billing/{norte.id}?month=2027-02")
    expect rows(tab) == [
      "BB | Feb 26 – Feb 28 | 3 | 0 | MX$1,050.00",
      "Removed | Feb 26 | 1 | 0 | MX$350.00",
      "Removed | Feb 26 – Feb 27 | 2 | 0 | MX$700.00",
      "Removed | Feb 26 – Feb 27 | 2 | 0 | MX$700.00",
    ]
    expect tab.count(css("tbody a")) == 1
    tab.click("Download")
    expect tab.downloads()[0].text().lines()[1..] == [
      "BB,2027-02-26,2027-02-28,3,0,1050.00",
      "Removed,2027-02-26,2027-02-26,1,0,350.00",
      "Removed,2027-02-26,2027-02-27,2,0,700.00",
      "Removed,2027-02-26,2027-02-27,2,0,700.00",
    ]
  })
}
