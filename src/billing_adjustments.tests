// What happens to a closed month's nights is carried by the first month that isn't closed.
import calls { Seen }
import csv
import test_tabs { css }
import server/scenarios
import ./billing { Statement }
import ./main { play }
import ./scene { Crew, Payer, Yard, february, month, rows, told, usual_yard }
import ./setup
import ./tariff { PriceChange }
import ./timeline
import ./trailers
import ./typos
import ./yard
import ./closing

with scenarios

fn totals(statement: Statement) -> Text {
  "{statement.total.amount} + {statement.adjusted} = {statement.due}"
}

fn for_the_manager(crew: Crew, payer: Payer, number: Int) -> Statement {
  crew.manager.send(Server.billing.statement(payer.id, month(number)))
}

fn is_sent(payer: Payer, trailer: Str) -> Bool {
  var replies =
    [1, 2, 3, 4].map(it => payer.client.post_call(Server.billing.statement(payer.id, month(it))))
  replies.push(payer.client.post_call(Server.trailers.list()))
  replies.push(payer.client.post_call(Server.yard.chart(none)))
  replies.push(payer.client.post_call(Server.timeline.of_trailer(trailer)))
  replies.any(reply => reply.contains(trailer))
}

test "a late list's lost nights are credited, and a change that's undone in time leaves nothing" {
  play(() => {
    Yard { crew, norte, .. } = usual_yard()
    crew.close(2)
    closed = norte.statement(2)
    expect told(closed.lines) == ["53012 2/25-2/28 2+2 1400.00"]
    crew.walk(26, [""])
    expect norte.statement(2) == closed
    expect told(norte.statement(3).adjustments) == ["53012 2/26-2/27 0+2 -700.00"]
    expect totals(norte.statement(3)) == "350.00 + -700.00 = -350.00"
    expect norte.statement(4).adjustments.is_empty()

    crew.send_back(26)
    expect norte.statement(3).adjustments.is_empty()
    crew.walk_again(26, "53012")
    expect norte.statement(3).adjustments.is_empty() and norte.statement(2) == closed
    stretch = norte.client.send(Server.timeline.of_trailer("53012")).stays[0].stretches[0]
    expect (stretch.last, stretch.basis) == (february(26), :witnessed)

    // February 26 is credited as it was charged, though it has been witnessed since.
    crew.send_back(25)
    crew.send_back(26)
    expect told(norte.statement(3).adjustments) == ["53012 2/25-2/27 1+2 -1050.00"]
  })
}

test "a reassigned stay is credited to one carrier and charged to the other, and back again" {
  play(() => {
    yard = usual_yard()
    yard.crew.close(2)
    yard.crew.assign(["53012"], yard.bravo.id)
    expect told(yard.norte.statement(2).lines) == ["Removed 2/25-2/28 2+2 1400.00"]
    expect told(yard.norte.statement(3).adjustments) == ["Removed 2/25-2/28 2+2 -1400.00"]
    expect totals(yard.norte.statement(3)) == "0.00 + -1400.00 = -1400.00"
    expect not is_sent(yard.norte, "53012") and is_sent(yard.bravo, "53012")
    expect for_the_manager(yard.crew, yard.norte, 2).lines[0].number == "53012"
    expect for_the_manager(yard.crew, yard.norte, 3).adjustments[0].number == "53012"
    expect totals(yard.bravo.statement(2)) == "0.00 + 0.00 = 0.00"
    expect totals(yard.bravo.statement(3)) == "350.00 + 1400.00 = 1750.00"

    Yard { crew, norte, bravo } = yard.days_later(31)
    crew.walk(60, [""])
    crew.close(3)
    march = (crew.overview(3), for_the_manager(crew, norte, 3), for_the_manager(crew, bravo, 3))
    expect march.0.balances.map(it => it.due) == [1750, -1400] and march.0.figures.owed == 350
    expect norte.statement(4).adjustments.is_empty() and bravo.statement(4).adjustments.is_empty()
    crew.assign(["53012"], norte.id)
    expect (crew.overview(3), norte.statement(3), for_the_manager(crew, bravo, 3)) == march
    expect told(norte.statement(4).adjustments)
      == ["53012 2/25-2/28 2+2 1400.00", "53012 3/1-3/1 1+0 350.00"]
    expect told(bravo.statement(4).adjustments)
      == ["Removed 2/25-2/28 2+2 -1400.00", "Removed 3/1-3/1 1+0 -350.00"]
    expect bravo.statement(4).due == -1750 and not is_sent(bravo, "53012")
    expect norte.statement(2).lines[0].number == "53012"
  })
}

test "a stay that's assigned after its month closed is charged at its own nights' price" {
  play(() => {
    Yard { crew, norte, bravo } = Yard()
    crew.walk(25, ["53012", "?", "?", "53012, B22", "53012"])
    crew.assign(["53012"], norte.id)
    figures = crew.overview(2).figures
    expect (figures.owed, figures.unassigned) == (1400, 350)
    crew.assign(["B22"], norte.id)
    expect crew.manager.send(Server.closing.close(Seen.of(figures))) fails e
      and e.code == "changed_elsewhere"
    crew.assign_stay("B22", 28, none)
    crew.close(2)

    crew.manager.send(Server.setup.change_price(PriceChange { from: february(30), price: 500 }))
    crew.walk(0, ["C333"])
    expect crew.overview(3).balances.all(it => it.adjusted == 0)
    crew.assign(["B22", "C333"], bravo.id)
    expect bravo.statement(1).lines.is_empty() and bravo.statement(2).lines.is_empty()
    expect told(bravo.statement(3).adjustments)
      == ["B22 2/28-2/28 1+0 350.00", "C333 1/31-1/31 1+0 350.00"]
    expect crew.overview(2).figures == figures and crew.owed_by(none) == 350
  })
}

test "an undone merge is credited, without the number that the guard wrote" {
  play(() => {
    Yard { crew, norte, .. } = Yard()
    crew.walk(27, ["TX4821", "TX4827", "TX4821"])
    expect crew.close(2) fails e and e.kind is :invalid
    suspect = crew.manager.send(Server.typos.questions())[0].suspect
    crew.manager.send(Server.typos.decide(suspect, :merged))
    crew.assign(["TX4821"], norte.id)
    crew.close(2)
    expect norte.statement(2).due == 700

    crew.manager.send(Server.typos.undo(crew.manager.send(Server.typos.decisions())[0]))
    expect told(norte.statement(3).adjustments) == ["TX4821 2/28-2/28 1+0 -350.00"]
    expect totals(norte.statement(3)) == "350.00 + -350.00 = 0.00"
    expect not is_sent(norte, "TX4827")
    crew.manager.send(Server.typos.decide(suspect, :merged))
    expect norte.statement(3).adjustments.is_empty()
  })
}

test "a typo on the next month's first walk doesn't stop closing, and its merge is charged later" {
  play(() => {
    Yard { crew, norte, .. } = Yard().days_later(1)
    crew.walk(20, ["53012"])
    crew.walk(29, ["53O12", "53012"])
    crew.assign(["53012"], norte.id)
    crew.close(2)
    suspect = crew.manager.send(Server.typos.questions())[0].suspect
    crew.manager.send(Server.typos.decide(suspect, :merged))
    expect norte.statement(2).due == 350
    expect told(norte.statement(3).adjustments) == ["53012 2/21-2/28 0+8 2800.00"]
    expect totals(norte.statement(3)) == "700.00 + 2800.00 = 3500.00"
  })
}

test "if every list is returned, the whole month is credited at its old price" {
  play(() => {
    Yard { crew, norte, .. } = usual_yard()
    crew.close(2)
    for day in [25, 28, 29] { crew.send_back(day) }
    expect crew.manager.send(Server.setup.set_opening_price(500)) fails e and e.kind is :invalid
    change = PriceChange { from: february(28), price: 500 }
    expect crew.manager.send(Server.setup.change_price(change)) fails e and e.kind is :invalid
    crew.manager.send(Server.setup.change_price(PriceChange { ..change, from: february(29) }))
    expect (norte.statement(2).due, norte.statement(3).due) == (1400, -1400)
  })
}

test "a credit is one run across charges from different statements, and spans a change of price" {
  play(() => {
    yard = Yard()
    yard.crew.manager.send(Server.setup.change_price(PriceChange {
      from: february(27),
      price: 400,
    }))

    yard.crew.walk(28, ["53012", ""])
    yard.crew.assign(["53012"], yard.norte.id)
    yard.crew.close(2)
    yard.crew.walk(26, ["53012"])
    Yard { crew, norte, .. } = yard.days_later(31)
    crew.walk(60, [""])
    crew.close(3)
    expect told(norte.statement(3).adjustments) == ["53012 2/26-2/27 1+1 750.00"]
    crew.assign_stay("53012", 28, none)
    expect told(norte.statement(4).adjustments) == ["Removed 2/26-2/28 2+1 -1150.00"]
  })
}

test "a press is refused if only an adjustment has changed" {
  play(() => {
    yard = usual_yard()
    yard.crew.close(2)
    crew = yard.days_later(31).crew
    crew.walk(60, [""])
    stale = crew.closing(3)
    crew.send_back(25)
    expect crew.manager.send(stale) fails e and e.code == "changed_elsewhere"
  })
}

test "a month of 3,000 trailers is closed, and they're all moved to another carrier" {
  set_time_limit(3m)
  play(() => {
    Yard { crew, norte, bravo } = Yard()
    numbers = List.filled_by(3000, i => "{50_000 + i}").join("\n")
    crew.walk(1, [numbers])
    crew.walk(28, [numbers, ""])
    crew.give_every_stay(norte)
    crew.close(2)
    total = norte.statement(2).total
    expect (total.amount, total.tally.witnessed, total.tally.inferred) == (29_400_000, 6000, 78_000)

    crew.give_every_stay(bravo)
    (credits, charges) = (norte.statement(3).adjustments, bravo.statement(3).adjustments)
    expect credits.size == 3000 and credits.all(row => row.charges.amount == -9800)
    expect charges.size == 3000 and charges.all(row => row.charges.amount == 9800)
  })
}

// ## Through the page

test "a statement, its download and Billing give the adjustments apart, and what's due"
    with test_tabs {
  play(() => {
    Yard { crew, norte, bravo } = Yard()
    crew.walk(25, ["53012, AA", "?", "?", "53012, B22", "53012, X9"])
    crew.assign(["53012", "AA"], norte.id)
    crew.close(2)
    crew.walk(26, [""])
    crew.assign(["B22"], norte.id)
    crew.assign(["AA"], bravo.id)

    tab = norte.client.open_tab("/billing/{norte.id}")
    expect tab.texts(css(".stats dt"))
      == ["Amount due", "This month's total", "Witnessed", "Inferred", "Adjustments"]
    expect tab.texts(css(".stats dt + dd"))
      == ["-MX$350.00", "MX$350.00", "MX$350.00", "MX$0.00", "-MX$700.00"]
    expect tab.texts(css(".adjustments td")).chunks(5).map(cells => cells.join(" | ")) == [
      "Removed | Feb 25, 2027 | 1 | 0 | -MX$350.00",
      "53012 | Feb 26 – Feb 27, 2027 | 0 | 2 | -MX$700.00",
      "B22 | Feb 28, 2027 | 1 | 0 | MX$350.00",
    ]
    tab.click("Download")
    expect csv.rows(tab.downloads()[0].text(), ',').map(cells => cells.join(",")) == [
      "Trailer,First night,Last night,Witnessed,Inferred,Amount (MXN),Adjustment",
      "53012,2027-03-01,2027-03-01,1,0,350.00,",
      "53012,2027-02-26,2027-02-27,0,2,-700.00,Credit",
      "B22,2027-02-28,2027-02-28,1,0,350.00,Charge",
      "Removed,2027-02-25,2027-02-25,1,0,-350.00,Credit",
    ]
    tab.click("Previous month")
    expect tab.count(css(".adjustments")) == 0

    expect rows(crew.manager.open_tab("/billing")) == [
      "Bravo | 0 | 0 | MX$0.00 | MX$350.00 | MX$350.00",
      "Norte | 1 | 0 | MX$350.00 | -MX$700.00 | -MX$350.00",
      "No carrier yet | 1 | 0 | MX$350.00",
    ]
  })
}

// On the screen, only the rows that are in view are drawn.
test "a long statement is printed with all of its lines and adjustments" with test_tabs {
  play(() => {
    Yard { crew, norte, .. } = Yard()
    numbers = List.filled_by(80, i => "{50_000 + i}").join("\n")
    crew.walk(28, [numbers, numbers])
    crew.close(2)
    crew.give_every_stay(norte)
    tab = norte.client.open_tab("/billing/{norte.id}")
    tab.set_printing(true)
    expect tab.count(css("tbody a")) == 160 and tab.count(css(".adjustments tbody a")) == 80
  })
}
