import test_tabs { BrowserTab, css }
import server/scenarios { wait }
import ./main { play }
import ./scene { Crew, Yard, february }

with scenarios

test "the manager sets a price, and can only change it for nights that aren't billed"
    with test_tabs {
  play(() => {
    crew = Crew()
    crew.walk(10, ["AA"])
    tab = crew.manager.open_tab("/settings")
    tab.type("Pesos for each trailer", "350")
    tab.click("Set the price")
    tab.click("Charge that")
    tab.type("New price in pesos", "400.50")
    tab.type("From the night of", "2027-02-10")
    tab.click("Change the price")
    tab.click("Charge that")
    expect tab.has_text(css(".prices"), "That would reprice nights that are already billed.")
    tab.type("From the night of", "2027-02-11")
    tab.click("Change the price")
    tab.click("Charge that")
    expect tab.texts(css(".prices li p"))
      == ["MX$350.00 from the start", "MX$400.50 from Feb 11, 2027"]
    tab.click("Cancel the price from Feb 11, 2027")
    expect tab.count(css(".prices li")) == 1
  })
}

// Fills in a change of price from a night in March, and returns the question that it brings.
fn propose(tab: BrowserTab, pesos: Int, day: Int) -> List<Text> {
  tab.type("New price in pesos", "{pesos}")
  tab.type("From the night of", "{february(28 + day)}")
  tab.click("Change the price")
  tab.texts(css("dialog h2, dialog p"))
}

test "a change of price is confirmed, and declining keeps what was typed" with test_tabs {
  play(() => {
    tab = scene.usual_yard().crew.manager.open_tab("/settings")
    expect propose(tab, 35000, 2) == [
      "Charge MX$35,000.00 a night from Mar 2, 2027?",
      "That night would otherwise cost MX$350.00.",
    ]
    tab.click("Cancel")
    expect tab.texts(css(".prices li p")) == ["MX$350.00 from the start"]
    expect tab.value("New price in pesos") == "35000"
      and tab.value("From the night of") == "2027-03-02"

    tab.type("New price in pesos", "400")
    tab.click("Change the price")
    tab.click("Charge that")
    expect tab.texts(css(".prices li p"))
      == ["MX$350.00 from the start", "MX$400.00 from Mar 2, 2027"]
    expect tab.value("New price in pesos") == ""
    expect propose(tab, 450, 10) == [
      "Charge MX$450.00 a night from Mar 10, 2027?",
      "That night would otherwise cost MX$400.00.",
    ]
  })
}

type WholePesos = Int where 1 <= it <= 999
type MarchDay = Int where 2 <= it <= 6
data Proposal { pesos: WholePesos, day: MarchDay, is_agreed: Bool }
type Proposals = List<Proposal> where it.size <= 6

test "no price is saved until it's agreed to, beside what its first night costs so far" (
  proposals: Proposals,
) with test_tabs {
  set_time_limit(5m)
  play(() => {
    manager = scene.usual_yard().crew.manager
    tab = manager.open_tab("/settings")
    var agreed = Map<Int, Int>()
    for proposal in proposals {
      Proposal { pesos, day, is_agreed } = proposal
      latest = agreed.keys().filter(from => from <= day).max()
      expect propose(tab, pesos, day) == [
        "Charge MX${pesos}.00 a night from Mar {day}, 2027?",
        "That night would otherwise cost MX${if latest is some(from) { agreed[from] } else { 350 }}.00.",
      ]
      expect manager.send(Server.setup.current()).changes.size == agreed.size
      tab.click(if is_agreed { "Charge that" } else { "Cancel" })
      if is_agreed and not agreed.has(day) { agreed[day] = pesos }
      saved = manager.send(Server.setup.current()).changes
      expect saved.map(it => (Int(it.change.from.day), it.change.price.units))
        == agreed.keys().sorted().map(from => (from, 100 * agreed[from]))
    }
  })
}

test "a price that has been billed can't be replaced or canceled" {
  play(() => {
    (crew, change) = (Crew(), PriceChange { from: february(5), price: 400 })
    crew.manager.send(Server.setup.set_opening_price(350))
    expect crew.gus.send(Server.setup.change_price(change)) fails e and e.kind is :forbidden
    crew.manager.send(Server.setup.change_price(change))
    crew.walk(6, ["AA"])
    expect crew.manager.send(Server.setup.set_opening_price(1)) fails e and e.kind is :invalid
    expect crew.manager.send(Server.setup.cancel_price(change)) fails e and e.kind is :invalid
    expect not crew.manager.send(Server.setup.current()).changes[0].may_cancel
  })
}

test "a night in a month that isn't closed can be repriced while its list is returned" {
  play(() => {
    Yard { crew, norte, .. } = Yard()
    for day in [20, 25] { crew.walk(day, ["53012"]) }
    crew.assign(["53012"], norte.id)
    expect norte.statement(2).due == 2100
    crew.send_back(25)
    crew.manager.send(Server.setup.change_price(PriceChange { from: february(21), price: 900 }))
    crew.walk_again(25, "53012")
    statement = norte.statement(2)
    expect (statement.due, statement.total.witnessed_amount, statement.total.inferred_amount)
      == (4850, 1250, 3600)
  })
}

test "no price reaches a closed month, even once every list is returned" {
  play(() => {
    (crew, from) = (Yard().crew, february(27))
    crew.manager.send(Server.setup.change_price(PriceChange { from, price: 400 }))
    crew.walk(28, ["53012", "53012"])
    crew.close(2)
    for day in [28, 29] { crew.send_back(day) }
    for call in [
      Server.setup.set_opening_price(500),
      Server.setup.change_price(PriceChange { from: february(28), price: 500 }),
      Server.setup.change_price(PriceChange { from: february(0), price: 500 }),
      Server.setup.cancel_price(PriceChange { from, price: 400 }),
    ] {
      expect crew.manager.send(call) fails e and e.message == reaches_closed_month
    }

    crew.manager.send(Server.setup.change_price(PriceChange { from: february(29), price: 500 }))
    current = crew.manager.send(Server.setup.current())
    expect not current.may_set_opening and current.changes.map(it => it.may_cancel) == [false, true]
  })
}

test "the yard's clock says when a night begins" with test_tabs {
  play(() => {
    crew = Crew()
    wait(16h)  // It's now 7 pm in Nuevo Laredo, and 5 pm in Tijuana.
    tab = crew.manager.open_tab("/settings")
    tab.type("The yard is in", "tijuana")
    tab.click("Set the clock")
    expect crew.hand_in(29, "AA") fails e and e.message.contains("hasn't begun")
  })
}
