import calls { Edit }
import tasks
import test_tabs { css }
import server/scenarios { kill, start, wait }
import ./carriers
import ./main { play }
import ./rounds { Sheet }
import ./scene { Crew, Yard, february, month, usual_yard }
import ./scene_people { invited }
import ./setup
import ./stays { Tally }
import ./trailers

with scenarios

fn in_the_way(crew: Crew, number: Int) -> List<Obstacle> {
  crew.manager.send(Server.closing.obstacles(month(number)))
}

fn expect_refusal(crew: Crew, number: Int, obstacles: [Obstacle]) {
  expect in_the_way(crew, number) == obstacles
  expect crew.close(number) fails e and e.kind is :invalid
}

test "the manager closes each month in its turn, once nothing is in the way" {
  play(() => {
    yard = Yard()
    Yard { crew, norte, .. } = yard
    crew.walk(25, ["53012", "?", "?", "53012"])
    crew.hand_in(29, "53012")
    expect_refusal(crew, 2, [:no_later_walk])
    crew.accept(29)
    crew.assign(["53012"], norte.id)
    crew.hand_in(26, "53012")
    expect_refusal(crew, 2, [:waiting_lists(1)])
    crew.gus.send(Server.rounds.withdraw(february(26), Seen.of(Sheet { numbers: "53012" })))
    for client in [copy crew.gus, copy norte.client] {
      expect client.send(crew.closing(2)) fails e and e.kind is :forbidden
    }

    expect norte.statement(2).period.closed_on is none
    crew.close(2)
    kill()
    start([])
    closed = norte.statement(2)
    expect closed.lines.map(line => (line.charges.tally, line.charges.amount))
      == [(Tally { witnessed: 2, inferred: 2 }, 1400)]
    expect closed.period.closed_on == february(29)  // It's already March 2 in Greenwich.

    in_may = yard.days_later(61).crew
    in_may.walk(90, [""])
    expect_refusal(in_may, 4, [:out_of_turn(month(3))])
    expect_refusal(in_may, 2, [:already_closed])
    in_may.close(3)
    in_may.close(4)
    expect [1, 2, 3, 4, 5].map(number => in_may.overview(number).period.closed_on)
      == [some(february(29)), some(february(29)), some(february(90)), some(february(90)), none]
  })
}

test "closing needs a price, and begins with the month of the earliest accepted list" {
  play(() => {
    crew = Crew()
    expect_refusal(crew, 1, [:no_price, :no_later_walk])
    crew.walk(1, ["AA"])
    expect_refusal(crew, 1, [:out_of_turn(month(2)), :no_price])
    crew.walk(0, ["AA"])
    expect_refusal(crew, 1, [:no_price])
    crew.manager.send(Server.setup.set_opening_price(350))
    crew.close(1)
    expect crew.overview(1).total.amount == 350
  })
}

test "a waiting list or a typo is in the way up to the month's end, even in a closed month" {
  play(() => {
    yard = Yard()
    yard.crew.walk(27, ["TX4821", "TX4821", "TX4827"])
    yard.crew.hand_in(0, "AA")
    crew = yard.days_later(2).crew
    crew.walk(30, ["TX4821"])
    crew.hand_in(31, "TX4821")
    expect_refusal(crew, 2, [:waiting_lists(1)])
    crew.send_back(0)
    crew.close(2)
    _ = crew.gus.send(
      Server.rounds.hand_in(february(0), Edit.of(Sheet { numbers: "AA" }, Sheet { numbers: "BB" }))
    )
    expect_refusal(crew, 3, [:no_later_walk, :waiting_lists(2), :open_typos(1)])
  })
}

test "a closed month stays as it was, and so do the empty ones before it" {
  play(() => {
    Yard { crew, norte, .. } = usual_yard()
    crew.close(2)
    was = [1, 2].map(number => (crew.overview(number), norte.statement(number)))
    crew.walk(0, ["53012, B22"])
    crew.walk(26, ["53012, B22"])
    crew.assign(["B22"], norte.id)
    crew.send_back(29)
    expect [1, 2].map(number => (crew.overview(number), norte.statement(number))) == was
  })
}

test "a press is refused if a figure has changed, but not for a new carrier or a new name" {
  play(() => {
    Yard { crew, norte, bravo } = usual_yard()
    crew.walk(27, ["53012, B22"])
    crew.assign(["B22"], bravo.id)
    stale = crew.closing(2)

    // What the carriers owe in all is the same.
    crew.assign(["B22"], norte.id)
    expect crew.manager.send(stale) fails e and e.code == "changed_elsewhere"
    crew.assign(["B22"], bravo.id)
    pressed = crew.closing(2)
    _ = crew.add_carrier("Sur")
    _ = crew.manager.send(Server.carriers.rename(bravo.id, Edit.of("Bravo", "Zeta")))
    crew.manager.send(pressed)
  })
}

test "if two managers close a month as a third reassigns a stay, it closes at most once, as shown" {
  play(() => {
    Yard { crew, norte, bravo } = usual_yard()
    ((mia, _), (max, _)) = (invited("mia", :manager), invited("max", :manager))
    closing = crew.closing(2)
    moving = Server.trailers.assign(Seen.of(crew.stays_of(["53012"])), bravo.id)
    simulate(only: [], () => {
      replies = tasks.map_index(3, i => match i {
        0 => mia.post_call(closing)
        1 => max.post_call(closing)
        else => crew.manager.post_call(moving)
      })

      closed = norte.statement(2)
      is_closed = closed.period.closed_on is not none
      expect replies[2].status() == 200
      expect replies[..2].count(reply => reply.status() == 200) == if is_closed { 1 } else { 0 }
      expect closed.total.amount == if is_closed { 1400 } else { 0 }
    })
  })
}

// ## Through the page

test "Billing says what's in the way of a month" with test_tabs {
  play(() => {
    crew = Crew()
    crew.walk(1, ["TX4821", "TX4827", "TX4821"])
    for day in [4, 5] { crew.hand_in(day, "TX4821") }
    tab = crew.manager.open_tab("/billing")
    expect tab.texts(css(".obstacles li")) == [
      "Set the first price.",
      "A list has to be accepted for a night in a later month.",
      "Review 2 waiting lists from this month or before.",
      "Decide on 1 typo from this month or before.",
    ]
    expect not tab.is_visible("Close February 2027…")
    tab.click("Previous month")
    expect tab.texts(css(".obstacles li"))[0]
      == "Close February 2027, which has the earliest accepted list. The months before it then count as closed."
  })
}

test "the manager closes a month from Billing, unless it has changed since they were asked"
    with test_tabs {
  play(() => {
    Yard { crew, norte, .. } = Yard()
    crew.walk(25, ["53012", "?", "?", "53012, B22", "53012"])
    crew.assign(["53012"], norte.id)
    statement = norte.client.open_tab("/billing/{norte.id}?month=2027-02")
    expect statement.is_visible("Not closed yet")
    tab = crew.manager.open_tab("/billing")
    expect tab.texts(css(".obstacles li"))[0] == "Close February 2027 first. Months close in order."
    tab.click("Close February 2027")
    tab.click("Close February 2027…")
    expect tab.has_text(css("dialog"), "The carriers owe MX$1,400.00, and MX$350.00 is unassigned.")

    crew.assign(["B22"], norte.id)
    wait(5s)
    tab.click("Close the month")
    expect tab.screen().contains(look_again) and tab.is_visible("Not closed yet")
    crew.assign_stay("B22", 28, none)
    wait(5s)
    tab.click("Close February 2027…")
    tab.click("Close the month")
    wait(5s)
    expect tab.is_visible("Closed on Mar 1, 2027") and statement.is_visible("Closed on Mar 1, 2027")
    expect not tab.is_visible("Close February 2027…") and tab.count(css(".obstacles")) == 0
    tab.click("Next month")
    expect tab.is_visible("Not closed yet")
  })
}

test "the confirmation goes away if a list gets in the way, or another manager closes the month"
    with test_tabs {
  play(() => {
    crew = usual_yard().crew
    tab = invited("mia", :manager).0.open_tab("/billing?month=2027-02")
    tab.click("Close February 2027…")
    is_closed = each(true, false)
    if is_closed { crew.close(2) } else { crew.hand_in(26, "53012") }
    wait(5s)
    expect not tab.is_visible("Close the month")
    expect tab.is_visible(if is_closed { "Closed on Mar 1, 2027" } else { "Review 1 waiting list" })
  })
}

test "a list's review says when its night is in a closed month" with test_tabs {
  play(() => {
    crew = usual_yard().crew
    crew.close(2)
    crew.hand_in(0, "AA")
    day = each(0, 28, 29)
    tab = crew.manager.open_tab("/lists/{february(day)}/{crew.gus_id}")
    expect tab.screen().contains("This night is in a closed month") == (day != 29)
  })
}
