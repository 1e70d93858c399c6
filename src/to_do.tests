import test_tabs { css }
import server/scenarios { wait }
import ./main { play }
import ./scene { Crew, rows, usual_yard }

test "the manager is reminded of what's waiting, as it changes" with scenarios, test_tabs {
  play(() => {
    crew = Crew()
    crew.walk(1, ["AA11, BB, CC", "AA17", "AA11"])
    crew.assign(["AA11"], crew.add_carrier("Norte").id)
    for day in 4..=6 { crew.hand_in(day, "AA11, ZZ") }
    tab = crew.manager.open_tab("/")
    crew.send_back(6)
    wait(5s)
    expect tab.texts(css("nav .count")) == ["2", "1"]
    expect tab.texts(css(".reminders a"))
      == ["Set the price of a night", "Review 2 lists", "Decide on 1 typo", "Assign 3 stays"]
    tab.click("Assign 3 stays")
    expect rows(tab).size == 3
  })
}

test "the manager is reminded of a month just while it's ready to close" with scenarios, test_tabs {
  play(() => {
    crew = usual_yard().crew
    crew.hand_in(26, "53012")
    tab = crew.manager.open_tab("/")
    expect tab.texts(css(".reminders a")) == ["Review 1 list"]
    crew.accept(26)
    wait(5s)
    tab.click("February 2027 is ready to close")
    tab.click("Close February 2027…")
    tab.click("Close the month")
    expect tab.is_visible("February 2027 has been closed.") and tab.count(css(".reminders a")) == 0
  })
}
