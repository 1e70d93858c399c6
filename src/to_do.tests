import test_tabs { css }
import server/scenarios { wait }
import ./main { play }
import ./scene { Crew, rows }

test "the manager is reminded of what's waiting, as it changes" with scenarios, test_tabs {
  play(() => {
    crew = Crew()
    crew.walk(1, ["AA11, BB, CC", "AA17", "AA11"])
    crew.assign(["AA11"], crew.add_carrier("Norte").1)
    for day in 4..=6 { crew.hand_in(day, "AA11, ZZ") }
    tab = crew.manager.open_tab("/")
    crew.send_back(6)
    wait(5s)
    expect tab.texts(css("nav .count")) == ["2", "1"]
    expect tab.texts(css(".reminders a"))
      == ["Set the price of a night", "Review 2 lists", "Decide on 1 typo", "Assign 3 stays"]
    tab.click("Assign 3 stays")
    expect rows(tab).size == 3
  })
}
