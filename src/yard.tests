import test_tabs { BrowserTab, css }
import server/scenarios
import ./main { play }
import ./scene { Crew, rows }

with scenarios

// A row's last seven marks as they're drawn, by their initials.
fn drawn(tab: BrowserTab, row: Int) -> Text {
  var initials = ""
  for column in 22..=28 {
    for mark in Mark.all {
      selector = css("tbody tr:nth-child({row}) .mark.{mark.name}:nth-child({column})")
      if tab.count(selector) == 1 { initials.add(mark.name[..1]) }
    }
  }

  initials
}

// Returns Norte's tab, and the manager's.
fn busy_week() -> (BrowserTab, BrowserTab) {
  crew = Crew()
  norte = crew.add_carrier("Norte")
  crew.walk(22, ["AA11, BB22", "?", "AA11, CC33", "AA17, CC33", "AA11"])
  crew.hand_in(28, "AA11")
  crew.assign(["AA11"], norte.id)
  (norte.client.open_tab("/"), crew.manager.open_tab("/"))
}

test "the chart draws each night as it's billed" with test_tabs {
  play(() => {
    (_, tab) = busy_week()
    expect rows(tab) == [
      "AA11 | Norte | 3 | 1",
      "CC33 | No carrier yet | 2 | 0",
      "AA17 | No carrier yet | 1 | 0",
      "BB22 | No carrier yet | 1 | 0",
    ]
    expect [1, 2, 3, 4].map(row => drawn(tab, row)) == ["wiwuwpp", "uuwwuuu", "uuuwuuu", "wuuuuuu"]
    expect tab.count(css("tbody .questioned")) == 2
    expect tab.count(css("tbody .questioned:nth-child(25)")) == 2
    expect tab.texts(css(".stats dt + dd")) == ["1", "7", "1", "4 of 28"]
    expect tab.texts(css("th .unwalked b"))[21..] == ["23", "27", "28"]
  })
}

test "a carrier's chart has only their trailers, and no hint of a typo" with test_tabs {
  play(() => {
    (tab, _) = busy_week()
    expect rows(tab) == ["AA11 | 3 | 1"] and drawn(tab, 1) == "wiwuwpp"
    expect tab.count(css(".questioned")) == 0
    expect tab.texts(css(".stats dt + dd")) == ["1", "3", "1", "4 of 28"]
  })
}

test "the chart pages back to the first walk, and no night is on two pages" with test_tabs {
  play(() => {
    crew = Crew()
    tab = crew.manager.open_tab("/")
    expect tab.is_visible("No nights are billed in these four weeks.")
    crew.walk(-2, ["AA", "?", "?", "?", "AA"])
    tab.reload()
    expect rows(tab) == ["AA | No carrier yet | 1 | 1"] and tab.is_disabled("Next four weeks")
    tab.click("Previous four weeks")
    expect tab.is_visible("Nights of Jan 4 – Jan 31, 2027")
    expect rows(tab) == ["AA | No carrier yet | 1 | 2"] and tab.is_disabled("Previous four weeks")
  })
}
