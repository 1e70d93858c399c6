// Searching the screens' tables for a trailer.
import test_tabs { BrowserTab, css }
import server/scenarios
import ./main { play }
import ./scene { Crew }

with scenarios

// The numbers of the rows that a search finds.
fn found(tab: BrowserTab, search: Str) -> List<Text> {
  tab.type("Search", search)
  tab.texts(css("tbody .plate")).sorted()
}

test "a search finds a number as the guard wrote it, and a carrier by its name" with test_tabs {
  play(() => {
    crew = Crew()
    (norte, norte_id) = crew.add_carrier("Norte")
    crew.walk(28, ["tx-4821, 53012"])
    crew.assign(["TX4821"], norte_id)
    crew.assign(["53012"], crew.add_carrier("Trans-Mex").1)
    screen = each("/trailers", "/yard")
    (office, tab) = (crew.manager.open_tab(screen), norte.open_tab(screen))
    for search in ["tx-4821", "TX 4821", "t.x.4821", "tx-48"] {
      expect found(office, search) == ["TX4821"] and found(tab, search) == ["TX4821"]
    }

    expect found(office, "53-012") == ["53012"] and found(office, "Trans-Mex") == ["53012"]
    expect found(tab, "53-012").is_empty()
  })
}
