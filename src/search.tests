// Searching the screens' tables for a trailer.
import test_tabs { BrowserTab, css }
import server/scenarios
import ./main { play }
import ./scene { Crew, Yard, rows }
import ./typos
import ./carriers

with scenarios

// The numbers of the rows that a search finds.
fn found(tab: BrowserTab, search: Str) -> List<Text> {
  tab.type("Search", search)
  tab.texts(css("tbody .plate")).sorted()
}

test "a search finds a number as the guard wrote it, and a carrier by its name" with test_tabs {
  play(() => {
    crew = Crew()
    norte = crew.add_carrier("Norte")
    crew.walk(28, ["tx-4821, 53012"])
    crew.assign(["TX4821"], norte.id)
    crew.assign(["53012"], crew.add_carrier("Trans-Mex").id)
    screen = each("/trailers", "/yard")
    (office, tab) = (crew.manager.open_tab(screen), norte.client.open_tab(screen))
    for search in ["tx-4821", "TX 4821", "t.x.4821", "tx-48"] {
      expect found(office, search) == ["TX4821"] and found(tab, search) == ["TX4821"]
    }

    expect found(office, "53-012") == ["53012"] and found(office, "Trans-Mex") == ["53012"]
    expect found(tab, "53-012").is_empty()
  })
}

test "a name or a date is still found just as it's written, with or without a number"
    with test_tabs {
  play(() => {
    crew = Crew()
    crew.walk(27, ["A1, TX4821, TX4899", "50227, 53012, A1, TX4821, TX4899"])
    for (name, owned) in [
      ("A-1 Freight", "53012"), ("Trans-Mex", "TX4821"), ("TransMex", "TX4899"),
    ] {
      crew.assign([owned], crew.manager.send(Server.carriers.add(name)))
    }

    tab = crew.manager.open_tab("/yard")
    expect found(tab, "trans-mex") == ["TX4821"] and found(tab, "transmex") == ["TX4899"]
    expect found(tab, "a-1") == ["53012", "A1"] and found(tab, "freight a-1") == ["53012"]
    expect found(tab, "trans-mex tx-48") == ["TX4821"] and found(tab, "48 transmex") == ["TX4899"]
    tab.visit("/trailers")
    for date in ["2027-02-27", "Feb 27,"] { expect found(tab, date) == ["A1", "TX4821", "TX4899"] }
    expect found(tab, "02-27") == ["50227", "A1", "TX4821", "TX4899"]
    tab.click("Reset")
    expect tab.value("Search") == "" and tab.count(css("tbody .plate")) == 5
  })
}

test "a search that's one row's number finds the others only by a name or a date in digits"
    with test_tabs {
  play(() => {
    crew = Crew()
    crew.walk(27, ["53012, FEB27, INTHE1"])
    crew.assign(["53012"], crew.add_carrier("Norte").id)
    tab = crew.manager.open_tab("/trailers")
    expect found(tab, "Feb 27") == ["FEB27"] and found(tab, "in the") == ["INTHE1"]
    expect found(tab, "Feb 27,") == ["53012", "FEB27", "INTHE1"]
    crew.walk(28, ["NORTE2027"])
    scenarios.wait(5s)
    expect found(tab, "norte 2027") == ["53012", "NORTE2027"]
  })
}

test "a decision is found by its manager or its night, though that's another's number"
    with test_tabs {
  play(() => {
    crew = Crew()
    crew.walk(25, ["YARD1, 502261", "YARD7, 502267", "YARD1, 502261"])
    for question in crew.manager.send(Server.typos.questions()) {
      crew.manager.send(Server.typos.decide(question.suspect, :kept_apart))
    }

    tab = crew.manager.open_tab("/typos")
    for (search, count) in [("02-26", 2), ("ya rd", 2), ("yard-7", 1), ("yard 1", 1)] {
      tab.type("Search", search)
      expect tab.count(css(".outcome")) == count
    }
  })
}

test "a number is found whatever its carrier's name has in it" with test_tabs {
  play(() => {
    crew = Crew()
    crew.walk(28, ["TX4821"])
    name = each(" Norte  Sur ", "Norte\tSur\r\n", "Norte\u{a0}", "Peñón", "2027", "true")
    crew.assign(["TX4821"], crew.manager.send(Server.carriers.add(name)))
    expect found(crew.manager.open_tab("/trailers"), "tx-48") == ["TX4821"]
  })
}

test "a stay that a search has found can be assigned" with test_tabs {
  play(() => {
    crew = Crew()
    norte = crew.add_carrier("Norte")
    crew.walk(28, ["53012, TX4821"])
    tab = crew.manager.open_tab("/trailers")
    tab.type("Search", "tx-4821")
    tab.click("Select TX4821")
    tab.click("Assign 1 stay…")
    tab.type("Belongs to", norte.id)
    tab.click("Assign")
    expect found(tab, "norte") == ["TX4821"]
  })
}

test "a search narrows the unassigned stays, and the suggestion that it finds can be confirmed"
    with test_tabs {
  play(() => {
    Yard { crew, norte, bravo } = Yard()
    crew.walk(27, ["TX4821, 53012", "", "TX4821"])
    crew.assign_stay("TX4821", 27, norte.id)
    crew.assign(["53012"], bravo.id)
    tab = crew.manager.open_tab("/trailers")
    expect found(tab, "tx-4821") == ["TX4821", "TX4821"]
    tab.click("Only unassigned")
    expect rows(tab)
      == ["TX4821 | No carrier yet | Norte | In the yard | Mar 1, 2027 | Mar 1, 2027"]
    tab.click("Select TX4821")
    tab.click("Confirm 1 suggestion")
    expect tab.count(css("tbody .plate")) == 0 and norte.statement(3).due == 350
  })
}

test "a number that was never seen finds nothing, even if another has its parts" with test_tabs {
  play(() => {
    crew = Crew()
    crew.walk(28, ["4821TX, TX14821"])
    tab = crew.manager.open_tab(each("/trailers", "/yard"))
    expect found(tab, "TX 4821").is_empty()
  })
}

table Gap  | text: Str {
  nothing  | ""
  hyphen   | "-"
  dot      | "."
  space    | " "
  dash     | " - "
  no_break | "\u{a0}"
}

// How one character of a number is typed, and what follows it.
data Stroke { is_capital: Bool, gap: Gap }

fn spelled(number: Str, strokes: [Stroke]) -> Text {
  var typed = ""
  for i in 0..number.size {
    stroke = strokes.get(i) else Stroke { is_capital: true, gap: :nothing }
    character = number[i..i + 1]
    typed.add(if stroke.is_capital { character.upper_ascii() } else { character.lower_ascii() })
    typed.add(stroke.gap.text)
  }

  typed
}

// Some of these have each other's characters, in another order or with more between them.
const numbers: List<Text> = ["4821TX", "53012", "5301X2", "TX14821", "TX4821", "TX4827"]

test "however a number or its start is spelled, each search finds just the numbers that have it" (
  strokes: List<Stroke>,
  pick: u8,
  cut: u8,
) with test_tabs {
  set_time_limit(5m)
  number = numbers[Int(pick) % numbers.size]
  part = number[..4 + Int(cut) % (number.size - 3)]
  (search, expected) = (spelled(part, strokes), numbers.filter(it => it.contains(part)))
  play(() => {
    crew = Crew()
    crew.walk(26, ["TX4821", "TX4827", numbers.filter(it => it != "TX4827").join(", ")])
    suspect = crew.manager.send(Server.typos.questions())[0].suspect
    crew.manager.send(Server.typos.decide(suspect, :kept_apart))
    tab = crew.manager.open_tab("/yard")
    expect found(tab, search) == expected
    tab.visit("/trailers")
    expect Set.of(found(tab, search)).keys() == expected
    tab.visit("/typos")
    tab.type("Search", search)

    // If no row has the number, its words may rightly find one, as "TX482 1" does TX4827 on Mar 1.
    is_decided = "TX4821 TX4827".contains(part)
    if is_decided or not (search.contains(" ") or search.contains("\u{a0}")) {
      expect tab.count(css(".outcome")) == if is_decided { 1 } else { 0 }
    }
  })
}
