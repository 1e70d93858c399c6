// What the manager is shown of whose nights a Return would change.
import test_tabs { BrowserTab }
import server/scenarios
import ./main { play }
import ./scene { Crew, Yard, february, rows }

with scenarios

// 53012 is on February 10, when it's Norte's, and again on the 20th, when it's unassigned.
fn yard_with_two_stays() -> Yard {
  yard = Yard()
  yard.crew.walk(10, ["53012", ""])
  yard.crew.walk(20, ["53012"])
  yard.crew.walk(29, [""])
  yard.crew.assign_stay("53012", 10, yard.norte.id)
  yard
}

// Opens a list's Return, and gives the reason.
fn returning(crew: Crew, day: Int) -> BrowserTab {
  tab = crew.manager.open_tab("/lists/{february(day)}/{crew.gus_id}")
  tab.click("Return…")
  tab.type("What needs correcting?", "Row C is missing.")
  tab
}

test "a Return that would give Norte another's stay says so, and can be canceled" with test_tabs {
  play(() => {
    Yard { crew, norte, .. } = yard_with_two_stays()
    tab = returning(crew, 11)
    expect rows(tab) == ["53012 | Feb 20, 2027 | 1 | No carrier | Norte"]
    goes_ahead = each(false, true)
    tab.click(if goes_ahead { "Return the list" } else { "Cancel" })
    expect norte.statement(2).due == if goes_ahead { 3850 } else { 350 }
  })
}

test "a Return that would take a stay from Norte says so" with test_tabs {
  play(() => {
    Yard { crew, norte, .. } = Yard()
    crew.walk(10, ["53012"])
    crew.assign(["53012"], norte.id)
    for day in 11..=29 { crew.walk(day, ["53012"]) }
    expect rows(returning(crew, 15)).is_empty()
    tab = returning(crew, 10)
    expect rows(tab) == ["53012 | Feb 11 – Mar 1, 2027 | 19 | Norte | No carrier"]
    tab.click("Return the list")
    expect norte.statement(2).due == 0 and crew.owed_by(none) == 6300
  })
}
