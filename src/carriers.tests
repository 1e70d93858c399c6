import test_tabs { css }
import server/scenarios
import ./main { play }
import ./scene { Crew }

with scenarios

test "the manager adds and renames carriers, and no two share a name" with test_tabs {
  play(() => {
    tab = Crew().manager.open_tab("/settings")
    for name in ["Norte", "Bravo", " NORTE"] {
      tab.type("New carrier", name)
      tab.click("Add carrier")
    }

    expect tab.is_visible("There's already a carrier with that name.")
    tab.click("Rename Bravo")
    tab.type("Carrier's name", "Río Bravo")
    tab.click("Save")
    expect tab.texts(css(".carriers li p")) == ["Norte", "Río Bravo"]
  })
}

test "a guard can't see, add or rename a carrier" {
  play(() => {
    crew = Crew()
    id = crew.manager.send(Server.carriers.add("Norte"))
    expect crew.gus.send(Server.carriers.list()) fails e and e.kind is :forbidden
    expect crew.gus.send(Server.carriers.add("Bravo")) fails e and e.kind is :forbidden
    renaming = Server.carriers.rename(id, Edit.of("Norte", "Sur"))
    expect crew.gus.send(renaming) fails e and e.kind is :forbidden
  })
}
