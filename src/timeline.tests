import test_tabs { css }
import server/scenarios
import ./main { play }
import ./scene { Crew, february }
import ./scene_people { signed_in }
import ./suspects { Suspect }
import ./typos

with scenarios

test "a carrier reads why each night is billed, but not the number that was merged" with test_tabs {
  play(() => {
    crew = Crew()
    norte = crew.add_carrier("Norte")
    crew.walk(1, ["TX4821", "TX4821", "?", "?", "TX4827", "TX4821", "?", "", "TX4821"])
    crew.assign(["TX4821"], norte.id)
    suspect = Suspect { night: february(5), missing: "TX4821", written: "TX4827" }
    crew.manager.send(Server.typos.decide(suspect, :merged))

    tab = norte.client.open_tab("/trailers/TX4821")
    expect tab.texts(css(".stats dd")) == ["2", "5", "2"]
    expect tab.texts(css(".stay h2")) == ["Feb 9, 2027", "Feb 1 – Feb 6, 2027"]
    expect tab.texts(css(".stay .end")) == ["1 night", "6 nights"]
    expect tab.texts(css(".stay li strong"))
      == ["Feb 9", "Feb 1 – Feb 2", "Feb 3 – Feb 4", "Feb 5", "Feb 6"]
    reasons = tab.texts(css(".stay li p"))
    expect reasons[2].ends_with("seen on Feb 2 and on Feb 5.")
      and reasons[3].contains("ruled a typo")
    expect tab.count(css(".days .inferred")) == 2 and tab.count(css(".days .witnessed")) == 4
    endings = tab.texts(css(".ending"))
    expect endings[0].contains("on the latest walk") and endings[1].contains("on Mon, Feb 8")
    expect not tab.is_visible("Assign…")
    expect not norte.client.post_call(Server.timeline.of_trailer("TX4821")).contains("TX4827")
  })
}

test "a stay of over a year doesn't read as one of six nights" with test_tabs {
  play(() => {
    crew = Crew()
    crew.walk(1, ["AA"])
    scenarios.wait(24h * 365)
    later = Crew { ..crew, manager: signed_in("manager"), gus: signed_in("gus") }
    later.walk(371, ["AA"])
    tab = later.manager.open_tab("/trailers/AA")
    expect tab.texts(css(".stay h2")) == ["Feb 1, 2027 – Feb 6, 2028"]
    expect tab.texts(css(".stay li strong")) == ["Feb 1", "Feb 2, 2027 – Feb 5, 2028", "Feb 6"]
  })
}

test "someone else's trailer looks like one that was never seen" {
  play(() => {
    crew = Crew()
    (norte, bravo) = (crew.add_carrier("Norte"), crew.add_carrier("Bravo"))
    crew.walk(1, ["AA, BB"])
    crew.assign(["AA"], bravo.id)
    for number in ["AA", "BB", "CC"] {
      expect norte.client.send(Server.timeline.of_trailer(number)) fails e and e.kind is :not_found
    }
  })
}
