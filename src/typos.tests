import tasks
import test_tabs { css }
import server/scenarios { kill, start, wait }
import ./main { play }
import ./scene { Crew, february }
import ./scene_people { invited }
import ./rounds

with scenarios

const suspect = Suspect { night: february(2), missing: "TX4821", written: "TX4827" }

fn with_a_typo() -> Crew {
  crew = Crew()
  crew.walk(1, ["TX4821", "TX4827", "TX4821"])
  crew
}

fn numbers(crew: Crew) -> List<Text> {
  Set.of(crew.manager.send(Server.trailers.list()).map(trailer => trailer.number)).keys()
}

fn open_count(crew: Crew) -> Int { crew.manager.send(Server.typos.questions()).size }

test "a typo stays a trailer of its own until the manager merges it" {
  play(() => {
    crew = with_a_typo()
    merging = Server.typos.decide(suspect, :merged)
    for person in [copy crew.gus, crew.add_carrier("Norte").client] {
      expect person.send(merging) fails e and e.kind is :forbidden
      expect person.send(Server.typos.questions()) fails e and e.kind is :forbidden
    }

    expect numbers(crew) == ["TX4821", "TX4827"] and open_count(crew) == 1
    crew.manager.send(merging)
    kill()
    start([])
    expect numbers(crew) == ["TX4821"] and open_count(crew) == 0
    expect crew.gus.send(Server.rounds.one(february(2))).sheet.numbers == "TX4827"
  })
}

test "either decision closes the question, and undoing it opens it again" {
  play(() => {
    (crew, verdict) = (with_a_typo(), each(Verdict.all))
    crew.manager.send(Server.typos.decide(suspect, verdict))
    expect open_count(crew) == 0 and numbers(crew).has("TX4827") == (verdict == :kept_apart)
    undoing = Server.typos.undo(crew.manager.send(Server.typos.decisions())[0])
    expect crew.gus.send(undoing) fails e and e.kind is :forbidden
    crew.manager.send(undoing)
    expect open_count(crew) == 1 and numbers(crew).has("TX4827")
    expect crew.manager.send(undoing) fails e and e.message.contains("already been undone")
  })
}

test "a decision can be undone though its manager has changed their name since it was shown" {
  play(() => {
    (crew, (mia, _)) = (with_a_typo(), invited("mia", :manager))
    mia.send(Server.typos.decide(suspect, :merged))
    shown = crew.manager.send(Server.typos.decisions())[0]
    _ = mia.send(Server.account.rename(calls.Edit.of("mia", "Mia Treviño")))
    crew.manager.send(Server.typos.undo(shown))
    expect open_count(crew) == 1
  })
}

test "an old screen's Undo doesn't take back a later decision on the same pair" {
  play(() => {
    crew = with_a_typo()
    crew.manager.send(Server.typos.decide(suspect, :merged))
    undoing = Server.typos.undo(crew.manager.send(Server.typos.decisions())[0])
    crew.manager.send(undoing)
    crew.manager.send(Server.typos.decide(suspect, each(Verdict.all)))
    expect crew.manager.send(undoing) fails e and e.message.contains("already been undone")
  })
}

test "numbers that aren't suspected can't be merged" {
  play(() => {
    backwards = Suspect { night: february(1), missing: "TX4827", written: "TX4821" }
    expect with_a_typo().manager.send(Server.typos.decide(backwards, :merged)) fails e
      and e.kind is :invalid
  })
}

test "two managers can't merge one sighting into two trailers at once" {
  play(() => {
    (crew, (mia, _)) = (Crew(), invited("mia", :manager))
    crew.walk(1, ["TX4821, TX4822", "TX4827", "TX4821, TX4822"])
    expect open_count(crew) == 2
    simulate(only: [], () => {
      replies = tasks.map_index(2, i => match i {
        0 => crew.manager.post_call(Server.typos.decide(suspect, :merged))
        else =>
          mia.post_call(Server.typos.decide(Suspect { ..suspect, missing: "TX4822" }, :merged))
      })

      expect replies.count(reply => reply.status() == 200) == 1 and open_count(crew) == 0
    })
  })
}

test "one decision covers two guards who made the same typo" {
  play(() => {
    (crew, (lupe, lupe_id)) = (with_a_typo(), invited("lupe", :guard))
    Crew { ..crew, gus: lupe, gus_id: lupe_id }.walk(2, ["TX4827"])
    crew.manager.send(Server.typos.decide(suspect, :merged))
    expect numbers(crew) == ["TX4821"] and crew.manager.send(Server.typos.decisions()).size == 1
  })
}

test "a second guard's typo is still asked about once the first's is merged" {
  play(() => {
    (crew, (lupe, lupe_id)) = (with_a_typo(), invited("lupe", :guard))
    (written, is_late) = (each("TX4827", "TX4812"), each(true, false))
    second = Crew { ..crew, gus: lupe, gus_id: lupe_id }
    second.hand_in(2, written)
    if not is_late { second.accept(2) }
    crew.manager.send(Server.typos.decide(suspect, :merged))
    hers = Suspect { ..suspect, written }
    if is_late {
      expect second.review(2).comparison.swaps == [hers]
      second.accept(2)
    }

    if is_late or hers != suspect {
      expect crew.manager.send(Server.typos.questions()).map(question => question.suspect) == [hers]
      crew.manager.send(Server.typos.decide(hers, :merged))
    }

    expect numbers(crew) == ["TX4821"] and open_count(crew) == 0
  })
}

test "once one number on a list is merged into a trailer, no other on that list can be" {
  play(() => {
    crew = Crew()
    crew.walk(1, ["TX4821", "TX4827, TX4812", "TX4821"])
    crew.manager.send(Server.typos.decide(suspect, :merged))
    expect open_count(crew) == 0
    other = Server.typos.decide(Suspect { ..suspect, written: "TX4812" }, :merged)
    expect crew.manager.send(other) fails e and e.kind is :invalid
  })
}

test "returning a list drops the decisions on it" {
  play(() => {
    crew = with_a_typo()
    crew.manager.send(Server.typos.decide(suspect, :merged))
    crew.send_back(2)
    expect crew.manager.send(Server.typos.decisions()).is_empty()
  })
}

test "a later stay doesn't get the carrier of a typo that was merged" {
  play(() => {
    crew = with_a_typo()
    norte = crew.add_carrier("Norte")
    crew.assign(["TX4827"], norte.id)
    crew.manager.send(Server.typos.decide(suspect, :merged))
    crew.walk(20, ["TX4827"])
    expect norte.client.send(Server.trailers.list()).is_empty()
  })
}

test "a later stay doesn't get the carrier of one whose last sighting was a merge that's undone" {
  play(() => {
    crew = with_a_typo()
    norte = crew.add_carrier("Norte")
    crew.assign(["TX4821"], norte.id)
    crew.manager.send(Server.typos.decide(suspect, :merged))
    for day in [1, 3] { crew.send_back(day) }
    crew.manager.send(Server.typos.undo(crew.manager.send(Server.typos.decisions())[0]))
    crew.walk(20, ["TX4821"])
    expect norte.client.send(Server.trailers.list()).is_empty()
  })
}

// ## Through the page

test "an accepted list still shows what the guard wrote" with test_tabs {
  play(() => {
    crew = with_a_typo()
    crew.manager.send(Server.typos.decide(suspect, :merged))
    tab = crew.manager.open_tab("/lists/2027-02-02/{crew.gus_id}")
    expect tab.texts(css(".alert"))
      == ["The guard wrote TX4827, which has been merged into TX4821."]
  })
}

test "the manager sees the evidence for a typo, merges it, and undoes that" with test_tabs {
  play(() => {
    tab = with_a_typo().manager.open_tab("/typos")
    expect tab.texts(css(".three-walks small")) == ["Mon, Feb 1", "Tue, Feb 2", "Wed, Feb 3"]
    expect tab.texts(css(".three-walks .plate")) == ["TX4821", "TX4827", "TX4821"]
    expect tab.texts(css("mark")) == ["7"] and tab.count(css(".alert")) == 0
    expect tab.texts(css(".background"))
      == ["TX4821 · seen on 2 nights · No carrier yet", "TX4827 · seen on 1 night · No carrier yet"]

    tab.set_network(each(:ok, :lost_reply(1)))
    tab.click("Merge into TX4821")
    tab.click("Merge")
    wait(45s)
    expect tab.is_visible("There's nothing to decide.")
    tab.click("Undo: TX4827 counts as TX4821")
    tab.click("Keep TX4827 apart")
    expect tab.texts(css(".outcome")) == ["TX4827 isn't TX4821"]
  })
}

test "the manager is warned of a look-alike as it comes, and if it then stays" with test_tabs {
  play(() => {
    crew = Crew()
    crew.walk(1, ["TX4821", "?", "TX4821, TX4812"])
    crew.hand_in(2, "TX4812")
    tab = crew.manager.open_tab("/lists/2027-02-02/{crew.gus_id}")
    expect tab.has_text(css(".alert"), "TX4821 has gone, and TX4812 has arrived.")
    tab.click("Accept")
    tab.visit("/typos")
    expect tab.texts(css("mark")) == ["12"] and tab.has_text(css(".alert"), "saw both numbers")
  })
}
