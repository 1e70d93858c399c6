// A yard that was saved when a number had one carrier for all time.
import server/scenarios { kill, start }
import ./main { play_upgraded }
import ./billing
import ./carriers
import ./scene { Crew, february }
import ./scene_people { signed_in }

// That release left these files after a scene. 53012 is Norte's, and is on the lists for February
// 1, 2, 3, 20 and 21. The list for February 4 is empty, and a night costs MX$350.
const old_yard = embed "old_yard/"

// The scene is given Norte's id.
fn play_on_the_old_yard(scene: fn(Crew, Text)) {
  play_upgraded(old_yard, _ => {
    crew = Crew.rejoined()
    scene(crew, crew.manager.send(Server.carriers.list())[0].id)
  })
}

test "an old yard's stays keep their number's carrier, and later ones don't get it" with scenarios {
  play_on_the_old_yard((crew, norte_id) => {
    expect crew.stays_of(["53012"]).map(stay => stay.carrier_id) == [some(norte_id), some(norte_id)]
    expect signed_in("norte")
        .send(Server.billing.statement(norte_id, february(1).year_month())).total.amount
      == 1750
    crew.walk(22, ["", "53012"])
    expect crew.owed_by(norte_id) == 1750 and crew.owed_by(none) == 350
    kill()
    start([])
    expect crew.owed_by(norte_id) == 1750 and crew.owed_by(none) == 350
  })
}

test "an old yard's carrier doesn't reach a late list's stay, or come back to a cleared one"
    with scenarios {
  play_on_the_old_yard((crew, norte_id) => {
    crew.walk(10, ["53012", ""])
    crew.assign_stay("53012", 1, none)
    kill()
    start([])
    expect crew.stays_of(["53012"]).map(stay => stay.carrier_id) == [none, none, some(norte_id)]
  })
}

test "a running yard starts with no month closed, and can close its first" with scenarios {
  play_on_the_old_yard((crew, norte_id) => {
    expect [1, 2].all(number => crew.overview(number).period.closed_on is none)
    crew.walk(29, [""])
    crew.close(2)
    crew.send_back(21)
    expect crew.owed_by(norte_id) == 1750 and crew.overview(3).figures.owed == -350
  })
}

test "each number's carrier is carried over to its own billed nights, and no others" {
  var db = State {}
  for id in ["norte", "bravo"] { db.carriers.put(id, id) }
  db.put_list(february(1), "gus", NightList { numbers: ["AA", "BB", "CC"], status: :accepted })
  db.put_list(february(3), "gus", NightList { numbers: ["AA"], status: :accepted })
  db.put_list(february(4), "gus", NightList { numbers: ["AA", "DD"], status: :waiting })
  for (number, id) in [("AA", "norte"), ("BB", "bravo"), ("DD", "bravo")] {
    db.owners.put(number, id)
  }

  db.carry_over_owners()
  expect db.owners.size() == 0
    and db.assignments.all().to_list() == [
      ("AA", [Assignment { first: february(1), last: february(3), carrier_id: "norte" }]),
      ("BB", [Assignment { first: february(1), last: february(1), carrier_id: "bravo" }]),
    ]
}
