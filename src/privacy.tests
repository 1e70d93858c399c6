// These tests find each export by themselves, so they also cover the ones that are added later.
import calls { Edit, Seen }
import server/access_test { Customer }
import server/request_search
import server/scenarios { anonymous }
import server/two_worlds
import ./main { play }
import ./ownership { OwnedStay }
import ./people { Position }
import ./rounds { Sheet }
import ./scene { Crew, Payer, Yard, february, handing_in, month, usual_yard }
import ./scene_people { invited, joined, signed_in }
import ./spans { Span }
import ./suspects { Suspect }
import ./timeline
import ./trailers
import ./typos
import ./yard
import ./billing
import ./carriers
import ./reviews
import ./to_do
import ./account

// A month only closes once, and not while these users' lists are waiting, so that has its own test.
const exceptions: List<access_test.Exception> = [
  :shared("/_calls/account/join"),
  :shared("/_calls/reset/*"),
  :untested("/_calls/closing/close"),
]

// This fails if a user can see or change what's another's, or use what's only for managers.
test "each route keeps users apart" with scenarios {
  set_time_limit(5m)
  access_test.run(play, set_up_users, exceptions)
}

// Every night of the set-up is then in a closed month, so each carrier's March has adjustments.
test "each route keeps users apart once a month is closed" with scenarios {
  set_time_limit(5m)
  access_test.run(play_after_closing, set_up_users, exceptions)
}

fn play_after_closing(scene: fn()) {
  play(() => {
    usual_yard().crew.close(2)
    scene()
  })
}

test "only a manager can close a month, or ask what's in its way" with scenarios {
  set_time_limit(5m)
  access_test.run(play_in_may, set_up_closing, [
    :untested("/_calls/* except /_calls/closing/* /_calls/billing/* /_calls/carriers/list"),
  ])
}

// February, March and April can then be closed.
fn play_in_may(scene: fn()) {
  play(() => {
    usual_yard().days_later(61).crew.walk(90, [""])
    scene()
  })
}

fn set_up_closing(name: Str) -> Customer {
  ((gus, gus_id), manager) = (invited("guard-{name}", :guard), signed_in("manager"))
  crew = Crew { manager, gus, gus_id }
  (carrier, newcomer) = (crew.add_carrier(name).client, joined("new-{name}"))
  ready = crew.manager.send(Server.to_do.counts()).ready_month else panic("a month is ready")
  crew.close(ready.month)
  Customer {
    people: [carrier, copy crew.gus, newcomer],
    staff: [copy crew.manager],
    staff_only: ["/_calls/billing/overview", "/_calls/closing/*"],
  }
}

const only_for_managers: List<Text> = [
  "/_calls/billing/overview", "/_calls/carriers/add", "/_calls/carriers/rename",
  "/_calls/closing/*", "/_calls/people/*", "/_calls/reviews/*", "/_calls/setup/*",
  "/_calls/to_do/*", "/_calls/trailers/assign", "/_calls/trailers/confirm", "/_calls/typos/*",
]

// Each role is refused every route but those after `except`, so a new one is covered too.
const all_but_accounts =
  "/_calls/* except /_calls/account/* /_calls/reset/* /_calls/session /_calls/sign_out"

const for_carriers = "/_calls/billing/statement /_calls/carriers/list /_calls/timeline/* /_calls/trailers/list /_calls/yard/*"

// This is called twice on one server, and gives each carrier a guard of its own. Both guards walk
// the same nights, since a walk that misses a trailer rightly changes its carrier's figures.
fn set_up_users(name: Str) -> Customer {
  ((guard, guard_id), manager) = (invited("guard-{name}", :guard), signed_in("manager"))
  crew = Crew { manager, gus: guard, gus_id: guard_id }
  Payer { client: carrier, id: carrier_id } = crew.add_carrier(name)
  (newcomer, signed_out) = (joined("new-{name}"), joined("old-{name}"))
  expect signed_out.post("/_calls/sign_out", "").status() == 204
  (leaver, leaver_id) = invited("left-{name}", :manager)

  number = name.upper_ascii()
  crew.walk(1, ["{number}1", "{number}7, {number}8", "{number}1"])

  // The search can accept the first of these, since its effect is the same as an earlier list's.
  for day in [4, 5] { crew.hand_in(day, "{number}1") }
  crew.hand_in(6, number)
  guard.send(Server.rounds.withdraw(february(6), Seen.of(Sheet { numbers: number })))
  crew.assign_stay("{number}1", 1, carrier_id)
  manager.send(scene.confirming(manager, ["{number}1"]))
  _ = carrier.send(Server.timeline.of_trailer("{number}1"))

  // This leaves one typo to decide, and one decision to undo.
  suspect = Suspect { night: february(2), missing: "{number}1", written: "{number}7" }
  manager.send(Server.typos.decide(suspect, :merged))
  undo_the_decision(crew)
  manager.send(Server.typos.decide(suspect, :kept_apart))

  Customer {
    people: [copy carrier, copy guard],
    staff: [copy manager],
    staff_only: only_for_managers,
    refused: [
      (signed_out, "/_calls/account/me"),
      (newcomer, all_but_accounts),
      (guard, "{all_but_accounts} /_calls/rounds/*"),
      (carrier, "{all_but_accounts} {for_carriers}"),
    ],
    leavers: [(leaver, manager.new_call(Server.people.set_disabled(leaver_id, true)))],
  }
}

test "no request breaks a rule or makes the server panic" (seed: request_search.Seed)
    with scenarios {
  set_time_limit(10m)
  request_search.run(play, seed, set_up_users, requests: 200)
}

// This plays a scene twice, changing only a secret, and fails if any route then sends an outsider
// something different.
test "only a manager can tell what someone's email address is" with scenarios {
  set_time_limit(5m)
  two_worlds.run(play, worlds => {
    (manager, (gus, _)) = (signed_in("manager"), invited("gus", :guard))
    _ = worlds.secretly_either(
      owner: manager,
      outsiders: [gus, anonymous()],
      () => manager.post_call(Server.people.invite("Ann", "ann@example.com", Position {
        role: :guard,
      })),
      () => manager.post_call(Server.people.invite("Ann", "amy@example.com", Position {
        role: :guard,
      })),
    )
  })
}

test "a guard can't tell the address of the manager who accepted their list" with scenarios {
  set_time_limit(5m)
  two_worlds.run(play, worlds => {
    (crew, (mia, _), (max, _)) = (Crew(), invited("mia", :manager), invited("max", :manager))
    norte = crew.add_carrier("Norte")
    _ = max.send(Server.account.rename(Edit.of("max", "mia")))
    crew.hand_in(28, "AA")
    accepting = Server.reviews.accept(Seen.of(crew.review(28).version))
    _ = worlds.secretly_either(
      owner: crew.manager,
      outsiders: [copy crew.gus, norte.client],
      () => mia.post_call(accepting),
      () => max.post_call(accepting),
    )
    expect crew.gus.send(Server.rounds.one(february(28))).history.size == 2
    expect crew.review(28).history[1].by.name == "mia"
  })
}

// In one world Bravo's trailer is there, and looks like a typo for Norte's. In the other it isn't.
test "neither a carrier nor another guard can tell when Bravo's trailer was there" with scenarios {
  set_time_limit(5m)
  two_worlds.run(play, worlds => {
    (crew, (lupe, _)) = (Crew(), invited("lupe", :guard))
    (norte, bravo) = (crew.add_carrier("Norte"), crew.add_carrier("Bravo"))
    crew.walk(24, ["TX4827", "TX4821", "?", "TX4821"])
    crew.assign(["TX4821"], norte.id)
    crew.assign(["TX4827"], bravo.id)
    _ = worlds.secretly_either(
      owner: crew.manager,
      outsiders: [copy norte.client, lupe, anonymous()],
      () => crew.gus.post_call(handing_in(26, "TX4827, 53012")),
      () => crew.gus.post_call(handing_in(26, "53012")),
    )
    crew.accept(26)
    _ = norte.client.send(Server.timeline.of_trailer("TX4821"))
    _ = norte.client.send(Server.billing.statement(norte.id, none))
  })
}

// Three carriers' numbers, each of which is one slip from the others.
const nortes = "TX4821"
const bravos = "TX4827"
const surs = "TX4822"

// Each of those trailers was first seen on February 20. Returns Sur as well.
fn yard_of_rivals() -> (Yard, Payer) {
  yard = Yard.in_february()
  sur = yard.crew.add_carrier("Sur")
  yard.crew.walk(20, ["{nortes}, {bravos}, {surs}"])
  yard.crew.assign([nortes], yard.norte.id)
  yard.crew.assign([bravos], yard.bravo.id)
  yard.crew.assign([surs], sur.id)
  (yard, sur)
}

// Asks for all of a carrier's screens, and tries what only a manager may, in case a refusal tells.
// The worlds are then compared at this point too, and not only at the scene's end.
fn look(yard: Yard, viewer: Payer) {
  _ = viewer.client.send(Server.yard.chart(none))
  _ = viewer.client.send(Server.trailers.list())
  _ = viewer.client.send(Server.carriers.list())
  _ = viewer.client.post_call(Server.reviews.one(february(22), yard.crew.gus_id))
  _ = viewer.client.post_call(Server.reviews.return_warning(february(22), yard.crew.gus_id))
  for number in [nortes, bravos, surs] {
    _ = viewer.client.post_call(Server.timeline.of_trailer(number))
    _ = viewer.client.post_call(moving_trailer(number, yard.bravo.id, viewer.id))
    suspect = Suspect { night: february(22), missing: nortes, written: number }
    _ = viewer.client.post_call(Server.typos.decide(suspect, :merged))
  }

  for carrier in yard.crew.manager.send(Server.carriers.list()) {
    _ = viewer.client.post_call(Server.billing.statement(carrier.id, none))
  }
}

fn undo_the_decision(crew: Crew) {
  crew.manager.send(Server.typos.undo(crew.manager.send(Server.typos.decisions())[0]))
}

// The call that reassigns a stay of just February 20.
fn moving_trailer(number: Str, from: Str, to: Text?) -> calls.ExportCall<()> {
  span = Span { number, first: february(20), last: february(20) }
  Server.trailers.assign(Seen.of([OwnedStay { span, carrier_id: from }]), to)
}

test "a carrier can't tell whose number was merged into theirs, even once that's undone"
    with scenarios {
  set_time_limit(5m)
  two_worlds.run(play, worlds => {
    (yard, _) = yard_of_rivals()
    Yard { crew, norte, .. } = yard
    crew.walk(21, [nortes, "?", nortes])
    _ = worlds.secretly_either(
      owner: crew.manager,
      outsiders: [copy norte.client],
      () => crew.gus.post_call(handing_in(22, bravos)),
      () => crew.gus.post_call(handing_in(22, surs)),
    )
    crew.accept(22)
    look(yard, norte)

    suspect = crew.manager.send(Server.typos.questions())[0].suspect
    crew.manager.send(Server.typos.decide(suspect, :merged))
    expect norte.client.send(Server.billing.statement(norte.id, none)).total.tally.witnessed == 4
    look(yard, norte)
    undo_the_decision(crew)
    look(yard, norte)
    crew.manager.send(Server.typos.decide(suspect, :merged))
    crew.send_back(22)
  })
}

test "neither a carrier nor the guard can tell whose trailer a sighting was merged into"
    with scenarios {
  set_time_limit(5m)
  two_worlds.run(play, worlds => {
    (yard, _) = yard_of_rivals()
    Yard { crew, bravo, .. } = yard
    crew.walk(21, ["{nortes}, {surs}", bravos, "{nortes}, {surs}"])
    suspect = Suspect { night: february(22), missing: nortes, written: bravos }
    _ = worlds.secretly_either(
      owner: crew.manager,
      outsiders: [copy bravo.client, copy crew.gus],
      () => crew.manager.post_call(Server.typos.decide(suspect, :merged)),
      () => crew.manager.post_call(
        Server.typos.decide(Suspect { ..suspect, missing: surs }, :merged)
      ),
    )
    expect bravo.client.send(Server.billing.statement(bravo.id, none)).total.tally.witnessed == 1
    look(yard, bravo)
  })
}

test "a carrier can't tell what's on a list that's waiting or returned, even their own trailer"
    with scenarios {
  set_time_limit(5m)
  two_worlds.run(play, worlds => {
    (yard, _) = yard_of_rivals()
    Yard { crew, norte, .. } = yard
    crew.walk(23, [nortes])
    _ = worlds.secretly_either(
      owner: crew.manager,
      outsiders: [copy norte.client],
      () => crew.gus.post_call(handing_in(22, "{nortes}, 53012")),
      () => crew.gus.post_call(handing_in(22, bravos)),
    )
    look(yard, norte)
    crew.accept(22)
    crew.send_back(22)
    look(yard, norte)
  })
}

test "a carrier can't tell that their trailer's number came back, whoever's it then is"
    with scenarios {
  set_time_limit(5m)
  two_worlds.run(play, worlds => {
    (yard, _) = yard_of_rivals()
    Yard { crew, norte, bravo } = yard
    crew.walk(21, [bravos])
    _ = worlds.secretly_either(
      owner: crew.manager,
      outsiders: [copy norte.client],
      () => crew.gus.post_call(handing_in(22, nortes)),
      () => crew.gus.post_call(handing_in(22, "53012")),
    )
    crew.accept(22)
    look(yard, norte)
    newest = crew.stays_of([nortes, "53012"]).filter(stay => stay.carrier_id is none)
    crew.manager.send(Server.trailers.assign(Seen.of(newest), bravo.id))
    look(yard, norte)
  })
}

test "a carrier can't tell who has a trailer that was taken from them" with scenarios {
  set_time_limit(5m)
  two_worlds.run(play, worlds => {
    (yard, sur) = yard_of_rivals()
    Yard { crew, norte, bravo } = yard
    _ = worlds.secretly_either(
      owner: crew.manager,
      outsiders: [copy norte.client, copy sur.client],
      () => crew.manager.post_call(moving_trailer(nortes, norte.id, bravo.id)),
      () => crew.manager.post_call(moving_trailer(nortes, norte.id, none)),
    )
    crew.walk(22, ["{nortes}, {surs}"])
    expect norte.client.send(Server.trailers.list()).is_empty()
    look(yard, norte)
    look(yard, sur)
  })
}

// The other numbers are on either side of one of these, so the order of the rows could tell.
test "a carrier can't tell which trailer was taken off their closed statement" with scenarios {
  set_time_limit(5m)
  two_worlds.run(play, worlds => {
    Yard { crew, norte, bravo } = Yard()
    crew.walk(27, ["53011, 53013"])
    _ = worlds.secretly_either(
      owner: crew.manager,
      outsiders: [copy norte.client],
      () => crew.gus.post_call(handing_in(28, "53012")),
      () => crew.gus.post_call(handing_in(28, "TX4827")),
    )
    crew.accept(28)
    crew.walk(29, [""])
    crew.assign(["53011", "53012", "53013", "TX4827"], norte.id)
    crew.close(2)
    crew.assign(["53012", "TX4827"], bravo.id)
    expect norte.statement(2).lines.size == 3 and norte.statement(3).due == -350
  })
}

test "a carrier can't tell who has a trailer that they're credited for" with scenarios {
  set_time_limit(5m)
  two_worlds.run(play, worlds => {
    Yard { crew, norte, bravo } = usual_yard()
    crew.close(2)
    picked = Seen.of(crew.stays_of(["53012"]))
    _ = worlds.secretly_either(
      owner: crew.manager,
      outsiders: [copy norte.client],
      () => crew.manager.post_call(Server.trailers.assign(picked, bravo.id)),
      () => crew.manager.post_call(Server.trailers.assign(picked, none)),
    )
    expect norte.statement(2).due == 1400 and norte.statement(3).due == -1400
    _ = norte.client.post_call(Server.billing.statement(bravo.id, month(3)))
    _ = norte.client.post_call(crew.closing(3))
  })
}
