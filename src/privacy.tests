// These tests find each export by themselves, so they also cover the ones that are added later.
import calls { Seen }
import server/access_test { Customer }
import server/request_search
import server/scenarios { anonymous }
import server/two_worlds
import ./account { joined, signed_in }
import ./main { play }
import ./people { invited, Position }
import ./rounds { Sheet }
import ./scene { Crew, february, handing_in }
import ./timeline
import ./billing

// This fails if a user can see or change what's another's, or use what's only for managers.
test "each route keeps users apart" with scenarios {
  set_time_limit(5m)
  access_test.run(play, set_up_users, [:shared("/_calls/account/join"), :shared("/_calls/reset/*")])
}

const only_for_managers: List<Text> = [
  "/_calls/billing/overview", "/_calls/carriers/add", "/_calls/carriers/rename", "/_calls/people/*",
  "/_calls/reviews/*", "/_calls/setup/*", "/_calls/to_do/*", "/_calls/trailers/assign",
  "/_calls/typos/*",
]

// Each role is refused every route but those after `except`, so a new one is covered too.
const all_but_accounts =
  "/_calls/* except /_calls/account/* /_calls/reset/* /_calls/session /_calls/sign_out"

const for_carriers = "/_calls/billing/statement /_calls/carriers/list /_calls/timeline/* /_calls/trailers/list /_calls/yard/*"

// This is called twice on one server, and gives each carrier a guard of its own. Both guards walk
// the same nights, since a walk that misses a trailer rightly changes its carrier's figures.
fn set_up_users(name: Str) -> Customer {
  ((guard, guard_id), manager) = (invited("guard-{name}", :guard), signed_in("manager"))
  crew = Crew { manager, gus: guard, gus_id: guard_id }
  (carrier, carrier_id) = crew.add_carrier(name)
  (newcomer, signed_out) = (joined("new-{name}"), joined("old-{name}"))
  expect signed_out.post("/_calls/sign_out", "").status() == 204
  (leaver, leaver_id) = invited("left-{name}", :manager)

  number = name.upper_ascii()
  crew.walk(1, ["{number}1", "{number}7", "{number}1"])
  crew.hand_in(5, "{number}1")
  crew.hand_in(6, number)
  guard.send(Server.rounds.withdraw(february(6), Seen.of(Sheet { numbers: number })))
  crew.assign(["{number}1"], carrier_id)
  _ = carrier.send(Server.timeline.of_trailer("{number}1"))

  Customer {
    people: [copy carrier, copy guard],
    staff: [copy manager],
    staff_only: only_for_managers,
    refused: [
      (signed_out, "/_calls/account/me"),
      (newcomer, all_but_accounts),
      (guard, "{all_but_accounts} /_calls/rounds/*"),
      (carrier, "{all_but_accounts} {for_carriers}"),
    ],
    leavers: [(leaver, manager.new_call(Server.people.set_disabled(leaver_id, true)))],
  }
}

test "no request breaks a rule or makes the server panic" (seed: request_search.Seed)
    with scenarios {
  set_time_limit(10m)
  request_search.run(play, seed, set_up_users, requests: 200)
}

// This plays a scene twice, changing only a secret, and fails if any route then sends an outsider
// something different.
test "only a manager can tell what someone's email address is" with scenarios {
  set_time_limit(5m)
  two_worlds.run(play, worlds => {
    (manager, (gus, _)) = (signed_in("manager"), invited("gus", :guard))
    _ = worlds.secretly_either(
      owner: manager,
      outsiders: [gus, anonymous()],
      () => manager.post_call(Server.people.invite("Ann", "ann@example.com", Position {
        role: :guard,
      })),
      () => manager.post_call(Server.people.invite("Ann", "amy@example.com", Position {
        role: :guard,
      })),
    )
  })
}

// In one world Bravo's trailer is there, and looks like a typo for Norte's. In the other it isn't.
test "neither a carrier nor another guard can tell when Bravo's trailer was there" with scenarios {
  set_time_limit(5m)
  two_worlds.run(play, worlds => {
    (crew, (lupe, _)) = (Crew(), invited("lupe", :guard))
    ((norte, norte_id), (_, bravo_id)) = (crew.add_carrier("Norte"), crew.add_carrier("Bravo"))
    crew.walk(24, ["TX4827", "TX4821", "?", "TX4821"])
    crew.assign(["TX4821"], norte_id)
    crew.assign(["TX4827"], bravo_id)
    _ = worlds.secretly_either(
      owner: crew.manager,
      outsiders: [copy norte, lupe, anonymous()],
      () => crew.gus.post_call(handing_in(26, "TX4827, 53012")),
      () => crew.gus.post_call(handing_in(26, "53012")),
    )
    crew.accept(26)
    _ = norte.send(Server.timeline.of_trailer("TX4821"))
    _ = norte.send(Server.billing.statement(norte_id, none))
  })
}
