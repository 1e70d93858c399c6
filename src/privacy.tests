// These tests find each export by themselves, so they also cover the ones that are added later.
import server/access_test { Customer }
import server/scenarios { anonymous }
import server/two_worlds
import ./account { joined, signed_in }
import ./main { play }
import ./people { invited, Position }
import ./scene { handing_in }

// This fails if a user can see or change what's another's, or use what's only for managers.
test "each route keeps users apart" with scenarios {
  set_time_limit(5m)
  access_test.run(play, set_up_users, [:shared("/_calls/account/join"), :shared("/_calls/reset/*")])
}

// This is called for each of two users, on one server.
fn set_up_users(name: Str) -> Customer {
  ((guard, _), signed_out, manager) =
    (invited(name, :guard), joined("old-{name}"), signed_in("manager"))
  expect signed_out.post("/_calls/sign_out", "").status() == 204
  (leaver, leaver_id) = invited("left-{name}", :manager)
  _ = guard.send(handing_in(1, name))
  Customer {
    people: [guard],
    staff: [copy manager],
    staff_only: [
      "/_calls/people/*", "/_calls/reviews/*", "/_calls/carriers/add", "/_calls/carriers/rename",
    ],
    refused: [(signed_out, "/_calls/account/me")],
    leavers: [(leaver, manager.new_call(Server.people.set_disabled(leaver_id, true)))],
  }
}

// This plays a scene twice, changing only a secret, and fails if any route then sends an outsider
// something different.
test "only a manager can tell what someone's email address is" with scenarios {
  set_time_limit(5m)
  two_worlds.run(play, worlds => {
    (manager, (gus, _)) = (signed_in("manager"), invited("gus", :guard))
    _ = worlds.secretly_either(
      owner: manager,
      outsiders: [gus, anonymous()],
      () => manager.post_call(Server.people.invite("Ann", "ann@example.com", Position {
        role: :guard,
      })),
      () => manager.post_call(Server.people.invite("Ann", "amy@example.com", Position {
        role: :guard,
      })),
    )
  })
}
