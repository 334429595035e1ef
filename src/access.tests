import server/access_test { Customer }
import server/scenarios { anonymous }
import server/two_worlds
import ./account { joined, signed_in }
import ./main { play }
import ./people { invited }

// This fails if an author can see or change what's another's, or use what's only for managers. It
// finds each export by itself.
test "each route keeps authors apart" with scenarios {
  set_time_limit(5m)
  access_test.run(play, set_up_users, [
    :shared("/_calls/account/join"),
    :shared("/_calls/reset/*"),
    :shared("/_calls/stores/list"),
  ])
}

// The test above lets a `:shared` route send anything. This one plays a scene twice, changing only
// a secret, and fails if any route then sends an outsider something different.
test "only a manager can tell what someone's email address is" with scenarios {
  set_time_limit(5m)
  two_worlds.run(play, worlds => {
    (manager, bo) = (signed_in("manager"), joined("bo"))
    _ = worlds.secretly_either(
      owner: manager,
      outsiders: [bo, anonymous()],
      () => manager.post_call(Server.people.invite("Ann", "ann@example.com", :author)),
      () => manager.post_call(Server.people.invite("Ann", "amy@example.com", :author)),
    )
  })
}

// This is called for each of two authors, on one server.
fn set_up_users(name: Str) -> Customer {
  (author, signed_out, manager) = (joined(name), joined("old-{name}"), signed_in("manager"))
  expect signed_out.post("/_calls/sign_out", "").status() == 204
  (leaver, leaver_id) = invited("left-{name}", :manager)
  Customer {
    people: [author],
    staff: [copy manager],  // They may see every author's data.
    staff_only: [
      "/_calls/people/*",
      "/_calls/stores/add",
      "/_calls/stores/remove",
      "/_calls/stores/to_edit",
      "/_calls/stores/update",
    ],
    refused: [(signed_out, "/_calls/account/me")],
    leavers: [(leaver, manager.new_call(Server.people.set_disabled(leaver_id, true)))],
  }
}
