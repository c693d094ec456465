import server/access_test { Customer }
import server/scenarios { anonymous }
import server/two_worlds
import ./account { joined, signed_in }
import ./main { play }
import ./people { invited }

// Everyone shares one binder, so this is about roles. It finds each export by itself, and fails if
// someone can use one that isn't listed for them below.
test "each route refuses those who may not use it" with scenarios {
  set_time_limit(5m)
  access_test.run(play, set_up_users, [
    :shared("/_calls/account/join"),
    :shared("/_calls/reset/*"),
    :shared("/_calls/binder/contents"),
  ])
}

// This plays a scene twice, changing only a secret, and fails if any route then sends an outsider
// something different.
test "only an admin can tell what someone's email address is" with scenarios {
  set_time_limit(5m)
  two_worlds.run(play, worlds => {
    (admin, (bo, _)) = (signed_in("admin"), invited("bo", :technician))
    _ = worlds.secretly_either(
      owner: admin,
      outsiders: [bo, anonymous()],
      () => admin.post_call(Server.people.invite("Ann", "ann@example.com", :reader)),
      () => admin.post_call(Server.people.invite("Ann", "amy@example.com", :reader)),
    )
  })
}

// What a role may use comes after `except`, so that a route that's added later is refused too.
const not_for_visitors = """
  /_calls/* except /_calls/account/join /_calls/account/sign_in /_calls/reset/* /_calls/session
  /_calls/sign_out
  """

const not_for_readers = "{not_for_visitors} /_calls/account/* /_calls/binder/contents"

// This is called for each of two users, on one server.
fn set_up_users(name: Str) -> Customer {
  (reader, signed_out, admin) = (joined(name), joined("old-{name}"), signed_in("admin"))
  expect signed_out.post("/_calls/sign_out", "").status() == 204
  (leaver, leaver_id) = invited("left-{name}", :admin)
  admin.send(Server.people.set_disabled(leaver_id, true))
  Customer {
    people: [copy reader],
    staff: [admin],
    staff_only: ["/_calls/people/*"],
    refused: [
      (signed_out, not_for_visitors),
      (leaver, not_for_visitors),
      (reader, not_for_readers),
    ],
  }
}
