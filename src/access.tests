import server/access_test { Customer }
import server/scenarios { anonymous }
import server/two_worlds
import /share/places { Place }
import ./account { joined, signed_in }
import ./corrections { entering }
import ./field { details_on, set_up }
import ./kinds { KindDetails }
import ./main { play }
import ./people { id_of, invited }
import ./jobs
import ./answers

// This fails if a user can see or change what's another's, or use what's only for staff. It finds
// each export by itself.
test "each route keeps users apart" with scenarios {
  set_time_limit(5m)
  access_test.run(play, set_up_users, [
    :shared("/_calls/account/join"),
    :shared("/_calls/reset/*"),
    :shared("/_calls/kinds/list"),
    :shared("/_calls/board/*"),
    :shared("/_calls/overview/*"),
    :shared("/_calls/logbooks/*"),
    :shared("/_calls/lines/all"),
    :shared("/_calls/answers/*"),
  ])
}

// This plays a scene twice, changing only a secret, and fails if any route then sends an outsider
// something different.
test "only a senior can tell what a member's email address is" with scenarios {
  set_time_limit(5m)
  two_worlds.run(play, worlds => {
    (admin, (bo, _)) = (signed_in("admin"), invited("bo"))
    _ = worlds.secretly_either(
      owner: admin,
      outsiders: [bo, anonymous()],
      () => admin.post_call(Server.people.invite("Ann", "ann@example.com", :trainee)),
      () => admin.post_call(Server.people.invite("Ann", "amy@example.com", :trainee)),
    )
  })
}

test "a trainee can't tell that a senior remarked on another's turn" with scenarios {
  set_time_limit(5m)
  two_worlds.run(play, worlds => {
    (field, (ann, _), (bo, _)) = (set_up(), invited("Ann"), invited("Bo"))
    id = field.post("2027-03-01")
    field.volunteer(ann, id)
    field.confirm(id)
    (with_remark, without) =
      (field.recording(id, remark: "Forgot the bleed valve"), field.recording(id))
    _ = worlds.secretly_either(
      owner: field.sam,
      outsiders: [copy bo, anonymous()],
      () => field.sam.post_call(with_remark),
      () => field.sam.post_call(without),
    )
    _ = bo.post_call(Server.answers.volunteer(field.posting(id)))
    _ = bo.post_call(Server.answers.decline(field.posting(id)))
  })
}

// List what a lower role may use after `except`, so that a route that's added later is refused too.
const only_for_admins = """
  /_calls/people/* except /_calls/people/list /_calls/people/invite /_calls/people/withdraw
  /_calls/people/set_disabled /_calls/people/let_in
  """

const closed_to_newcomers = """
  /_calls/* except /_calls/account/* /_calls/reset/* /_calls/session /_calls/sign_out
  """

// This is called for each of two users, on one server. If the test can't make an export work, it
// prints a line to add here, and a release waits for that.
fn set_up_users(name: Str) -> Customer {
  ((user, user_id), signed_out, admin) = (invited(name), joined("old-{name}"), signed_in("admin"))
  expect signed_out.post("/_calls/sign_out", "").status() == 204
  ((senior, _), (leaver, leaver_id)) =
    (invited("senior-{name}", :senior), invited("left-{name}", :senior))
  kind_id = senior.send(Server.kinds.add(KindDetails { name: "Pigging for {name}" }))
  _ = senior.send(Server.jobs.post(kind_id, details_on("2027-03-01")))
  oiling_id = senior.send(Server.kinds.add(KindDetails { name: "Hot oiling for {name}" }))
  for place in Place.all {
    senior.send(entering(user_id, oiling_id, place, "2027-01-01"))
  }

  senior.send(Server.people.invite("unsure-{name}", "unsure-{name}@example.com", :trainee))
  senior.send(Server.people.withdraw(id_of(senior, "unsure-{name}")))
  Customer {
    people: [user],
    staff: [copy admin, copy senior],  // They may see every user's data.
    staff_only: [
      "/_calls/people/*", "/_calls/kinds/add", "/_calls/kinds/add_usual", "/_calls/kinds/change",
      "/_calls/kinds/remove", "/_calls/jobs/*", "/_calls/crews/*", "/_calls/corrections/*",
      "/_calls/recording/*",
    ],
    refused: [
      (signed_out, "/_calls/account/me"),
      (senior, only_for_admins),
      (joined("new-{name}"), closed_to_newcomers),
    ],
    leavers: [(leaver, admin.new_call(Server.people.set_disabled(leaver_id, true)))],
  }
}
