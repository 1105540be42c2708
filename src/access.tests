import calls { Edit, Seen }
import server/access_test { Customer }
import server/request_search
import server/scenarios { TestClient, anonymous }
import server/two_worlds
import /share/places { Place }
import ./account { joined, joined_as, signed_in }
import ./corrections { Ruling }
import ./field { Field, Team, set_up, set_up_team }
import ./kinds { KindDetails, ListedKind }
import ./main { play }
import ./model/progress { day }
import ./people { id_of, invited }
import ./answers
import ./jobs
import ./logbooks

// Everyone who has been let in works on the same jobs, so this is about roles. It finds each export
// by itself, and fails if one lets in a role that `set_up_users` says it should refuse.
test "each route refuses the roles that it isn't for" with scenarios {
  set_time_limit(5m)
  access_test.run(play, set_up_users, [:shared("/*")])
}

// Each seed takes over a minute to find its way to every route, so this doesn't try all 128.
test "no request breaks a rule or gets a 500" with scenarios {
  set_time_limit(20m)
  request_search.run(play, each(0, 1, 2, 3), set_up_users)
}

// This plays a scene twice, changing only a secret, and fails if any route then sends an outsider
// something different.
test "only a senior can tell what a member's email address is" with scenarios {
  set_time_limit(5m)
  two_worlds.run(play, worlds => {
    (admin, (bo, _)) = (signed_in("admin"), invited("bo"))
    _ = worlds.secretly_either(
      owner: admin,
      outsiders: [bo, anonymous()],
      () => admin.post_call(Server.people.invite("Ann", "ann@example.com", :trainee)),
      () => admin.post_call(Server.people.invite("Ann", "amy@example.com", :trainee)),
    )
  })
}

test "a visitor or a newcomer can't tell what anyone is called" with scenarios {
  set_time_limit(5m)
  two_worlds.run(play, worlds => {
    (admin, flo) = (signed_in("admin"), joined("flo"))
    _ = worlds.secretly_either(
      owner: admin,
      outsiders: [copy flo, anonymous()],
      () => admin.post_call(Server.people.invite("Ann", "ann@example.com", :trainee)),
      () => admin.post_call(Server.people.invite("Amy", "ann@example.com", :trainee)),
    )
    _ = joined_as("stranger", "Ann")
    _ = flo.post_call(Server.account.rename(Edit.of("flo", "Ann")))
  })
}

test "a trainee can't tell that a senior remarked on another's turn" with scenarios {
  set_time_limit(5m)
  two_worlds.run(play, worlds => {
    (field, (ann, ann_id), (bo, _)) = (set_up(), invited("Ann"), invited("Bo"))
    id = field.post_with_crew("2027-03-01", [ann])
    (with_remark, without) =
      (field.recording(id, remark: "Forgot the bleed valve"), field.recording(id))
    _ = worlds.secretly_either(
      owner: field.senior,
      outsiders: [copy bo, anonymous()],
      () => field.senior.post_call(with_remark),
      () => field.senior.post_call(without),
    )
    _ = bo.post_call(Server.answers.volunteer(field.posting(id)))
    _ = bo.post_call(Server.answers.decline(field.posting(id)))
    _ = bo.post_call(field.releasing(id, ann_id))
  })
}

test "a trainee can't tell why a senior asked another for another turn" with scenarios {
  set_time_limit(5m)
  is_entry = each(false, true)
  two_worlds.run(play, worlds => {
    Team { pigging, sam, bo, ann_id, .. } = set_up_team()
    sam.send(pigging.entering(ann_id, :watch, "2026-04-01"))
    asking = [Ruling.needs_another("Missed the lockout"), Ruling.needs_another("Rusty")].map(
      ruling => {
        if is_entry {
          pigging.entering(ann_id, :help, "2026-06-01", ruling: ruling)
        } else {
          pigging.judging(ann_id, :watch, ruling)
        }
      }
    )

    _ = worlds.secretly_either(
      owner: sam,
      outsiders: [copy bo, anonymous()],
      () => sam.post_call(asking[0]),
      () => sam.post_call(asking[1]),
    )
    _ = bo.post_call(Server.logbooks.one(ann_id))
  })
}

// List what a lower role may use after `except`, so that a route that's added later is refused too.
const only_for_admins = """
  /_calls/people/* except /_calls/people/list /_calls/people/invite /_calls/people/withdraw
  /_calls/people/set_disabled /_calls/people/let_in /_calls/people/turn_away
  """

const closed_to_newcomers = """
  /_calls/* except /_calls/account/* /_calls/reset/* /_calls/session /_calls/sign_out
  """

const closed_to_trainees = """
  /_calls/* except /_calls/account/* /_calls/reset/* /_calls/session /_calls/sign_out
  /_calls/answers/* /_calls/board/* /_calls/kinds/list /_calls/lines/all /_calls/logbooks/*
  /_calls/overview/*
  """

// This is called for each of two customers, on one server. The test objects to a mail that has both
// their names, but here they're one crew who hear of each other's jobs, so they go by numbers.
fn set_up_users(customer: Str) -> Customer {
  name = "pumper{access_test.names.find(customer) else never}"
  (admin, (senior, _)) = (signed_in("admin"), invited("senior-{name}", :senior))
  ((trainee, trainee_id), (leaver, leaver_id)) = (invited(name), invited("left-{name}", :senior))
  admin.send(Server.people.set_disabled(leaver_id, true))
  use_rare_routes(senior, trainee, name, trainee_id)
  Customer {
    people: [copy admin, copy senior, copy trainee],
    refused: [
      (leaver, closed_to_newcomers),
      (joined("new-{name}"), closed_to_newcomers),
      (trainee, closed_to_trainees),
      (senior, only_for_admins),
    ],
  }
}

// Sends the requests that the tests can't make up by themselves. The search replays them, so each
// group leaves things as it found them. The crew that's left confirmed is on a kind of its own,
// since a held place would block every other request about that kind.
fn use_rare_routes(senior: TestClient, trainee: TestClient, name: Str, trainee_id: Str) {
  field = Field(senior, "Pigging for {name}")
  for place in Place.all { senior.send(field.entering(trainee_id, place, "2027-03-01")) }

  for ruling in [Ruling.needs_another("Rusty"), Ruling.passed] {
    senior.send(field.judging(trainee_id, :lead, ruling))
  }

  for place in Place.all.reversed() { senior.send(field.striking(trainee_id, place)) }

  (started, earlier) = (day("2027-03-01"), day("2027-01-01"))
  for change in [Edit.of(started, earlier), Edit.of(earlier, started)] {
    _ = senior.send(Server.corrections.set_start(trainee_id, change))
  }

  _ = field.run_job("2027-03-01", [copy trainee])
  senior.send(field.striking(trainee_id, :watch))

  // A replay is refused once the turns have changed, so this verdict has a kind to itself.
  tanks = field.add_kind("Tanks for {name}")
  senior.send(tanks.entering(trainee_id, :watch, "2027-03-01", ruling: :needs_another("Slow")))
  senior.send(tanks.striking(trainee_id, :watch))

  oiling = field.add_kind("Oiling for {name}")
  off_id = tanks.post("2027-03-02")
  oiling.adopt(off_id)
  senior.send(Server.jobs.call_off(oiling.posting(off_id)))
  id = oiling.post("2027-03-01")
  oiling.decline(trainee, id)
  oiling.volunteer(trainee, id)
  oiling.confirm(id)

  // A replayed release needs its confirmation to be replayed too, which a held place would block.
  // So it has a kind on which none is left, and a day that the search's clock won't pass.
  rods = field.add_kind("Rods for {name}")
  senior.send(rods.releasing(rods.post_with_crew("2028-02-01", [trainee]), trainee_id))

  // `remove_kind` lists the kinds first, and with that the roles' test never reaches kinds/change.
  spare = KindDetails { name: "Spare for {name}" }
  spare_id = field.add_kind(spare.name).kind_id
  senior.send(Server.kinds.remove(Seen.of(ListedKind { id: spare_id, details: spare })))

  senior.send(Server.people.invite("unsure-{name}", "unsure-{name}@example.com", :trainee))
  senior.send(Server.people.withdraw(id_of(senior, "unsure-{name}")))

  _ = joined("stray-{name}")
  stray_id = id_of(senior, "stray-{name}")
  senior.send(Server.people.turn_away(stray_id))
  senior.send(Server.people.set_disabled(stray_id, false))
}
