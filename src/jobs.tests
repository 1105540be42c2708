import test_tabs { css }
import server/scenarios { kill, start, wait }
import ./field { Field, set_up }
import ./main { play }
import ./people { invited }
import ./board
import ./answers
import ./crews

test "a senior posts a job, moves it and calls it off, while a trainee looks on"
    with scenarios, test_tabs {
  play(() => {
    (office, truck) = (set_up().senior.open_tab("/"), invited("Ann").0.open_tab("/"))
    expect truck.has_text(css("main"), "Nothing is coming up")
      and not truck.is_visible("Post a job")

    office.click("Post a job")
    office.type("Kind of job", "Pigging")
    office.type("Well or lease", "Miller 7")
    office.type("Day", "2027-02-28")
    office.type("Starts at", "07:30")
    office.click("Post")
    expect office.is_visible("That day has already passed.")
    office.type("Day", "2027-03-04")
    office.click("Post")
    wait(5s)
    expect truck.texts(css(".facts li")) == ["Thu, Mar 4, 2027, 7:30 AM", "Miller 7", "Sam"]
    expect truck.is_visible("In 3 days")

    office.click("Change")
    office.type("Day", "2027-03-02")
    office.click("Save")
    expect office.is_visible("Tomorrow")
    office.click("Call off")
    office.click("Call it off")
    expect office.texts(css(".history span")) == [
      "Sam called the job off.",
      "Sam moved the job from Mar 4, 2027 to Mar 2, 2027.",
      "Sam posted the job.",
    ]
    wait(5s)
    expect truck.count(css("article")) == 0 and not office.is_visible("Change")
  })
}

test "jobs are listed soonest first, and one whose day has passed is set apart"
    with scenarios, test_tabs {
  play(() => {
    field = set_up()
    for day in ["2027-03-09", "2027-03-01", "2027-03-03"] { _ = field.post(day) }
    wait(48h)
    tab = field.senior.open_tab("/")
    expect tab.texts(css("section h2")) == ["Waiting to be recorded", "Coming up"]
    expect tab.texts(css(".job-heading .badge")) == ["2 days ago", "Today", "In 6 days"]
  })
}

test "a job needs a real kind, and a day in the year ahead" with scenarios {
  play(() => {
    field = set_up()
    expect Field { ..field, kind_id: "nothing" }.post("2027-03-04") fails e
      and e.message == "Choose a kind of job."
    expect field.post("2028-03-01") succeeds
    expect field.post(each("2028-03-02", "9999-12-31")) fails e
      and e.message.contains("a year away")

    moving = Edit.of(field.details_on("2027-03-01"), field.details_on("2027-02-28"))
    expect field.senior.send(Server.jobs.change(field.post("2027-03-01"), moving)) fails e
      and e.message == "That day has already passed."
  })
}

test "a screen that's out of date can't call off a job that has moved, or change a closed one"
    with scenarios {
  play(() => {
    field = set_up()
    id = field.post("2027-03-04")
    before_move = field.posting(id)
    moving = Server.jobs.change(
      id,
      Edit.of(field.details_on("2027-03-04"), field.details_on("2027-03-05")),
    )
    _ = field.senior.send(moving)
    expect field.senior.send(Server.jobs.call_off(before_move)) fails e
      and e.code == "changed_elsewhere"
    field.senior.send(Server.jobs.call_off(field.posting(id)))
    expect field.senior.send(moving) fails e and e.message == "That job has been called off."
  })
}

test "every decision about a job holds only for the job as it was shown" with scenarios {
  play(() => {
    (field, (ann, ann_id), (bo, _)) = (set_up(), invited("Ann"), invited("Bo"))
    (cy, cy_id) = invited("Cy")
    field.set_start(cy_id, "2027-01-01")
    field.senior.send(field.entering(cy_id, :watch, "2027-01-01"))
    id = field.post_with_crew("2027-03-01", [ann])
    field.volunteer(cy, id)

    (decider, decision) = each(
      (copy bo, Server.answers.volunteer(field.posting(id))),
      (copy ann, Server.answers.decline(field.posting(id))),
      (copy field.senior, Server.crews.confirm(field.lineup(id))),
      (copy field.senior, field.releasing(id, ann_id)),
      (copy field.senior, field.recording(id)),
      (copy field.senior, Server.jobs.call_off(field.posting(id))),
    )

    shown = field.details_on("2027-03-01")
    saved = each(
      copy shown,
      field.details_on("2027-03-02"),
      JobDetails { ..shown, time: TimeOfDay.of(15, 0, 0) else never },
      JobDetails { ..shown, site: "Miller 8" },
    )

    _ = field.senior.send(Server.jobs.change(id, Edit.of(shown, saved)))
    if saved == shown {
      expect decider.send(decision) succeeds
    } else {
      expect decider.send(decision) fails e and e.code == "changed_elsewhere"
    }
  })
}

test "a job is posted once, even if it's sent again after a restart" with scenarios {
  play(() => {
    field = set_up()
    same_call = field.senior.with_header("idempotency-key", "k1")
    posting = Server.jobs.post(field.details_on("2027-03-04"))
    id = same_call.send(posting)
    kill()
    start([])
    expect same_call.send(posting) == id and field.senior.send(Server.board.open_jobs()).size == 1
  })
}
