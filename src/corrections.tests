import calls
import tasks
import test_tabs { css }
import server/scenarios { wait }
import ./account { signed_in }
import ./field { Field, Team, set_up, set_up_team }
import ./main { data_before_original_names, play, play_on }
import ./model/progress { day }
import ./people { id_of, invited }
import ./board
import ./lines
import ./logbooks
import ./overview

test "a senior copies in a paper logbook, and strikes a mistake" with scenarios, test_tabs {
  play(() => {
    (field, (ann, ann_id)) = (set_up(), invited("Ann"))
    tab = field.senior.open_tab("/trainees/{ann_id}")
    tab.click("Correct the start date")
    tab.type("Started training on", "2027-01-01")
    tab.click("Save")
    expect tab.texts(css(".step p"))[0] == "No. 1 in line, waiting 59 days"

    tab.click("Enter a turn watching Pigging")
    tab.type("The day that they watched", "2026-12-31")
    tab.click("Enter the turn")
    expect tab.has_text(css("dialog"), "That's before they started training, on Jan 1, 2027.")
    tab.type("The day that they watched", "2027-02-01")
    tab.click("Enter the turn")
    tab.click("Enter a turn helping Pigging")
    tab.type("The day that they helped", "2027-01-31")
    tab.click("Enter the turn")
    expect tab.is_visible("That's before their last turn, on Feb 1, 2027.")
    tab.type("The day that they helped", "2027-02-20")
    tab.click("Enter the turn")
    expect not tab.is_visible("Strike the turn watching Pigging")

    tab.click("Correct the start date")
    tab.type("Started training on", "2027-02-02")
    tab.click("Save")
    expect tab.is_visible("That's after their earliest turn, on Feb 1, 2027.")
    tab.click("Cancel")

    tab.click("Strike the turn helping Pigging")
    tab.click("Strike it")
    anns = ann.open_tab("/logbook")
    expect anns.texts(css(".step p"))
      == ["Feb 1, 2027, entered by Sam", "No. 1 in line, waiting 28 days", "Not yet"]
    expect anns.count(css("main button")) == 0
    expect anns.texts(css(".history span")) == [
      "Sam struck the turn helping on Feb 20, 2027 (Pigging).",
      "Sam entered a turn helping on Feb 20, 2027 (Pigging).",
      "Sam entered a turn watching on Feb 1, 2027 (Pigging).",
      "Sam moved the start date from Mar 1, 2027 to Jan 1, 2027.",
    ]
  })
}

test "a correction can't skip a step, repeat one, or have an unlikely day" with scenarios {
  play(() => {
    (field, (_, ann)) = (set_up(), invited("Ann"))
    sam = field.senior
    expect sam.send(field.entering(ann, each(:help, :lead), "2027-01-01")) fails e
      and e.message == "Nobody helps or leads until they've been passed at the step before."
    expect sam.send(field.entering(ann, :watch, "2027-03-02")) fails e
      and e.message == "That day hasn't come yet."
    expect sam.send(field.entering(ann, :watch, "0027-03-01")) fails e
      and e.message.contains("Check the year")
    expect sam.send(
      Server.corrections.set_start(ann, Edit.of(day("2027-03-01"), day("2027-03-02")))
    ) fails e and e.message == "That day hasn't come yet."

    field.set_start(ann, "2027-01-01")
    for place in [Place.watch, Place.help] { sam.send(field.entering(ann, place, "2027-01-01")) }
    expect sam.send(field.entering(ann, :help, "2027-01-01")) fails e
      and e.message == "That turn is already on record."
    expect sam.send(field.striking(ann, :watch)) fails e
      and e.message == "Strike their later turn first."
    misdated = field.turns(ann).value.map(turn => LoggedTurn { ..turn, day: day("2027-01-02") })
    expect sam.send(
      Server.corrections.strike_turn(field.step(ann, :help), Seen.of(misdated))
    ) fails e and e.code == "changed_elsewhere"
    expect field.remove_kind() fails e and e.message.contains("can't be removed")
  })
}

test "a day that's entered by hand may be just under twenty years back" with scenarios {
  play(() => {
    (field, (_, ann)) = (set_up(), invited("Ann"))
    expect field.senior.send(field.entering(ann, :watch, "2007-03-01")) fails e
      and e.message.contains("Check the year")
    field.set_start(ann, "2007-03-02")
    field.senior.send(field.entering(ann, :watch, "2007-03-02"))
  })
}

test "a turn isn't entered for a day before its trainee's start" with scenarios {
  play(() => {
    Team { pigging, sam, ann, ann_id, bo_id, .. } = set_up_team()
    sam.send(pigging.entering(bo_id, :watch, "2026-04-01"))
    logbook = ann.send(Server.logbooks.mine())
    expect sam.send(pigging.entering(ann_id, :watch, each("2016-06-01", "2026-02-28"))) fails e
      and e.message
        == "That's before they started training, on Mar 1, 2026. If that date is wrong, correct it first."
    expect ann.send(Server.logbooks.mine()) == logbook
    sam.send(pigging.entering(ann_id, :watch, "2026-03-01"))
  })
}

test "a start isn't moved past the trainee's earliest turn, at any kind" with scenarios {
  play(() => {
    Team { pigging, oiling, sam, ann_id, bo_id, .. } = set_up_team()
    (first, second) = each((copy oiling, copy pigging), (copy pigging, copy oiling))
    sam.send(second.entering(bo_id, :watch, "2026-05-01"))
    sam.send(first.entering(bo_id, :watch, "2026-04-01"))
    sam.send(first.entering(bo_id, :help, "2026-06-01"))
    expect pigging.set_start(bo_id, each("2026-04-02", "2026-07-01")) fails e
      and e.message == "That's after their earliest turn, on Apr 1, 2026."
    pigging.set_start(bo_id, "2026-04-01")
    pigging.set_start(ann_id, "2026-07-01")
  })
}

test "an old turn that's before its start still counts, and can be judged or struck"
    with scenarios {
  play_on(data_before_original_names, () => {
    sam = signed_in("sam")
    (field, ann) = (Field.at_first_kind(sam), id_of(sam, "Ann"))
    expect sam.send(Server.lines.all())[0].lines[1].waiting.map(it => (it.name, it.days_waited))
      == [("Ann", 3_925), ("Bo", 334)]
    expect field.set_start(ann, "2026-03-02") fails e and e.message.contains("Jun 1, 2016")
    expect sam.send(field.entering(ann, :help, "2017-01-01")) fails e
      and e.message.contains("Mar 1, 2026")
    field.set_start(ann, "2026-02-01")
    sam.send(field.judging(ann, :watch, :needs_another("Rusty")))
    sam.send(field.striking(ann, :watch))
  })
}

test "a job is still recorded if its day is before a trainee's start" with scenarios {
  play(() => {
    (field, (ann, ann_id)) = (set_up(), invited("Ann"))
    id = field.post_with_crew("2027-03-01", [ann])
    wait(24h)
    field.set_start(ann_id, "2027-03-02")
    field.record(id)
    expect field.crew(id) == ["Ann completed to watch"]
  })
}

// A shorter set-up than the team's lets this try more orders.
test "a start and a turn that are corrected at once don't cross" with scenarios {
  play(() => {
    (pigging, admin, (_, bo_id)) = (set_up(), signed_in("admin"), invited("Bo"))
    pigging.set_start(bo_id, "2026-03-01")
    moving = Edit.of(day("2026-03-01"), day("2026-05-01"))
    entry = pigging.entering(bo_id, :watch, "2026-04-01")
    simulate(only: [], () => {
      replies = tasks.map_index(2, i => if i == 0 {
        pigging.senior.post_call(entry)
      } else {
        admin.post_call(Server.corrections.set_start(bo_id, moving))
      })

      expect replies.map(reply => reply.status()).sorted() == [200, 400]
    })
  })
}

test "a trainee who is made a senior can't correct their own logbook" with scenarios {
  play(() => {
    (field, (ann, ann_id)) = (set_up(), invited("Ann"))
    field.set_start(ann_id, "2027-01-01")
    field.senior.send(field.entering(ann_id, :watch, "2027-01-01"))
    signed_in("admin").send(Server.people.set_role(ann_id, :senior))
    backdating = Edit.of(day("2027-01-01"), day("2020-01-01"))
    expect ann.send(Server.corrections.set_start(ann_id, backdating)) fails e
      and e.message.contains("another senior")
    expect ann.send(
      each(
        field.entering(ann_id, :help, "2027-01-01"),
        field.striking(ann_id, :watch),
        field.judging(ann_id, :watch, :needs_another("Rusty")),
      )
    ) fails e and e.message.contains("another senior")
  })
}

test "a turn can't be struck from under a place, and only a senior corrects anything"
    with scenarios {
  play(() => {
    (field, (ann, ann_id)) = (set_up(), invited("Ann"))
    first_id = field.post_with_crew("2027-03-01", [ann])
    field.record(first_id)
    id = field.post_with_crew("2027-03-09", [ann])
    strike = field.striking(ann_id, :watch)
    expect field.senior.send(strike) fails e and e.message.contains("They have a place")

    field.decline(ann, id)
    expect ann.send(strike) fails e and e.kind is :forbidden
    expect ann.send(field.entering(ann_id, :help, "2027-03-01")) fails e and e.kind is :forbidden
    backdating = Edit.of(day("2027-03-01"), day("2020-01-01"))
    expect ann.send(Server.corrections.set_start(ann_id, backdating)) fails e
      and e.kind is :forbidden

    field.senior.send(strike)
    expect field.crew(first_id) == ["Ann not_completed to watch"]
  })
}

test "a recorded job shows a struck turn as not completed, and its history says why"
    with scenarios {
  play(() => {
    (field, (bo, bo_id)) = (set_up(), invited("Bo"))
    id = field.post_with_crew("2027-03-01", [bo])
    field.record(id)
    field.senior.send(field.striking(bo_id, :watch))

    // A turn that's entered by hand belongs to no job, so it doesn't complete this one again.
    if each(false, true) {
      field.senior.send(field.entering(bo_id, :watch, "2027-03-01"))
    }

    expect field.crew(id) == ["Bo not_completed to watch"]
    expect bo.send(Server.overview.past_jobs()).map(job => job.watched) == [""]
    expect bo.send(Server.board.one(id)).history[..2].map(entry => entry.text)
      == ["Sam struck the turn watching on Mar 1, 2027 (Pigging).", "Sam recorded that Bo watched."]
  })
}

test "no correction is taken from a screen whose turns are out of date" with scenarios {
  play(() => {
    Team { pigging, oiling, admin, sam, ann_id, bo_id, .. } = set_up_team()
    sam.send(pigging.entering(ann_id, :watch, "2026-04-01"))
    stale = each(
      pigging.entering(ann_id, :help, "2026-06-01"),
      pigging.striking(ann_id, :watch),
      pigging.judging(ann_id, :watch, :needs_another("Rusty")),
    )

    // Her turns at another kind don't matter, and nor do another trainee's.
    sam.send(oiling.entering(ann_id, :watch, "2026-04-01"))
    sam.send(pigging.entering(bo_id, :watch, "2026-04-01"))
    if each(false, true) { return sam.send(stale) }

    admin.send(pigging.striking(ann_id, :watch))
    admin.send(pigging.entering(ann_id, :watch, "2026-04-01"))
    expect sam.send(stale) fails e
      and e.message == "Their turns have changed since you saw them. Look again."
  })
}
