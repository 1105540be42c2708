// Scenes in which a senior asks for another turn, or passes someone after all.
import calls
import tasks
import test_tabs { BrowserTab, css }
import server/scenarios { wait }
import ./account { signed_in }
import ./field { Field, Team, set_up, set_up_team, set_up_watchers }
import ./mailbag { mail_from }
import ./main { data_before_verdicts, play, play_on }
import ./people { id_of, invited }
import ./crews
import ./lines
import ./overview

const slow = "Slow on the bleed valve"

// Ann helps today and needs another turn. This returns the job's id.
fn Team.ann_helps_slowly(self) -> Text {
  id = @pigging.post_with_crew("2027-03-01", [@ann, @bo])
  @sam.send(@pigging.recording(id, outcome: :needs_another, remark: slow))
  id
}

// What the Lines page shows for one place at Pigging, which is its second kind.
fn Team.line(self, place: Str) -> Text {
  tab = @bo.open_tab("/lines")
  shown = tab.texts(css("section:nth-of-type(2) .place-{place} li span")).join(", ")
  tab.close()
  shown
}

test "a part that needs another turn takes a reason, and sends its trainee to the back of the same line"
    with scenarios, test_tabs {
  play(() => {
    team = set_up_watchers()
    Team { pigging, sam, ann, bo, .. } = team
    id = pigging.post_with_crew("2027-03-01", [ann, bo])
    office = sam.open_tab("/jobs/{id}")
    office.click("Record the turns")
    office.click("Completed, needs another turn: Ann")
    office.type("Remark for Ann", each("", " \u{a0}"))
    office.click("Record")
    expect office.is_visible("Say in the remark why Ann needs another turn.")
    expect pigging.crew(id) == ["Ann confirmed to help"]

    office.type("Remark for Ann", slow)
    office.click("Record")
    expect office.texts(css(".seat small")) == ["Completed, needs another turn"]
    expect office.texts(css(".history span"))[0]
      == "Sam recorded that Ann helped, and needs another turn."
    expect team.line("help") == "Bo, 304 days, Ann, 2nd turn, since today"
      and team.line("lead") == ""
    expect bo.send(Server.overview.past_jobs()).map(job => job.helped) == ["Ann"]
    expect bo.send(Server.overview.trainees()).trainees.map(row => row.passed) == [1, 1, 0, 3]

    office.visit("/jobs/{pigging.post("2027-03-08")}")
    expect office.texts(css(".place-help .line span"))
      == ["Bo", "304 days", "Ann", "2nd turn", "since today"]
  })
}

test "a part that isn't completed still leaves its trainee at the front" with scenarios, test_tabs {
  play(() => {
    team = set_up_watchers()
    Team { pigging, sam, ann, bo, .. } = team
    id = pigging.post_with_crew("2027-03-01", [ann, bo])
    sam.send(pigging.recording(id, outcome: :not_completed, remark: slow))
    expect team.line("help") == "Ann, 334 days, Bo, 304 days"
  })
}

test "a trainee who helps twice has both turns in her logbook, and one step passed for them"
    with scenarios, test_tabs {
  play(() => {
    team = set_up_watchers()
    Team { pigging, ann, bo, .. } = team
    first_id = team.ann_helps_slowly()
    both = [copy ann, copy bo]
    wait(168h)
    expect pigging.run_job("2027-03-08", both) == ["Bo completed to help"]
    wait(168h)
    expect pigging.run_job("2027-03-15", both) == ["Ann completed to help", "Bo completed to lead"]
    wait(48h)

    tab = ann.open_tab("/logbook")
    expect tab.texts(css(".step p, .step small")) == [
      "No. 1 in line, waiting 381 days",
      "Not yet",
      "Not yet",
      "Apr 1, 2026, entered by Sam",
      "Completed",
      "Mar 1, 2027, recorded by Sam",
      "Completed, needs another turn",
      "Mar 15, 2027, recorded by Sam",
      "Completed",
      "No. 1 in line, waiting 2 days",
    ]
    expect tab.texts(css(".stats dd")) == ["2 of 6", "0 of 2", "2"]
    expect tab.texts(css(".remark p")) == [slow]
    expect pigging.crew(first_id) == ["Ann needs_another to help"]
  })
}

// Only a turn that needs another would have her wait to watch from the job's day, before Bo's
// start.
test "a late job holds up the next crew if only another turn could put someone ahead"
    with scenarios {
  play(() => {
    Team { pigging, sam, ann, bo, ann_id, bo_id, .. } = set_up_team()
    late_id = pigging.post_with_crew("2027-03-01", [ann, bo])
    wait(48h)
    pigging.set_start(ann_id, "2027-03-03")
    pigging.set_start(bo_id, "2027-03-02")
    id = pigging.post_with_names("2027-03-08", [ann, bo])
    expect pigging.confirm(id) fails e and e.message.starts_with("Ann may be next")
    sam.send(pigging.recording(late_id, outcome: :needs_another, remark: slow))
    expect pigging.crew(id) == ["Ann proposed to watch"]
  })
}

fn fill_in_help(tab: BrowserTab, on_day: Str, reason: Str) {
  tab.click("Enter a turn helping Pigging")
  tab.type("The day that they helped", on_day)
  tab.click(css("label", text: "Completed, needs another turn"))
  tab.type("Why they need another turn", reason)
}

test "turns are entered with either verdict, and their reasons outlast a strike"
    with scenarios, test_tabs {
  play(() => {
    team = set_up_watchers()
    Team { pigging, sam, ann, bo, ann_id, .. } = team
    tab = sam.open_tab("/trainees/{ann_id}")
    fill_in_help(tab, "2026-06-01", " ")
    for reason in ["x".repeat(1_001), Text(slow)] {
      tab.click("Enter the turn")
      expect tab.is_visible("Say why they need another turn, in up to 1,000 characters.")
      tab.type("Why they need another turn", reason)
    }

    tab.click("Enter the turn")
    expect tab.count(css("dialog")) == 0
    expect sam.send(pigging.entering(ann_id, :lead, "2026-07-01")) fails e
      and e.message.contains("the step before")
    expect sam.send(pigging.entering(ann_id, :help, "2026-05-31")) fails e
      and e.message == "That's before their last turn, on Jun 1, 2026."
    sam.send(pigging.entering(ann_id, :help, "2026-07-01"))
    sam.send(pigging.entering(ann_id, :lead, "2026-08-01", ruling: :needs_another("Rushed")))
    expect team.line("lead") == "Ann, 2nd turn, 212 days"
    expect mail_from(() => pigging.volunteer(ann, pigging.post("2027-03-08")))
      .subjects()
      .has("ann: New job: Pigging, Mar 8, 2027")

    tab.reload()
    for doing in ["leading", "helping"] {
      tab.click("Strike the turn {doing} Pigging")
      tab.click("Strike it")
    }

    expect team.line("help") == "Bo, 304 days, Ann, 2nd turn, 273 days"
    anns = ann.open_tab("/logbook")
    expect anns.texts(css(".remark p, .remark small")) == [
      slow,
      "Sam, about helping on Jun 1, 2026. Other trainees can't see this.",
      "Rushed",
      "Sam, about leading on Aug 1, 2026. Other trainees can't see this.",
    ]
    expect anns.texts(css(".history span"))[2]
      == "Sam entered a turn leading on Aug 1, 2026 (Pigging) as needing another."
    expect bo.open_tab("/trainees/{ann_id}").count(css(".remark")) == 0
  })
}

test "a reason stays with its own kind, even once that's removed" with scenarios, test_tabs {
  play(() => {
    Team { pigging, sam, ann, bo, ann_id, .. } = set_up_team()
    sam.send(pigging.entering(ann_id, :watch, "2026-04-01", ruling: :needs_another(slow)))
    sam.send(pigging.striking(ann_id, :watch))
    shown = css("article h2, .remark p")
    expect ann.open_tab("/logbook").texts(shown) == ["Hot oiling", "Pigging", slow]
    pigging.remove_kind()
    expect ann.open_tab("/logbook").texts(shown) == ["Hot oiling", "Pigging (removed)", slow]
    expect bo.open_tab("/trainees/{ann_id}").texts(shown) == ["Hot oiling"]
  })
}

test "of two seniors who enter or strike the same turn, the second is refused"
    with scenarios, test_tabs {
  play(() => {
    team = set_up_watchers()
    Team { pigging, sam, pat, ann_id, .. } = team
    address = "/trainees/{ann_id}"
    (sams, pats) = (sam.open_tab(address), pat.open_tab(address))

    // Pat's page hears of Sam's change by itself, or only when hers is refused.
    is_offline = each(false, true)
    for tab in [copy sams, copy pats] { fill_in_help(tab, "2026-06-01", slow) }
    if is_offline { pats.set_network(:offline) }
    sams.click("Enter the turn")
    wait(5s)
    pats.set_network(:ok)
    pats.click("Enter the turn")
    expect pigging.turns(ann_id).value.size == 2

    wait(5s)
    pats.click("Enter the turn")
    expect team.line("help") == "Bo, 304 days, Ann, 3rd turn, 273 days"
    expect pats.texts(css(".place-help.step .badge")) == ["3rd turn"]

    for tab in [copy sams, copy pats] {
      tab.reload()
      tab.click("Strike the turn helping Pigging")
    }

    if is_offline { pats.set_network(:offline) }
    sams.click("Strike it")
    wait(5s)
    pats.set_network(:ok)
    pats.click("Strike it")
    expect pigging.turns(ann_id).value.map(turn => turn.senior) == ["Sam", "Sam"]
  })
}

test "a pass or a strike that's being confirmed isn't applied to some other turn"
    with scenarios, test_tabs {
  play(() => {
    Team { pigging, sam, pat, ann_id, .. } = set_up_watchers()
    sam.send(pigging.entering(ann_id, :help, "2026-06-01", ruling: :needs_another(slow)))
    pats = pat.open_tab("/trainees/{ann_id}")
    (verb, accept) = each(("Pass", "Pass them"), ("Strike", "Strike it"))
    pats.click("{verb} the turn helping Pigging")

    // A page that heard of the strike would drop its question, so Pat's doesn't.
    pats.set_network(:offline)
    sam.send(pigging.striking(ann_id, :help))
    sam.send(pigging.entering(ann_id, :help, "2026-07-01", ruling: :needs_another(slow)))
    pats.set_network(:ok)
    turns = pigging.turns(ann_id).value
    pats.click(accept)
    expect pigging.turns(ann_id).value == turns
  })
}

test "a senior passes a trainee after all and then thinks again, and her wait never moves"
    with scenarios, test_tabs {
  play(() => {
    team = set_up_watchers()
    Team { pigging, admin, sam, pat, ann, bo, ann_id, .. } = team
    (id, address) = (team.ann_helps_slowly(), "/trainees/{ann_id}")
    wait(168h)
    tab = pat.open_tab(address)
    tab.click("Pass the turn helping Pigging")
    tab.click("Pass them")
    expect team.line("lead") == "Ann, 7 days" and pigging.crew(id) == ["Ann completed to help"]

    tab.click("Ask for another turn helping Pigging")
    tab.click("Ask for it")
    expect tab.is_visible("Say why they need another turn, in up to 1,000 characters.")
    tab.type("Why they need another turn", "Missed the lockout")
    tab.click("Ask for it")
    expect tab.count(css("dialog")) == 0
    expect team.line("help") == "Bo, 311 days, Ann, 2nd turn, 7 days"
    expect pigging.crew(id) == ["Ann needs_another to help"]

    for reader in [copy ann, copy sam, copy pat, copy admin] {
      expect reader.open_tab(address).texts(css(".remark p, .remark small")) == [
        slow,
        "Sam, about helping on Mar 1, 2027. Other trainees can't see this.",
        "Missed the lockout",
        "Pat, about helping on Mar 1, 2027. Other trainees can't see this.",
      ]
    }

    bos = bo.open_tab(address)
    expect bos.texts(css(".place-help .turn > *"))
      == ["Mar 1, 2027, recorded by Sam", "Completed, needs another turn (verdict by Pat)"]
    for page in [copy address, "/jobs/{id}"] {
      bos.visit(page)
      expect bos.count(css(".remark")) == 0
        and bos.texts(css(".history span"))[..2] == [
          "Pat asked Ann for another turn after helping on Mar 1, 2027 (Pigging).",
          "Pat passed Ann after all at helping on Mar 1, 2027 (Pigging).",
        ]
    }
  })
}

test "a trainee who is asked to watch again keeps her name down, in her new line"
    with scenarios, test_tabs {
  play(() => {
    team = set_up_watchers()
    Team { pigging, sam, ann, cy, ann_id, .. } = team
    id = pigging.post_with_names("2027-03-08", [ann, cy])
    expect pigging.crew(id) == ["Cy proposed to watch", "Ann proposed to help"]
    sam.send(pigging.judging(ann_id, :watch, :needs_another("Rusty")))
    expect team.line("watch") == "Cy, 365 days, Di, 365 days, Ann, 2nd turn, 334 days"
    expect pigging.crew(id) == ["Cy proposed to watch"]
    pigging.decline(cy, id)
    expect pigging.crew(id) == ["Ann proposed to watch"]
  })
}

test "a verdict is only changed by a senior, on the last turn of someone who holds no place"
    with scenarios {
  play(() => {
    Team { pigging, sam, ann, bo, ann_id, bo_id, cy_id, .. } = set_up_watchers()
    asking = pigging.judging(ann_id, :watch, :needs_another("Rusty"))
    expect bo.send(asking) fails e and e.kind is :forbidden
    expect sam.send(pigging.judging(cy_id, :watch, each(:passed, :needs_another("Rusty")))) fails e
      and e.message == "That turn isn't on record."
    expect sam.send(pigging.judging(ann_id, :watch, :passed)) fails e
      and e.message == "That's already the verdict."

    sam.send(pigging.entering(bo_id, :help, "2026-06-01"))
    expect sam.send(pigging.judging(bo_id, :watch, :needs_another("Rusty"))) fails e
      and e.message == "Only their last turn's verdict can change."

    pigging.confirm(pigging.post_with_names("2027-03-08", [ann, bo]))
    expect sam.send(asking) fails e and e.message.contains("They have a place")
  })
}

// A shorter set-up than the team's lets this try more orders.
test "of a change of verdict and a confirmation or a strike at once, just one takes effect"
    with scenarios {
  play(() => {
    (pigging, (ann, ann_id), (bo, _)) = (set_up(), invited("Ann"), invited("Bo"))
    pigging.set_start(ann_id, "2026-03-01")
    id = pigging.post_with_names("2027-03-08", [ann, bo])
    pigging.senior.send(pigging.entering(ann_id, :watch, "2026-04-01"))
    seniors = [copy pigging.senior, signed_in("admin")]
    racing = [
      pigging.judging(ann_id, :watch, :needs_another("Rusty")),
      each(Server.crews.confirm(pigging.lineup(id)), pigging.striking(ann_id, :watch)),
    ]

    simulate(only: [], () => {
      replies = tasks.map_index(2, i => seniors[i].post_call(racing[i]).status())
      expect replies.count(status => status == 200) == 1 and replies.all(status => status < 500)
    })
  })
}

test "someone who finished before there were verdicts can be asked to lead again" with scenarios {
  play_on(data_before_verdicts, () => {
    sam = signed_in("sam")
    (field, ann) = (Field.at_first_kind(sam), id_of(sam, "Ann"))
    sam.send(field.judging(ann, :lead, :needs_another("Rusty")))
    pigging = sam.send(Server.lines.all())[0]
    expect pigging.lines[2].waiting.map(it => (it.name, it.days_waited)) == [("Ann", 212)]
    expect pigging.finished == []

    sam.send(field.judging(ann, :lead, :passed))
    expect sam.send(Server.lines.all())[0].finished == ["Ann"]
  })
}
