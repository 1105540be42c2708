// Scenes in which a senior asks for another turn, or passes someone after all.
import test_tabs { css }
import server/scenarios { TestClient, wait }
import ./field { Team, set_up_team }
import ./main { play }
import ./people { invited }
import ./lines
import ./overview

const slow = "Slow on the bleed valve"

// The team, and Cy, who started with them. Ann and Bo have been passed at watching, Ann first.
pub fn set_up_watchers() -> (Team, TestClient, Text) {
  (team, (cy, cy_id)) = (set_up_team(), invited("Cy"))
  team.field.set_start(cy_id, "2026-03-01")
  team.field.sam.send(team.field.entering(team.ann_id, :watch, "2026-04-01"))
  team.field.sam.send(team.field.entering(team.bo_id, :watch, "2026-05-01"))
  (team, cy, cy_id)
}

// Ann helps today and needs another turn. This returns the job's id.
fn Team.ann_helps_slowly(self) -> Text {
  id = @both_volunteer("2027-03-01")
  @field.confirm(id)
  @field.sam.send(@field.recording(id, outcome: :needs_another, remark: slow))
  id
}

// What the Lines page shows for one place.
fn Team.line(self, place: Str) -> Text {
  tab = @bo.open_tab("/lines")
  shown = tab.texts(css(".place-{place} li span")).join(", ")
  tab.close()
  shown
}

test "a part that needs another turn takes a reason, and sends its trainee to the back of the same line"
    with scenarios, test_tabs {
  play(() => {
    (team, _, _) = set_up_watchers()
    (field, id) = (copy team.field, team.both_volunteer("2027-03-01"))
    field.confirm(id)
    office = field.sam.open_tab("/jobs/{id}")
    office.click("Record the turns")
    office.click("Completed, needs another turn: Ann")
    office.type("Remark for Ann", each("", " \u{a0}"))
    office.click("Record")
    expect office.is_visible("Say in the remark why Ann needs another turn.")
    expect field.crew(id) == ["Ann confirmed to help"]

    office.type("Remark for Ann", slow)
    office.click("Record")
    expect office.texts(css(".seat small")) == ["Completed, needs another turn"]
    expect office.texts(css(".history span"))[0]
      == "Sam recorded that Ann helped, and needs another turn."
    expect team.line("help") == "Bo, 304 days, Ann, 2nd turn, since today"
      and team.line("lead") == ""
    expect team.bo.send(Server.overview.past_jobs()).map(job => job.helped) == ["Ann"]
    expect team.bo.send(Server.overview.trainees()).trainees.map(row => row.passed) == [1, 1, 0]

    office.visit("/jobs/{field.post("2027-03-08")}")
    expect office.texts(css(".place-help .line span"))
      == ["Bo", "304 days", "Ann", "2nd turn", "since today"]
  })
}

test "a part that isn't completed still leaves its trainee at the front" with scenarios, test_tabs {
  play(() => {
    (team, _, _) = set_up_watchers()
    id = team.both_volunteer("2027-03-01")
    team.field.confirm(id)
    team.field.sam.send(team.field.recording(id, outcome: :not_completed, remark: slow))
    expect team.line("help") == "Ann, 334 days, Bo, 304 days"
  })
}

test "a trainee who helps twice has both turns in her logbook, and one step passed for them"
    with scenarios, test_tabs {
  play(() => {
    (team, _, _) = set_up_watchers()
    (field, first_id) = (copy team.field, team.ann_helps_slowly())
    both = [copy team.ann, copy team.bo]
    wait(168h)
    expect field.run_job("2027-03-08", both) == ["Bo completed to help"]
    wait(168h)
    expect field.run_job("2027-03-15", both) == ["Ann completed to help", "Bo completed to lead"]
    wait(48h)

    tab = team.ann.open_tab("/logbook")
    expect tab.texts(css(".step p, .step small")) == [
      "Apr 1, 2026, entered by Sam",
      "Completed",
      "Mar 1, 2027, recorded by Sam",
      "Completed, needs another turn",
      "Mar 15, 2027, recorded by Sam",
      "Completed",
      "No. 1 in line, waiting 2 days",
    ]
    expect tab.texts(css(".stats dd")) == ["2 of 3", "0 of 1", "1"]
    expect tab.texts(css(".remark p")) == [slow]
    expect field.crew(first_id) == ["Ann needs_another to help"]
  })
}

// Only a turn that needs another would have her wait to watch from the job's day, before Bo's
// start.
test "a late job holds up the next crew if only another turn could put someone ahead"
    with scenarios {
  play(() => {
    team = set_up_team()
    (field, late_id) = (copy team.field, team.both_volunteer("2027-03-01"))
    field.confirm(late_id)
    wait(48h)
    field.set_start(team.ann_id, "2027-03-03")
    field.set_start(team.bo_id, "2027-03-02")
    id = team.both_volunteer("2027-03-08")
    expect field.confirm(id) fails e and e.message.starts_with("Ann may be next")
    field.sam.send(field.recording(late_id, outcome: :needs_another, remark: slow))
    expect field.crew(id) == ["Ann proposed to watch"]
  })
}
