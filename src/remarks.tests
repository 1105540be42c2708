// Where a logbook shows each remark and reason.
import calls { Edit }
import test_tabs { css }
import server/scenarios
import ./field { Team, set_up_team }
import ./kinds { KindDetails }
import ./main { play }

const headings_and_remarks = "article h2, .remark p"

test "on one day, a job's remark comes first, and then the reasons in the order given"
    with scenarios, test_tabs {
  play(() => {
    Team { pigging, sam, pat, ann, ann_id, .. } = set_up_team()
    sam.send(pigging.entering(ann_id, :watch, "2027-03-01", ruling: :needs_another("Slow")))
    sam.send(pigging.recording(pigging.post_with_crew("2027-03-01", [ann]), remark: "Better"))
    pat.send(pigging.judging(ann_id, :watch, :needs_another("Rusty")))

    tab = ann.open_tab("/logbook")
    expect tab.texts(css(headings_and_remarks))
      == ["Hot oiling", "Pigging", "Better", "Slow", "Rusty"]
    expect tab.texts(css(".remark small")) == ["Sam", "Sam", "Pat"].map(
      senior => "{senior}, about watching on Mar 1, 2027. Other trainees can't see this."
    )
  })
}

test "a reason about an earlier day comes before a job's remark, even if it was given later"
    with scenarios, test_tabs {
  play(() => {
    Team { pigging, sam, ann, ann_id, .. } = set_up_team()
    id = pigging.post_with_crew("2027-03-01", [ann])
    sam.send(pigging.recording(id, outcome: :not_completed, remark: "Called away"))
    sam.send(pigging.entering(ann_id, :watch, "2026-04-01", ruling: :needs_another("Slow")))
    expect ann.open_tab("/logbook").texts(css(".remark p")) == ["Slow", "Called away"]
  })
}

test "reasons follow a kind's new name, and once it's removed each has the name that it had then"
    with scenarios, test_tabs {
  play(() => {
    Team { pigging, sam, ann, ann_id, .. } = set_up_team()
    sam.send(pigging.entering(ann_id, :watch, "2026-04-01", ruling: :needs_another("Slow")))
    renaming = Edit.of(KindDetails { name: "Pigging" }, KindDetails { name: "Swabbing" })
    _ = sam.send(Server.kinds.change(pigging.kind_id, renaming))
    sam.send(pigging.entering(ann_id, :watch, "2026-05-01", ruling: :needs_another("Rushed")))

    tab = ann.open_tab("/logbook")
    expect tab.texts(css(headings_and_remarks)) == ["Hot oiling", "Swabbing", "Slow", "Rushed"]
    expect tab.texts(css(".history span"))[..2] == [
      "Sam entered a turn watching on May 1, 2026 (Swabbing) as needing another.",
      "Sam entered a turn watching on Apr 1, 2026 (Pigging) as needing another.",
    ]

    for _ in 0..2 { sam.send(pigging.striking(ann_id, :watch)) }
    pigging.remove_kind()
    tab.reload()
    expect tab.texts(css(headings_and_remarks))
      == ["Hot oiling", "Pigging (removed)", "Slow", "Swabbing (removed)", "Rushed"]
  })
}
