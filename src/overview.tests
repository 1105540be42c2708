import test_tabs { css }
import server/scenarios { wait }
import ./field { set_up }
import ./main { play }
import ./people { invited }
import ./jobs

test "the table of trainees marks each one's turns under the right kind" with scenarios, test_tabs {
  play(() => {
    (field, (ann, ann_id), (_, gone_id)) = (set_up(), invited("Ann"), invited("Gone"))
    oiling = field.add_kind("Hot oiling")
    field.senior.send(Server.people.set_disabled(gone_id, true))
    field.set_start(ann_id, "2026-12-01")
    field.senior.send(oiling.entering(ann_id, :watch, "2027-01-01"))
    for _ in 0..2 { _ = field.run_job("2027-03-01", [copy ann]) }

    tab = ann.open_tab("/trainees")
    expect tab.texts(css("th")) == ["Trainee", "Started", "Hot oiling", "Pigging", "Steps passed"]
    expect tab.texts(css("td")) == ["Ann", "Dec 1, 2026", "", "", "3"]
    expect tab.attribute(css("td:nth-child(3) .marks"), "aria-label") == "watched"
    expect tab.attribute(css("td:nth-child(4) .marks"), "aria-label") == "helped"
    expect tab.count(css("td:nth-child(4) .filled")) == 2
  })
}

test "past jobs come newest first, and name only those who completed a turn"
    with scenarios, test_tabs {
  play(() => {
    (field, (ann, _), (bo, _)) = (set_up(), invited("Ann"), invited("Bo"))
    _ = field.run_job("2027-03-01", [copy ann])
    wait(24h)
    _ = field.run_job("2027-03-02", [copy ann, copy bo])
    (off_id, _) = (field.post_with_crew("2027-03-05", [ann]), field.post("2027-03-06"))
    field.senior.send(Server.jobs.call_off(field.posting(off_id)))

    cells = ann.open_tab("/past").texts(css("td"))
    expect cells.size == 18
    expect cells[..6] == ["Pigging Called off", "Mar 5, 2027", "Miller 7", "", "", ""]
    expect cells[6..12] == ["Pigging", "Mar 2, 2027", "Miller 7", "Bo", "Ann", ""]
    expect cells[12..] == ["Pigging", "Mar 1, 2027", "Miller 7", "Ann", "", ""]
  })
}
