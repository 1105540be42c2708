import test_tabs { css }
import server/scenarios { wait }
import ./field { set_up }
import ./main { play }
import ./people { invited }

test "each kind of job has its own lines, with the longest wait first" with scenarios, test_tabs {
  play(() => {
    (field, (ann, _)) = (set_up(), invited("Ann"))
    _ = field.add_kind("Tank cleanout")
    wait(24h)
    ((bo, _), (cy, _), (di, _)) = (invited("Bo"), invited("Cy"), invited("Di"))
    _ = field.run_job("2027-03-02", [copy bo])
    for _ in 0..3 { _ = field.run_job("2027-03-02", [copy di]) }
    wait(48h)
    _ = field.run_job("2027-03-04", [copy ann])
    id = field.post_with_crew("2027-03-20", [cy])
    wait(24h)

    tab = ann.open_tab("/lines")
    (pigging, tanks) = ("section:nth-of-type(1)", "section:nth-of-type(2)")
    expect tab.texts(css("{pigging} .place-watch li span")) == ["Cy", "3 days"]
    expect tab.texts(css("{pigging} .place-help li span")) == ["Bo", "3 days", "Ann", "1 day"]
    expect tab.texts(css("{tanks} .place-watch li span"))
      == ["Ann", "4 days", "Bo", "3 days", "Cy", "3 days", "Di", "3 days"]
    expect tab.texts(css("li small")) == ["Has a place"] and tab.is_visible("Led by Di")
    expect tab.texts(css(".mine div")) == ["Ann", "Ann"] and not tab.is_visible("Change Pigging")
  })
}
