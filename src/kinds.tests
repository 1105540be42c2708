import test_tabs { css }
import server/scenarios
import ./account { signed_in }
import ./main { play }
import ./people { invited }

test "a senior adds kinds of job, which are listed by name" with scenarios, test_tabs {
  play(() => {
    tab = signed_in("admin").open_tab("/lines")
    for name in ["Pigging", "hot oiling", "PIGGING"] {
      tab.type("Name", name)
      tab.click("Add")
    }

    expect tab.is_visible("There's already a kind of job called “Pigging”.")
    expect tab.texts(css("li")) == ["hot oiling", "Pigging"]
  })
}

test "only a senior adds a kind of job" with scenarios {
  play(() => {
    adding = Server.kinds.add(KindDetails { name: "Pigging" })
    expect invited("ann").0.send(adding) fails e and e.kind is :forbidden
  })
}
