import test_tabs { css }
import server/scenarios
import ./account { signed_in }
import ./field { set_up }
import ./main { play }
import ./people { invited }

test "a senior adds, renames and removes kinds of job, which are listed by name"
    with scenarios, test_tabs {
  play(() => {
    tab = signed_in("admin").open_tab("/lines")
    for name in ["Pigging", "hot oiling", "PIGGING"] {
      tab.click(css("header > button", text: "Add a kind of job"))
      tab.type("Name", name)
      tab.click("Add")
    }

    expect tab.is_visible("There's already a kind of job called “Pigging”.")
    tab.click("Cancel")
    expect tab.texts(css("section h2")) == ["hot oiling", "Pigging"]

    tab.click("Change hot oiling")
    tab.click("Edit")
    tab.type("Name", "Hot oiling")
    tab.click("Save")
    tab.click("Change Pigging")
    tab.click("Remove")
    tab.click("Remove it")
    expect tab.texts(css("section h2")) == ["Hot oiling"]
  })
}

test "an empty app can start with the common kinds, once" with scenarios, test_tabs {
  play(() => {
    admin = signed_in("admin")
    tab = admin.open_tab("/lines")
    tab.click("Start with six common ones")
    expect tab.count(css("section h2")) == 6
    expect admin.send(Server.kinds.add_usual()) fails e and e.message.contains("already")
  })
}

test "a kind that has a job isn't removed" with scenarios {
  play(() => {
    field = set_up()
    _ = field.post("2027-03-04")
    expect field.remove_kind() fails e and e.message.contains("can't be removed")
  })
}

test "only a senior adds a kind of job" with scenarios {
  play(() => {
    adding = Server.kinds.add(KindDetails { name: "Pigging" })
    expect invited("ann").0.send(adding) fails e and e.kind is :forbidden
  })
}
