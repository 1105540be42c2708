// Follows the example in README.md, so change the two together.
import test_tabs { css, open_tab }
import server/scenarios { checkpoint, wait }
import ./account { mailed_code, sign_in_by_form }
import ./main { play }

test "README.md's steps lead from an empty app to a recorded job" with scenarios, test_tabs {
  set_time_limit(2m)
  play(() => {
    (office, since) = (open_tab("/"), checkpoint())
    sign_in_by_form(office, "admin", "a-password")
    for target in ["Lines", "Start with six common ones", "People", "Invite someone"] {
      office.click(target)
    }

    office.type("Their name", "Ann")
    office.type("Their email", "ann@example.com")
    office.click("Invite")

    anns = open_tab("/reset#{mailed_code("ann", since)}", browser: "private")
    anns.type("Password", "anns-own-password")
    anns.click("Set password")
    anns.click("Sign in with it")
    sign_in_by_form(anns, "ann", "anns-own-password")

    office.click("Jobs")
    office.click("Post a job")
    office.type("Kind of job", "Hot oiling")
    office.type("Well or lease", "Miller 7")
    office.type("Day", "2027-03-01")
    office.type("Starts at", "07:30")
    office.click("Post")
    wait(5s)
    anns.click("Put my name down")
    expect anns.is_visible("You're proposed to watch. A senior still has to confirm it.")

    wait(5s)
    for target in ["Confirm crew", "Record the turns", "Completed: Ann", "Record"] {
      office.click(target)
    }

    anns.click("My logbook")
    expect anns.texts(css("article:nth-of-type(2) :is(h2, p)")) == [
      "Hot oiling",
      "Mar 1, 2027, recorded by Admin",
      "No. 1 in line, waiting since today",
      "Not yet",
    ]
  })
}
