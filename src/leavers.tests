// Scenes in which people look for the logbook of someone who has left training.
import test_tabs { css }
import server/scenarios { wait }
import ./field { Team, set_up_team }
import ./account { signed_in }
import ./mailbag { mail_from }
import ./main { data_before_original_names, play, play_on }
import ./people { id_of }
import ./roles { Role }
import ./overview

const leaver_links = ".leavers a"

test "everyone can follow links to a leaver's logbook, and see who took them out"
    with scenarios, test_tabs {
  play(() => {
    Team { pigging, admin, sam, ann, bo, cy, bo_id, di_id, .. } = set_up_team()
    id = pigging.post_with_names("2027-03-08", [bo, cy])
    truck = ann.open_tab("/jobs/{id}")
    expect truck.count(css(".leavers")) == 0
    sam.send(Server.people.set_disabled(bo_id, true))
    pigging.confirm(id)
    wait(5s)
    expect truck.texts(css(".leavers li")) == ["Bo Has left training"]
    expect truck.texts(css(".line li div > span")) == ["Ann", "Cy", "Di"]

    for screen in ["/jobs/{id}", "/trainees"] {
      truck.visit(screen)
      truck.click("Bo")
      expect truck.texts(css("h1")) == ["Bo"] and truck.is_visible("Sam took them out of training.")
    }

    office = sam.open_tab("/trainees")
    office.click("Bo")
    office.click("Enter a turn watching Pigging")
    office.type("The day that they watched", "2027-02-01")
    office.click("Enter the turn")
    expect pigging.turns(bo_id).value.map(turn => turn.senior) == ["Sam"]
    expect pigging.waits() == ["Ann 365 to watch", "Cy 365 to watch", "Di 365 to watch"]

    admin.send(Server.people.set_role(di_id, :senior))
    sam.send(Server.people.invite("Ed", "ed@example.com", :trainee))
    sam.send(Server.people.withdraw(id_of(sam, "Ed")))
    truck.visit("/trainees")
    expect truck.texts(css("td a")) == ["Ann", "Cy"]
    expect truck.texts(css(leaver_links)) == ["Bo", "Di"]

    sam.send(Server.people.set_disabled(bo_id, false))
    wait(5s)
    expect truck.texts(css("td a")) == ["Ann", "Bo", "Cy"]
    expect truck.texts(css(leaver_links)) == ["Di"]
    truck.visit("/jobs/{id}")
    expect truck.count(css(".leavers")) == 0
  })
}

test "a job shows its volunteers who have left for as long as it's open, even one on its crew"
    with scenarios, test_tabs {
  play(() => {
    Team { pigging, admin, sam, ann, bo, cy, di, bo_id, cy_id, di_id, .. } = set_up_team()
    id = pigging.post_with_crew("2027-03-01", [cy, bo])
    pigging.decline(di, id)
    for leaver_id in [bo_id, cy_id, di_id] {
      admin.send(Server.people.set_role(leaver_id, :senior))
    }

    for _ in 0..2 {
      tab = ann.open_tab("/jobs/{id}")
      expect tab.texts(css(leaver_links)) == ["Bo", "Cy"]
      tab.close()  // An open tab makes a day slow to simulate.
      wait(24h)
    }

    sam.send(pigging.recording(id, remark: "Forgot the bleed valve"))
    truck = ann.open_tab("/jobs/{id}")
    expect truck.count(css(".leavers")) == 0

    // Only the seniors and Bo, who is now one, can read the remark.
    office = sam.open_tab("/trainees")
    truck.click("Trainees")
    for tab in [copy truck, copy office] { tab.click("Bo") }
    expect office.is_visible("Forgot the bleed valve")
    expect truck.texts(css("h1")) == ["Bo"] and not truck.received_text().contains("bleed valve")
  })
}

test "a leaver's name stays down through a move that they aren't mailed about" with scenarios {
  play(() => {
    Team { pigging, sam, pat, ann, bo, ann_id, .. } = set_up_team()
    id = pigging.post_with_names("2027-03-08", [ann, bo])
    sam.send(Server.people.set_disabled(ann_id, true))
    expect mail_from(() => pigging.by(pat).move(id, "2027-03-20")).subjects()
      == ["bo", "cy", "di"].map(name => "{name}: Changed: Pigging, Mar 20, 2027")
    expect pigging.crew(id) == ["Bo proposed to watch"]

    expect mail_from(() => sam.send(Server.people.set_disabled(ann_id, false))).subjects() == []
    expect pigging.crew(id) == ["Ann proposed to watch"]
  })
}

test "leavers from before original names are listed, but not a withdrawn invitation"
    with scenarios {
  play_on(data_before_original_names, () => {
    expect signed_in("sam").send(Server.overview.trainees()).leavers.map(it => it.name)
      == ["Di", "Hal"]
  })
}

type Fate = toggle_disabled | become(Role) | enter_turn | strike_turn | withdraw

// Bo has accepted his invitation, and Ed hasn't, so only Ed's can be withdrawn.
test "whatever becomes of a trainee, Trainees has one link to their logbook, on the right list" (
  fates: [Fate; 4],
) with scenarios, test_tabs {
  set_time_limit(2m)
  (name, then): (Str, List<Fate>) =
    each(("Bo", []), ("Ed", [:withdraw]), ("Ed", [:enter_turn, :withdraw]))
  play(() => {
    Team { pigging, admin, sam, ann, .. } = set_up_team()
    admin.send(Server.people.invite("Ed", "ed@example.com", :trainee))
    (id, tabs) = (id_of(admin, name), [ann.open_tab("/trainees"), sam.open_tab("/trainees")])
    var role = Role.trainee, is_disabled = false, is_withdrawn = false
    for fate in fates + then {
      match fate {
        :toggle_disabled => {
          is_disabled = not is_disabled
          _ = admin.post_call(Server.people.set_disabled(id, is_disabled))
        }
        :become(given) => {
          role = given
          _ = admin.post_call(Server.people.set_role(id, role))
        }
        :enter_turn => _ = admin.post_call(pigging.entering(id, :watch, "2027-03-01"))
        :strike_turn => _ = admin.post_call(pigging.striking(id, :watch))
        :withdraw => if admin.post_call(Server.people.withdraw(id)).status() == 200 {
          is_withdrawn = true
        }
      }

      wait(5s)
      is_training = role is :trainee and not is_disabled and not is_withdrawn
      is_left_out = is_withdrawn and pigging.turns(id).value.is_empty()
      for tab in tabs {
        expect tab.count(css("td a[href='/trainees/{id}']")) == if is_training { 1 } else { 0 }
        expect tab.count(css("a[href='/trainees/{id}']")) == if is_left_out { 0 } else { 1 }
      }
    }
  })
}
