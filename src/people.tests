import test_tabs { BoundingBox, BrowserTab, css, in_row, open_tab }
import server/scenarios { TestClient, anonymous, becomes_true, checkpoint, wait }
import ./account { UserName, join_by_form, joined, joined_as, mailed_code, signed_in }
import ./field { set_up }
import ./lines
import ./main { play }
import ./people
import ./reset
import ./roles { Role }

// Returns someone whom the admin has invited, and their account's id.
pub fn invited(name: Str, role: Role = :trainee) -> (TestClient, Text) {
  (admin, since) = (signed_in("admin"), checkpoint())
  admin.send(Server.people.invite(name, "{name.lower_ascii()}@example.com", role))
  anonymous().send(Server.reset.set_password(mailed_code(name, since), "a-password"))
  (signed_in(name), id_of(admin, name))
}

pub fn id_of(staff: TestClient, name: Str) -> Text {
  everyone = staff.send(Server.people.list())
  copy (everyone.first_where(it => it.name == name) else panic("not listed")).id
}

test "an admin invites someone as a senior, demotes them, and disables them"
    with scenarios, test_tabs {
  play(() => {
    (office, since) = (signed_in("admin").open_tab("/"), checkpoint())
    office.click("People")
    office.click("Invite someone")
    office.type("Their name", "ann")
    office.type("Their email", "ann@example.com")
    office.type("Their role", "senior")
    office.click("Invite")
    anonymous().send(Server.reset.set_password(mailed_code("ann", since), "a-password"))

    ann = signed_in("ann")
    expect ann.send(Server.people.list()).size == 2
    office.click("Change ann@example.com")
    office.click("Make trainee")
    expect ann.send(Server.people.list()) fails e and e.kind is :forbidden
    office.click("Change ann@example.com")
    office.click("Disable")
    office.click("Take them out")
    expect ann.send(Server.people.list()) fails e and e.kind is :signed_out
  })
}

test "a senior can't give a role, or change their equals or an admin" with scenarios {
  play(() => {
    ((ann, _), _) = (invited("ann", :senior), invited("bo", :senior))
    inviting = Server.people.invite("cy", "cy@example.com", :senior)
    expect ann.send(inviting) fails e and e.kind is :forbidden
    for person in ann.send(Server.people.list()) {
      expect ann.send(Server.people.set_disabled(person.id, true)) fails e and e.kind is :forbidden
    }
  })
}

test "an admin can disable another, even the first, but not themselves" with scenarios {
  play(() => {
    ((ann, ann_id), first) = (invited("ann", :admin), signed_in("admin"))
    ann.send(Server.people.set_disabled(id_of(ann, "Admin"), true))
    expect first.send(Server.people.list()) fails e and e.kind is :signed_out
    expect ann.send(Server.people.set_disabled(ann_id, true)) fails e and e.kind is :forbidden
  })
}

test "a newcomer waits at the gate until a senior lets them in" with scenarios, test_tabs {
  play(() => {
    ((sam, _), gate) = (invited("sam", :senior), open_tab("/"))
    join_by_form(gate, "ann")
    expect gate.is_visible("You're at the gate")

    sam.open_tab("/people").click("Let ann in")
    expect becomes_true(15s, () => gate.is_visible("Jobs"))
    expect not gate.is_visible("People")
    expect sam.send(Server.people.let_in(id_of(sam, "ann"))) fails e
      and e.message == "They've already been let in."
  })
}

test "a screen that's out of date doesn't turn away someone who has been let in"
    with scenarios, test_tabs {
  play(() => {
    (sam, _) = (set_up().senior, joined("ann"))
    office = invited("Tom", :senior).0.open_tab("/people")
    office.set_network(:late_request(5s))
    office.click("Turn ann away")
    sam.send(Server.people.let_in(id_of(sam, "ann")))
    wait(30s)
    expect names_in_line(sam) == ["ann"]
  })
}

test "a newcomer who is turned away is signed out" with scenarios, test_tabs {
  play(() => {
    (sam, ann) = (set_up().senior, joined("ann"))
    sam.open_tab("/people").click("Turn ann away")
    expect ann.send(Server.account.me()) fails e and e.kind is :signed_out
  })
}

// Whether it's all there, within its row, and nothing that holds it cuts it off or scrolls
// sideways. A card's menu, in its last cell, is meant to hang into the page's margin.
fn shows_in_full(tab: BrowserTab, address: Str) -> Bool {
  (text, rows) = (
    tab.bounding_box(css("small, span", text: address)),
    tab.bounding_boxes(css("main li, main td")),
  )
  rows.any(row => holds(row, text))
    and not tab.overflows_horizontally(css("html"))
    and not tab.overflows_horizontally(
      css("main :is(section, ul, li, div, small, td:not(:last-child))")
    )
}

fn holds(outer: BoundingBox, inner: BoundingBox) -> Bool {
  outer.x <= inner.x
    and inner.x + inner.width <= outer.x + outer.width
    and outer.y <= inner.y
    and inner.y + inner.height <= outer.y + outer.height
}

test "on a phone, a senior can read each address to its end, before and after letting its owner in"
    with scenarios, test_tabs {
  set_time_limit(2m)
  play(() => {
    (sam, width) = (set_up().senior, each(390, 320))
    joiners = [
      ("jose.hernandez.ruiz", "example.com"),
      ("jose.hernandez.ruiz", "example.net"),
      ("w".repeat(60), "contractors.example"),
    ]

    for index, (mailbox, domain) in joiners {
      _ = joined_as(mailbox, if index < 2 { "Jose Hernandez" } else { "Walt" }, domain: domain)
    }

    addresses = joiners.map(((mailbox, domain)) => "{mailbox}@{domain}")
    expect addresses[2].size == 80
    office = sam.open_tab("/people")
    office.resize(width, 800)
    expect addresses.all(address => shows_in_full(office, address))
    buttons = office.bounding_boxes(css(".list button"))
    expect buttons.size == 6 and buttons.all(it => it.x >= 0 and it.x + it.width <= F64(width))

    office.click(in_row(addresses[0], "Let Jose Hernandez in"))
    office.click(in_row(addresses[1], "Turn Jose Hernandez away"))
    office.click("Let Walt in")
    expect not office.is_visible("Waiting to be let in")
    expect addresses.all(address => shows_in_full(office, address))
    expect sam.send(Server.people.list())
        .filter(it => it.role is :trainee)
        .map(it => it.email)
        .sorted()
      == [addresses[0], addresses[2]]
  })
}

test "at any width, People shows the longest address in full, whatever has become of its owner"
    with scenarios, test_tabs {
  set_time_limit(2m)
  play(() => {
    (admin, label) = (signed_in("admin"), "w".repeat(60))
    domain = "{label}.{label}.{label}.mobile"
    fates: List<Text> = ["a-waiting", "b-let-in", "c-turned-away", "d-invited"]
    addresses = fates.map(fate => "{fate.pad_end(64, fill: 'w')}@{domain}")
    expect addresses[0].size == 254
    for index, fate in fates {
      name = UserName.of(fate.pad_end(100, fill: 'W')) else never
      if fate == "d-invited" {
        admin.send(Server.people.invite(name, addresses[index], :trainee))
      } else {
        _ = joined_as(addresses[index].cut('@').0, name, domain: domain)
      }

      id = id_of(admin, name)
      if fate == "b-let-in" { admin.send(Server.people.let_in(id)) }
      if fate == "c-turned-away" { admin.send(Server.people.turn_away(id)) }
    }

    office = admin.open_tab("/people")
    for width in [320, 390, 600, 767, 768, 800, 1024, 1280, 1920] {
      office.resize(width, 4000)
      expect addresses.all(address => shows_in_full(office, address))
    }
  })
}

fn names_in_line(staff: TestClient) -> List<Text> {
  staff.send(Server.lines.all())[0].lines[0].waiting.map(it => it.name)
}

test "the lines follow every change to an account" with scenarios {
  play(() => {
    (sam, admin) = (set_up().senior, signed_in("admin"))
    _ = joined("ann")
    expect names_in_line(sam) == []
    sam.send(Server.people.let_in(id_of(sam, "ann")))
    sam.send(Server.people.invite("bo", "bo@example.com", :trainee))
    expect names_in_line(sam) == ["ann", "bo"]

    admin.send(Server.people.set_role(id_of(sam, "ann"), each(:newcomer, :senior)))
    expect names_in_line(sam) == ["bo"]
    admin.send(Server.people.set_role(id_of(sam, "ann"), :trainee))
    expect names_in_line(sam) == ["ann", "bo"]

    // Bo's number stays taken, and Cy gets the next.
    sam.send(Server.people.withdraw(id_of(sam, "bo")))
    sam.send(Server.people.invite("cy", "cy@example.com", :trainee))
    expect names_in_line(sam) == ["ann", "cy"]
  })
}
