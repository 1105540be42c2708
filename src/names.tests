import calls { Edit }
import tasks
import test_tabs { css }
import server/scenarios { TestClient, anonymous, checkpoint, kill, start, wait }
import /share/verdicts { Outcome }
import ./account { UserName, joined_as, mailed_code, signed_in }
import ./field { Field, Team, set_up, set_up_team }
import ./main { data_before_original_names, play, play_on }
import ./roles { Role }
import ./board
import ./lines
import ./logbooks
import ./reset
import ./people { id_of, invited }
import ./recording { Part, Report }

const taken = "That name is taken."

fn rename(person: TestClient, to: UserName) {
  _ = person.send(Server.account.rename(Edit.of(person.send(Server.account.me()).name, to)))
}

// The history in a trainee's logbook, newest first.
fn lines_about(reader: TestClient, trainee_id: Str) -> List<Text> {
  reader.send(Server.logbooks.one(trainee_id)).history.map(entry => entry.text)
}

test "a senior can't pass their corrections off as a colleague's" with scenarios {
  play(() => {
    Team { pigging, admin, sam, bo, pat_id, bo_id, .. } = set_up_team()
    sam.send(pigging.entering(bo_id, :watch, "2026-04-01"))
    admin.send(Server.people.set_disabled(pat_id, each(false, true)))
    expect rename(sam, each("Pat", " pAT ")) fails e and e.message == taken

    rename(sam, "Pat R.")
    expect lines_about(bo, bo_id)[0].starts_with("Pat R. (formerly Sam) entered a turn")
    rename(sam, "Sam")
    expect lines_about(bo, bo_id)[0].starts_with("Sam entered a turn")
  })
}

test "a newcomer may choose a name that's taken, but isn't let in under it" with scenarios {
  play(() => {
    Team { pigging, admin, .. } = set_up_team()
    diaz = joined_as("diaz", "Bo")
    id = diaz.send(Server.account.me()).id
    letting_in = each(Server.people.let_in(id), Server.people.set_role(id, :trainee))
    expect admin.send(letting_in) fails e and e.message == taken
    expect diaz.send(Server.board.open_jobs()) fails e and e.code == "newcomer"

    rename(diaz, "Bo Diaz")
    admin.send(letting_in)
    job_id = pigging.post_with_names("2027-03-10", [diaz])
    expect diaz.send(Server.board.one(job_id)).history[0].text == "Bo Diaz put their name down."
  })
}

test "the pages say that a name is taken, and a newcomer can change theirs from the gate"
    with scenarios, test_tabs {
  play(() => {
    (field, gate) = (set_up(), joined_as("diaz", "Sam").open_tab("/"))
    office = field.senior.open_tab("/people")
    office.click("Let Sam in")
    expect office.is_visible(taken)

    gate.click("Account")
    gate.click("Your account")
    gate.type("Your name, as the crew knows it", "Sam Diaz")
    gate.click("Change name")
    wait(5s)
    office.click("Let Sam Diaz in")

    office.click("Invite someone")
    office.type("Their name", "sam diaz")
    office.type("Their email", "new@example.com")
    office.click("Invite")
    expect office.has_text(css("dialog"), taken)

    gate.type("Your name, as the crew knows it", "Sam")
    gate.click("Change name")
    expect gate.is_visible(taken)
  })
}

test "an invitation needs a name that's free, and holds it until it's withdrawn" with scenarios {
  play(() => {
    sam = set_up_team().sam
    (everyone, since) = (sam.send(Server.people.list()), checkpoint())
    expect sam.send(Server.people.invite("ann", "new@example.com", :trainee)) fails e
      and e.message == taken
    wait(1m)
    expect sam.send(Server.people.list()) == everyone and since.outgoing_calls("MAIL").is_empty()

    for _ in 0..2 {
      sam.send(Server.people.invite("Ed", "ed@example.com", :trainee))
    }

    elsewhere = Server.people.invite("Ed", "other@example.com", :trainee)
    expect sam.send(elsewhere) fails e and e.message == taken
    sam.send(Server.people.withdraw(id_of(sam, "Ed")))
    sam.send(elsewhere)
  })
}

test "a name with \"formerly\" typed into it never reads as another's line" with scenarios {
  play(() => {
    (sam, admin) = (set_up().senior, signed_in("admin"))
    inviting = Server.people.invite("Pat R. (formerly Sam)", "twin@example.com", :senior)
    if each(false, true) {
      rename(sam, "Pat R.")
      expect admin.send(inviting) fails e and e.message == taken
    } else {
      admin.send(inviting)
      expect rename(sam, "Pat R.") fails e and e.message == taken
    }
  })
}

test "a record names a trainee as they were, too" with scenarios {
  play(() => {
    Team { pigging, sam, ann, bo, .. } = set_up_team()
    id = pigging.post_with_crew("2027-03-01", [ann])
    (outcome, words) =
      each((Outcome.completed, "watched"), (Outcome.not_completed, "didn't complete watching"))

    sam.send(Server.recording.record(pigging.lineup(id), Report { watch: Part { outcome } }))
    rename(ann, "Annie")
    expect bo.send(Server.board.one(id)).history[0].text
      == "Sam recorded that Annie (formerly Ann) {words}."
  })
}

test "an admin is added at a start even if their name is taken" with scenarios {
  play(() => {
    kill()
    start(["ADMIN_EMAIL=second@example.com"])
    second = signed_in("second")
    expect second.send(Server.people.list()).map(it => it.name) == ["Admin", "Admin"]

    (_, ann_id) = invited("Ann")
    rename(second, "Ray")
    second.send(Server.people.set_disabled(ann_id, true))
    expect lines_about(second, ann_id) == ["Ray (formerly Admin) took them out of training."]
  })
}

test "of those who reach for one name at once, just one comes in with it" with scenarios {
  play(() => {
    (field, admin, flo) = (set_up(), signed_in("admin"), joined_as("flo", "Cy"))
    flo_id = flo.send(Server.account.me()).id
    simulate(only: [], () => {
      replies = tasks.map_index(3, i => match i {
        0 => field.senior.post_call(Server.account.rename(Edit.of("Sam", "Cy")))
        1 => admin.post_call(Server.people.invite("Cy", "cy@example.com", :trainee))
        else => admin.post_call(Server.people.let_in(flo_id))
      })

      expect replies.count(reply => reply.status() < 300) == 1
    })
  })
}

test "a newcomer can't slip in a rename as they're let in" with scenarios {
  play(() => {
    (field, flo) = (set_up(), joined_as("flo", "Flo"))
    flo_id = flo.send(Server.account.me()).id
    renaming = Server.account.rename(Edit.of("Flo", "Sam"))
    sender = flo.with_slow_body(each(0s, 2s))
    simulate(only: [], () => {
      replies = tasks.map_index(2, i => {
        if i == 0 {
          sender.post_call(renaming)
        } else {
          field.senior.post_call(Server.people.let_in(flo_id))
        }
      })

      expect replies.count(reply => reply.status() < 300) == 1
    })
  })
}

// ## Data from before original names were kept

test "after the upgrade, a name that's shared stays, and the lines are as they were"
    with scenarios {
  play_on(data_before_original_names, () => {
    (admin, bob) = (signed_in("admin"), signed_in("bob"))
    (bo_id, bob_id) =
      (signed_in("bo").send(Server.account.me()).id, bob.send(Server.account.me()).id)
    expect admin.send(Server.lines.all())[0].lines.map(line => line.waiting.map(it => it.name))
      == [["Bo", "Cy"], ["Ann", "Bo"], []]
    expect lines_about(bob, bo_id) == [
      "Sam entered a turn watching on Apr 1, 2026 (Pigging).",
      "Pat moved the start date from Mar 1, 2027 to Mar 1, 2026.",
    ]

    rename(bob, "Bo")
    admin.send(Server.people.set_role(bob_id, :senior))
    for is_disabled in [true, false] { admin.send(Server.people.set_disabled(bob_id, is_disabled)) }
    rename(signed_in("bob"), "Bo Diaz")
    expect rename(signed_in("bob"), "Bo") fails e and e.message == taken
  })
}

test "after the upgrade, whoever was let in or invited keeps that day's name as their original"
    with scenarios {
  play_on(data_before_original_names, () => {
    (sam, bo_id) = (signed_in("sam"), signed_in("bo").send(Server.account.me()).id)
    rename(sam, "Samuel")
    rename(signed_in("pat"), "Ann")
    kill()
    start([])
    expect lines_about(sam, bo_id) == [
      "Samuel (formerly Sam) entered a turn watching on Apr 1, 2026 (Pigging).",
      "Ann (formerly Pat) moved the start date from Mar 1, 2027 to Mar 1, 2026.",
    ]

    for name in ["Admin", "Ann", "Bo", "Cy", "Di", "Hal", "Pat"] {
      expect rename(sam, name) fails e and e.message == taken
    }

    rename(sam, each("Ed", "Flo"))
  })
}

// ## Every way of coming by a name

// Each spelling has the number of the name that it spells, so the model doesn't compare texts.
const spellings: List<(UserName, Int)> = [
  ("Pat", 0),
  (" pAT ", 0),
  ("Zoë Diaz", 1),
  ("ZOË \u{a0} diaz", 1),
  ("ZoëDiaz", 2),
  ("Cy", 3),
  ("sam", 4),
]

const sams_name = 4

type Spelling = Int where 0 <= it < 7
type Who = Int where 0 <= it < 3

type Step =
  | join(Spelling)
  | invite(Spelling, is_senior: Bool)
  | accept
  | withdraw
  | rename(Spelling)
  | let_in
  | set_role(Role)
  | disable_or_enable

// `lines` has each history line that names them: its job's id, and the text around the name.
data Account {
  id: Text,
  name: Spelling,
  original: Spelling? = none,
  role: Role = :newcomer,
  invitation_code: Text? = none,
  is_disabled: Bool = false,
  lines: List<(Text, Text, Text)> = [],
}

data Office { field: Field, admin: TestClient, accounts: List<Account?> = [none, none, none] }

fn text_of(spelling: Spelling) -> UserName { spellings[spelling].0 }
fn is_same(one: Spelling, other: Spelling) -> Bool { spellings[one].1 == spellings[other].1 }

fn Office.is_anothers(self, who: Int, name: Spelling) -> Bool {
  spellings[name].1 == sams_name or [0, 1, 2].any(other => {
    account = @accounts[other] else return false
    original = account.original else return false
    other != who and (is_same(name, account.name) or is_same(name, original))
  })
}

// Returns whether the call was accepted, which it has to be unless the name `is_taken`.
fn is_accepted(is_taken: Bool, call: fn() fails calls.CallError) -> Bool {
  call() catch e {
    expect is_taken and e.message == taken
    return false
  }

  expect not is_taken
  true
}

fn Office.id_at(self, who: Int) -> Text {
  everyone = @admin.send(Server.people.list())
  copy (everyone.first_where(it => it.email == "p{who}@example.com") else never).id
}

// A step is skipped if it would be refused for a reason other than the name.
fn Office.take_step(edit self, who: Int, step: Step) {
  if step is :invite(name, is_senior) { return @invite(who, name, is_senior) }
  var account = @accounts[who] else {
    :join(name) = step else return
    _ = joined_as("p{who}", text_of(name))
    @accounts[who] = Account { id: @id_at(who), name }
    return
  }

  match (step, copy account.invitation_code) {
    (:accept, some(code)) => {
      anonymous().send(Server.reset.set_password(code, "a-password"))
      account.invitation_code = none
    }
    (:withdraw, some(_)) => {
      @admin.send(Server.people.withdraw(account.id))
      @accounts[who] = none
      return
    }
    (:rename(name), none) if not account.is_disabled => {
      is_taken = account.role is not :newcomer and name != account.name and @is_anothers(who, name)
      if is_accepted(is_taken, () => rename(signed_in("p{who}"), text_of(name))) {
        account.name = name
      }
    }
    (:let_in, _) if account.role is :newcomer =>
      @give_role(who, edit account, :trainee, Server.people.let_in(account.id))
    (:set_role(role), _) =>
      @give_role(who, edit account, role, Server.people.set_role(account.id, role))
    (:disable_or_enable, none) => {
      account.is_disabled = not account.is_disabled
      @admin.send(Server.people.set_disabled(account.id, account.is_disabled))
    }
    else => return
  }

  if account.lines.is_empty() and account.invitation_code is none and not account.is_disabled {
    account.lines = @leave_lines(who, account)
  }

  @accounts[who] = account
}

fn Office.invite(edit self, who: Int, name: Spelling, is_senior: Bool) {
  if @accounts[who] is some(account) and account.invitation_code is none { return }
  role: Role = if is_senior { :senior } else { :trainee }
  is_taken = @accounts[who]?.name != name and @is_anothers(who, name)
  (inviting, since) =
    (Server.people.invite(text_of(name), "p{who}@example.com", role), checkpoint())
  if not is_accepted(is_taken, () => @admin.send(inviting)) { return }
  invitation_code = mailed_code("p{who}", since)
  @accounts[who] = Account { id: @id_at(who), name, original: name, role, invitation_code }
}

fn Office.give_role(self, who: Int, edit account: Account, role: Role, call: calls.ExportCall<()>) {
  is_coming_in = account.role is :newcomer and role is not :newcomer
  is_taken = is_coming_in and @is_anothers(who, account.name)
  if not is_accepted(is_taken, () => @admin.send(call)) { return }
  account.role = role
  if is_coming_in { account.original = account.original else account.name }
}

fn Office.leave_lines(self, who: Int, account: Account) -> List<(Text, Text, Text)> {
  if account.role is :newcomer { return [] }
  person = signed_in("p{who}")
  if account.role is not :trainee {
    return [(@field.by(person).post("2027-03-10"), "", " posted the job.")]
  }

  id = @field.post_with_crew("2027-03-10", [person])
  @field.senior.send(@field.releasing(id, account.id))
  [
    (copy id, "", " put their name down."),
    (copy id, "Sam confirmed ", " to watch."),
    (copy id, "Sam released ", " from the place to watch."),
  ]
}

fn Office.check_lines(self) {
  var originals = Set.of([sams_name])
  for account in @accounts.filter_map(it => it) {
    original = account.original else continue

    // Each line gives an original name, so it's the harm if two people could ever have the same.
    expect not originals.has(spellings[original].1)
    originals.add(spellings[original].1)

    formerly = if is_same(account.name, original) { "" } else { " (formerly {text_of(original)})" }
    for (job_id, before, after) in account.lines {
      lines = @admin.send(Server.board.one(job_id)).history.map(entry => entry.text)
      expect lines.has("{before}{text_of(account.name)}{formerly}{after}")
    }
  }
}

test "however people come by their names, each history line says whose it is" (
  arrivals: [(Spelling, Bool); 3],
  steps: [(Who, Step); 30],
) with scenarios {
  set_time_limit(2m)
  play(() => {
    var office = Office { field: set_up(), admin: signed_in("admin") }

    // Random steps seldom get anyone in, so each person tries that first.
    for who, (name, is_invited) in arrivals {
      office.take_step(who, if is_invited { :invite(name, who == 0) } else { :join(name) })
      office.take_step(who, if is_invited { :accept } else { :let_in })
    }

    for (who, step) in steps {
      office.take_step(who, step)
      office.check_lines()
    }
  })
}
