import calls { Edit }
import server/scenarios { TestClient }
import ./account { UserName }
import ./corrections { entering }
import ./field { set_up_team }
import ./main { play }
import ./logbooks
import ./people

const taken = "That name is taken."

fn rename(person: TestClient, to: UserName) {
  _ = person.send(Server.account.rename(Edit.of(person.send(Server.account.me()).name, to)))
}

// The history in a trainee's logbook, newest first.
fn lines_about(reader: TestClient, trainee_id: Str) -> List<Text> {
  reader.send(Server.logbooks.one(trainee_id)).history.map(entry => entry.text)
}

test "a senior can't pass their corrections off as a colleague's" with scenarios {
  play(() => {
    team = set_up_team()
    sam = team.field.sam
    sam.send(entering(team.bo_id, team.field.kind_id, :watch, "2026-04-01"))
    team.admin.send(Server.people.set_disabled(team.pat_id, each(false, true)))
    expect rename(sam, each("Pat", " pAT ")) fails e and e.message == taken

    rename(sam, "Pat R.")
    expect lines_about(team.bo, team.bo_id)[0].starts_with("Pat R. (formerly Sam) entered a turn")
    rename(sam, "Sam")
    expect lines_about(team.bo, team.bo_id)[0].starts_with("Sam entered a turn")
  })
}
