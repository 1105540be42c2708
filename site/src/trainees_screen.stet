// How far every trainee has come at every kind of job.
import locale
import extra/data_table
import /share/places { Place }
import ../../src/overview
import ./layout { Shell }
import ./leaver_list { LeaverList }
import ./place_parts { PlaceIcon, PlaceLabel }

view TraineesScreen() at "/trainees" in Shell {
  live shown = await Server.overview.trainees()
  live columns = [
    data_table.column("name", "Trainee"),
    data_table.column("started", "Started"),
  ]
    + kind_columns(@shown.kinds)
    + [data_table.column("passed", "Steps passed")]
  live table = data_table.table(@shown.trainees, row => row.id, @columns, default_sort: "started")

  <title>"Trainees · Next Turn"</title>
  <header>
    <hgroup>
      <h1>"Trainees"</h1>
      <p>"A filled mark is a step passed. Open a name for the logbook."</p>
    </hgroup>
    <div class="row" style.gap="1rem">
      for place in Place.all { <PlaceLabel place={place}/> }
    </div>
  </header>
  <data_table.Table
    table={@table}
    label="Trainees"
    empty="There are no trainees yet."
    class="pin-first matrix"
  >
    view cell(row, field) {
      if field == "name" {
        <a class="row-link" href="/trainees/{row.id}">{row.name}</a>
      } else if field == "started" {
        {locale.date(row.started)}
      } else if field.to_int() is some(index) {
        <Marks done={row.steps.get(index) else 0}/>
      } else {
        "{@table.cell_text(row, field)}"
      }
    }
  </data_table.Table>
  <data_table.Footer table={@table}/>
  <LeaverList title="No longer in training" leavers={@shown.leavers}/>
}

// Each is named by its position, which is where a row has that kind's steps.
fn kind_columns(kinds: [Text]) -> List<data_table.Column> {
  List.filled_by(kinds.size, index => data_table.column("{index}", kinds[index], has_data: false))
}

view Marks(done: Int) {
  <span class="marks" role="img" aria-label={Place.all.get(done - 1)?.done else "no step passed"}>
    for index, place in Place.all key index {
      <span class="place-{place.name}" class.filled={index < done}><PlaceIcon place={place}/></span>
    }
  </span>
}
