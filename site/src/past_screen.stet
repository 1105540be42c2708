// The jobs that have been recorded or called off, and who completed a turn on each.
import locale
import extra/data_table { DataTable }
import ../../src/overview
import ./layout { Shell }

view PastScreen() at "/past" in Shell {
  live past_jobs = await Server.overview.past_jobs()
  live columns = [
    data_table.column("kind", "Job", filter: true),
    data_table.column("day", "Day"),
    data_table.column("site", "Well or lease"),
    data_table.column("watched", "Watched"),
    data_table.column("helped", "Helped"),
    data_table.column("led", "Led"),
  ]
  live table = data_table.table(@past_jobs, job => job.id, @columns, default_sort: "-day")

  <title>"Past jobs · Next Turn"</title>
  <header>
    <hgroup><h1>"Past jobs"</h1><p>"Who completed a turn on each."</p></hgroup>
  </header>
  <DataTable table={@table} label="Past jobs" empty="No job has been recorded yet.">
    view cell(job, field) {
      if field == "kind" {
        <a class="row-link" href="/jobs/{job.id}">{job.kind}</a>
        if job.is_called_off { " " <span class="badge danger">"Called off"</span> }
      } else if field == "day" {
        {locale.date(job.day)}
      } else {
        "{@table.cell_text(job, field)}"
      }
    }
  </DataTable>
}
