// Links to the logbooks of people who have left training, which say who took them out.
import ../../src/overview { Leaver }

pub view LeaverList(title: Str, leavers: List<Leaver>) {
  if not leavers.is_empty() {
    <section class="leavers">
      <h2>{title}</h2>
      <ul>
        for leaver in leavers {
          <li>
            <a href="/trainees/{leaver.id}">{leaver.name}</a>
            " "
            <span class="badge">"Has left training"</span>
          </li>
        }
      </ul>
    </section>
  }
}
