import locale
import ../../src/history { Entry }

pub view HistoryList(entries: List<Entry>) {
  <ol class="history">
    for entry in entries {
      <li><span>{entry.text}</span><small class="muted">{locale.date_time(entry.at)}</small></li>
    }
  </ol>
}
