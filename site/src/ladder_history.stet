// Who did what to a ladder, and what they said.
import widgets/relative_time { RelativeTime }
import ../../src/history { ShownEvent }
import ../../src/state { Status }

table deed(status: Status) -> Str {
  :draft     => "changed it"
  :handed_in => "handed it in"
  :returned  => "returned it"
  :accepted  => "accepted it"
}

pub view History(events: [ShownEvent]) {
  <h2>"History"</h2>
  <ol class="history">
    for i, entry in events key i {
      <li class="to-{entry.status.name}">
        <p>"{entry.by} {deed(entry.status)}"</p>
        <small class="muted"><RelativeTime at={entry.at} is_past={true}/></small>
        if entry.note is some(note) { <blockquote>{note}</blockquote> }
      </li>
    }
  </ol>
}
