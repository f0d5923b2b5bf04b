// Who did what to a ladder, and what they said.
import widgets/relative_time { RelativeTime }
import ../../src/history { HistoryPage }
import ../../src/ladders
import ../../src/state { LadderId, Status }

table deed(status: Status) -> Str {
  :draft     => "changed it"
  :handed_in => "handed it in"
  :returned  => "returned it"
  :accepted  => "accepted it"
}

pub view History(id: LadderId, latest: HistoryPage) {
  var older: HistoryPage? = none
  live shown = @older else latest

  fn go_back() {
    cursor = @shown.earlier else return
    @older = await Server.ladders.earlier_events(id, cursor)
  }

  if latest.events.is_empty() { return }
  <h2>"History"</h2>
  if latest.earlier is not none {
    <div class="row">
      <button class="small" disabled={@older is none} on.click={@older = none}>"Latest"</button>
      <button class="small" disabled={@shown.earlier is none} on.click={await go_back()}>
        "Earlier"
      </button>
    </div>
  }
  <ol class="history">
    for i, entry in @shown.events key i {
      <li class="to-{entry.status.name}">
        <p>"{entry.by} {deed(entry.status)}"</p>
        <small class="muted"><RelativeTime at={entry.at} is_past={true}/></small>
        if entry.note is some(note) { <blockquote>{note}</blockquote> }
      </li>
    }
  </ol>
}
