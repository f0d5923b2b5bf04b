// Who did what to a ladder, and what they said.
import calls
import widgets/relative_time { RelativeTime }
import ../../src/history { HistoryPage }
import ../../src/ladders
import ../../src/state { LadderId, Status }

table deed(status: Status) -> Str {
  :draft     => "changed it"
  :handed_in => "handed it in"
  :returned  => "returned it"
  :accepted  => "accepted it"
}

pub view History(id: LadderId, latest: HistoryPage) {
  if latest.events.is_empty() { return }
  <h2>"History"</h2>
  if latest.earlier is none {
    <Events page={latest}/>
  } else {
    <LongHistory id={id} latest={latest}/>
  }
}

// Whichever page is showing comes from a query, so that its marks follow a change of head.
view LongHistory(id: LadderId, latest: HistoryPage) {
  var cursor = ""
  live asked = Server.ladders.earlier_events(id, @cursor)
  live kept = calls.keep_previous(@asked)
  live shown = @kept.value else latest

  fn go_back() { @cursor = @shown.earlier else return }

  <div class="row">
    <button class="small" disabled={@cursor.is_empty()} on.click={@cursor = ""}>"Latest"</button>
    <button class="small" disabled={@shown.earlier is none} on.click={go_back()}>"Earlier"</button>
  </div>
  if @asked.failure is some(failure) { <p class="alert danger">{failure.message}</p> }
  <Events page={@shown}/>
}

view Events(page: HistoryPage) {
  <ol class="history">
    for i, entry in page.events key i {
      <li class="to-{entry.status.name}">
        <p>
          <bdi>{entry.by}</bdi>
          " {deed(entry.status)}"
          if entry.is_by_former_head {
            " " <span class="badge warning">"not the current head"</span>
          }
        </p>
        <small class="muted"><RelativeTime at={entry.at} is_past={true}/></small>
        if entry.note is some(note) { <blockquote>{note}</blockquote> }
      </li>
    }
  </ol>
}
