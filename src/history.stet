// What has happened to a ladder, with the notes that its head and the directors left each other.
import server/backend { Tx, User }
import server/private_rows { Private }
import ./access
import ./account
import ./state { Event, LadderId, Note, State, Status }

// `is_by_former_head` marks a change or a hand-in by an account that doesn't head the department
// now.
pub data ShownEvent { status: Status, by: Text, is_by_former_head: Bool, at: Moment, note: Text? }

// The newest event comes first. `earlier` is the cursor for those before these, if there are any.
pub data HistoryPage { events: List<ShownEvent>, earlier: Text? }

pub fn record(edit db: State, edit tx: Tx, id: LadderId, status: Status, note: Note?) {
  event = Event { status, user_id: tx.user_id, at: tx.now, note }
  db.history.insert((id.budget_id, id.department_id, tx.new_id()), Private(id.department_id, event))
}

// Counts the hand-ins since the last decision, as far back as a page goes. Until there's a decision
// every other event is a hand-in, so that counts up to 25.
pub fn recent_hand_ins(db: State, user: User, id: LadderId) -> Size {
  events = access.history(db, user, id, "").items
  decision = events.find_where(event => event.status is :accepted | :returned) else events.size
  events[..decision].count(event => event.status is :handed_in)
}

pub fn shown(db: State, user: User, id: LadderId, cursor: Str = "") -> HistoryPage {
  page = access.history(db, user, id, cursor)
  events = page.items.map(event => ShownEvent {
    status: event.status,
    by: account.name_of(db, event.user_id),
    is_by_former_head: event.status is :draft | :handed_in
      and not db.is_head(event.user_id, id.department_id),
    at: event.at,
    note: event.note,
  })

  HistoryPage { events, earlier: page.next }
}
