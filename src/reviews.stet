// A director accepts or returns each ladder.
import calls { Seen }
import server/backend { Tx, User }
import ./access
import ./history
import ./notices
import ./state { LadderId, Note, State }

export mutation accept(
  user: User,
  edit db: State,
  edit tx: Tx,
  id: LadderId,
  revision: Seen<Int>,
  note: Note?,
) {
  claim if succeeds { db.gave_status(old db, id, revision.value, :accepted) }

  ladder = access.ladder_to_decide(db, user, id, :accept)
  revision.check_unchanged(ladder.revision)
  db.put_ladder(id, ladder.with_status(:accepted))
  history.record(edit db, edit tx, id, :accepted, note)
  notices.tell_head(db, edit tx, id, :accepted)
}

export mutation send_back(
  user: User,
  edit db: State,
  edit tx: Tx,
  id: LadderId,
  revision: Seen<Int>,
  note: Note?,
) {
  claim if succeeds { db.gave_status(old db, id, revision.value, :returned) }

  ladder = access.ladder_to_decide(db, user, id, :send_back)
  revision.check_unchanged(ladder.revision)
  if note is none {
    fail calls.invalid("Tell the head what has to change.", field: "note")
  }

  db.put_ladder(id, ladder.with_status(:returned))
  history.record(edit db, edit tx, id, :returned, note)
  notices.tell_head(db, edit tx, id, :returned)
}
