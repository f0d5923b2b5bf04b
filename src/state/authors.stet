// Who has had a hand in a ladder.
part of state

pub fn Ladder.with_steps(self, steps: Steps, author_id: Str) -> Ladder {
  var next = Ladder { ..@with_status(:draft), steps, author_id }
  if not next.has_author(@author_id) { next.earlier_author_ids.push(@author_id) }
  next
}

pub fn Ladder.has_author(self, user_id: Str) -> Bool {
  @author_id == user_id or @earlier_author_ids.has(user_id)
}

// Says that the user changed this ladder or handed it in, anywhere in its history.
pub fn State.history_shows_work(self, user_id: Str, budget_id: Str, department_id: Str) -> Bool {
  // The rules and the code both call this, so only this claim would notice a mistake in it.
  claim result == any event_id: Text {
    @history.row((budget_id, department_id, event_id)) is some(stored)
      and stored.read(private_rows.read_as(stored.owner)) is some(event)
      and event.user_id == user_id
      and event.status is :draft | :handed_in
  }

  @history.count_by(it => it.work, (budget_id, department_id, user_id)) > 0
}
