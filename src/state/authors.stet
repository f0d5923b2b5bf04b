// Who has had a hand in a ladder, and so may never accept it.
part of state

// Says that the user has ever changed this ladder's steps, or handed it in. That takes all three of
// these, since each has someone whom the others miss:
// - `author_id` has whoever last changed the steps.
// - `earlier_author_ids` has those who changed them before. The history can't replace these two,
//   since starting or changing a draft adds no event.
// - The history's index has whoever handed it in, which doesn't make them an author. It also has
//   some who changed it before saved/0005, when a ladder remembered only its last author.
pub fn State.had_a_hand_in(self, user_id: Str, id: LadderId, ladder: Ladder) -> Bool {
  ladder.has_author(user_id) or @history_shows_work(user_id, id.budget_id, id.department_id)
}

pub fn Ladder.has_author(self, user_id: Str) -> Bool {
  @author_id == user_id or @earlier_author_ids.has(user_id)
}

// Says that the user changed this ladder or handed it in, anywhere in its history.
pub fn State.history_shows_work(self, user_id: Str, budget_id: Str, department_id: Str) -> Bool {
  // The rules and the code both call this, so only this claim would notice a mistake in it.
  claim result == any event_id: Text {
    @history.row((budget_id, department_id, event_id)) is some(stored)
      and stored.read(private_rows.read_as(stored.owner)) is some(event)
      and event.user_id == user_id
      and event.status is :draft | :handed_in
  }

  @history.count_by(it => it.work, (budget_id, department_id, user_id)) > 0
}

// Makes the ladder a draft with these steps, and forgets none of its authors.
pub fn Ladder.with_steps(self, steps: Steps, author_id: Str) -> Ladder {
  var next = Ladder { ..@with_status(:draft), steps, author_id }
  if not next.has_author(@author_id) { next.earlier_author_ids.push(@author_id) }
  next
}
