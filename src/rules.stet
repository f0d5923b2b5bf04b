// The rules that every change to the saved data has to follow, in the order that
// state/rule_list.stet runs them. All but one look at just the rows that differ between `before`
// and `after`.
import unicode
import server/private_rows { Private }
import server/saved_state { Tx }
import ../share/plan_names { live_name, replaced_name }
import ../share/turns { ranked_count, without }
import ./roles { is_director }
import ./state { Ladder, Scenario, State, Status, most_scenarios, replaced_id }

// ## People, departments and budgets

pub fn names_are_own(before: State, after: State, tx: Tx) -> Bool {
  after.names.all_changes(before.names, (id, _, _) => id == tx.user_id or is_director(tx.role))
}

// A rule isn't told which accounts have changed, so this one looks at every open invitation.
pub fn invitations_have_senders(after: State, tx: Tx) -> Bool {
  after.invitations.all().values().all(sent => {
    sent.is_revoked
      or (tx.members.get(sent.sender_id) is some(it) and is_director(it.role) and not it.disabled)
  })
}

pub fn only_directors_set_up(before: State, after: State, tx: Tx) -> Bool {
  after.departments.all_changes(before.departments, (_, _, _) => is_director(tx.role))
    and after.budgets.all_changes(before.budgets, (_, _, _) => is_director(tx.role))
}

pub fn heads_are_named_by_others(before: State, after: State, tx: Tx) -> Bool {
  after.departments.all_changes(before.departments, (_, was, now) => {
    now?.head_id != tx.user_id or was?.head_id == tx.user_id
  })
}

// Otherwise a director could change what every head's amounts mean.
pub fn currency_stays(before: State, after: State) -> Bool {
  after.budgets.all_changes(before.budgets, (_, was, now) => {
    was is none or now is none or was?.currency == now?.currency
  })
}

pub fn ladders_keep_their_budget(before: State, after: State) -> Bool {
  after.budgets.all_changes(
    before.budgets,
    (id, _, now) => now is not none or after.ladders.count_under(id) == 0,
  )
}

// ## Ladders

pub fn only_heads_write(before: State, after: State, tx: Tx) -> Bool {
  after.ladders.all_changes(before.ladders, ((_, department_id), old_row, new_row) => {
    (was, now) = (opened(old_row), opened(new_row))
    if was?.steps == now?.steps { return was?.author_id == now?.author_id }
    before.is_head(tx.user_id, department_id)
      and now?.author_id == tx.user_id
      and now?.status == :draft
  })
}

pub fn only_heads_hand_in(before: State, after: State, tx: Tx) -> Bool {
  after.ladders.all_changes(before.ladders, ((_, department_id), _, new_row) => {
    opened(new_row)?.status != :handed_in or before.is_head(tx.user_id, department_id)
  })
}

pub fn only_heads_take_back(before: State, after: State, tx: Tx) -> Bool {
  after.ladders.all_changes(before.ladders, ((_, department_id), old_row, new_row) => {
    is_taken_back = status_of(old_row) != :draft and status_of(new_row) == :draft
    not is_taken_back or before.is_head(tx.user_id, department_id)
  })
}

// This spells out who has had a hand in a ladder, so that it checks `State.had_a_hand_in`.
pub fn only_directors_decide(before: State, after: State, tx: Tx) -> Bool {
  after.ladders.all_changes(before.ladders, ((budget_id, department_id), old_row, new_row) => {
    old_status = opened(old_row)?.status
    now = opened(new_row) else return true
    is_own = before.is_head(tx.user_id, department_id)
      or now.has_author(tx.user_id)
      or before.history_shows_work(tx.user_id, budget_id, department_id)
    match now.status {
      :accepted => is_director(tx.role) and old_status == :handed_in and not is_own
      :returned => is_director(tx.role) and old_status is some(:handed_in | :accepted)
      :draft | :handed_in => true
    }
  })
}

// Nobody who has changed the steps is forgotten, and nobody else is counted among them.
pub fn authors_are_remembered(before: State, after: State) -> Bool {
  after.ladders.all_changes(before.ladders, (_, old_row, new_row) => {
    now = opened(new_row) else return true
    was = opened(old_row) else return now.earlier_author_ids.is_empty()
    now.has_author(was.author_id)
      and was.earlier_author_ids.all(id => now.has_author(id))
      and now.earlier_author_ids.all(id => was.has_author(id))
  })
}

// A director is told what has changed since the last decision by comparing with these steps.
pub fn reviewed_steps_are_true(before: State, after: State) -> Bool {
  after.ladders.all_changes(before.ladders, (_, old_row, new_row) => {
    now = opened(new_row) else return true
    if now.status is :accepted | :returned { return now.reviewed_steps == now.steps }
    now.reviewed_steps == (opened(old_row)?.reviewed_steps else [])
  })
}

// A screen that's out of date is told apart by the revision that it shows.
pub fn revisions_go_up(before: State, after: State) -> Bool {
  after.ladders.all_changes(before.ladders, (_, old_row, new_row) => {
    was = opened(old_row) else return true
    opened(new_row) is some(now) and now.revision > was.revision
  })
}

// ## History

pub fn history_stays(before: State, after: State) -> Bool {
  after.history.all_old_rows(before.history, _ => false)
}

// A ladder that's being started counts as a draft already.
pub fn status_changes_are_recorded(before: State, after: State) -> Bool {
  after.ladders.all_changes(before.ladders, (key, old_row, new_row) => {
    status_of(old_row) == status_of(new_row)
      or after.history.count_under(key) == before.history.count_under(key) + 1
  })
}

pub fn new_events_are_true(before: State, after: State, tx: Tx) -> Bool {
  after.history.all_changes(before.history, ((budget_id, department_id, _), _, new_row) => {
    event = opened(new_row) else return true
    new_row?.owner == department_id
      and event.status == status_of(after.ladders.get((budget_id, department_id)))
      and event.status != status_of(before.ladders.get((budget_id, department_id)))
      and event.user_id == tx.user_id
      and event.at == tx.now
      and (event.status != :returned or event.note is not none)
  })
}

// ## The ranking

// All that a head can do to a ranking is take their own department out of it.
pub fn only_directors_rank(before: State, after: State, tx: Tx) -> Bool {
  after.rankings.all_changes(before.rankings, (budget_id, _, _) => {
    (was, now) = (before.ranking(budget_id), after.ranking(budget_id))
    is_director(tx.role)
      or was.any(id => before.is_head(tx.user_id, id) and now == without(was, id))
  })
}

// All that a head can do to a lineup is mark their own department as out.
pub fn heads_leave_places_alone(before: State, after: State, tx: Tx) -> Bool {
  after.lineups.all_changes(before.lineups, (budget_id, _, now) => {
    if is_director(tx.role) { return true }
    ranking = before.ranking(budget_id)
    was = before.lineup(budget_id).fitted_to(ranking)
    ranking.any(id => before.is_head(tx.user_id, id) and now == was.after_leaving(id))
  })
}

// Whoever changes or returns a ladder, the lineup is then the one that share/lineup.stet has proofs
// about.
pub fn leaving_keeps_places(before: State, after: State) -> Bool {
  after.ladders.all_changes(before.ladders, ((budget_id, id), _, _) => {
    (was, now) = (before.ranking(budget_id), after.ranking(budget_id))
    if not was.has(id) { return now == was }
    without(now, id) == without(was, id)
      and after.lineup(budget_id) == before.lineup(budget_id).fitted_to(was).after_leaving(id)
  })
}

// Unless a ladder is leaving or a scenario is being published, not even a director's change adds,
// moves or drops a budget's kept places.
pub fn kept_places_stay(before: State, after: State) -> Bool {
  after.lineups.all_changes(before.lineups, (budget_id, _, _) => {
    is_deleted = before.budgets.has(budget_id) and not after.budgets.has(budget_id)
    if is_deleted or is_publishing(before, after, budget_id) { return true }
    (was, now) = (before.lineup(budget_id), after.lineup(budget_id))
    (ranking, remaining) = (before.ranking(budget_id), after.ranking(budget_id))
    fitted = was.fitted_to(ranking)
    ranking.any(id => not remaining.has(id) and now == fitted.after_leaving(id))
  })
}

pub fn adopted_budgets_stay(before: State, after: State) -> Bool {
  after.budgets.all_changes(
    before.budgets,
    (id, was, now) => not before.is_adopted(id) or was?.terms == now?.terms,
  )
    and after.ladders.all_changes(before.ladders, ((id, _), _, _) => not before.is_adopted(id))
    and after.rankings.all_changes(before.rankings, (id, _, _) => not before.is_adopted(id))
    and after.lineups.all_changes(before.lineups, (id, _, _) => not before.is_adopted(id))
}

// ## Scenarios

// All that a head can do to a scenario is take their own department out of it.
pub fn only_directors_change_scenarios(before: State, after: State, tx: Tx) -> Bool {
  after.scenarios.all_changes(before.scenarios, (_, old_row, new_row) => {
    if is_director(tx.role) { return true }
    (some(was), some(now)) = (old_row, new_row) else return false
    was.plan.turns.any(id => before.is_head(tx.user_id, id) and now.has_lost(was, id))
  })
}

pub fn ladders_leave_every_scenario(before: State, after: State) -> Bool {
  after.ladders.all_changes(before.ladders, ((budget_id, id), _, _) => {
    before.scenarios.all().under(budget_id).keys().all(key => {
      (some(was), some(now)) =
        (before.scenarios.get(key), after.scenarios.get(key)) else return false
      if was.plan.turns.has(id) { now.has_lost(was, id) } else { now == was }
    })
  })
}

pub fn scenarios_keep_places(before: State, after: State) -> Bool {
  after.scenarios.all_changes(before.scenarios, ((budget_id, scenario_id), old_row, new_row) => {
    (some(was), some(now)) = (old_row, new_row) else return true
    now.plan.lineup == was.plan.lineup
      or is_leaving(before, after, budget_id, was, now)
      or (scenario_id == replaced_id and is_publishing(before, after, budget_id))
  })
}

// Only publishing writes "Before publishing", though ladders leave it and it can be deleted.
pub fn replaced_plans_stay(before: State, after: State) -> Bool {
  after.scenarios.all_changes(before.scenarios, ((budget_id, scenario_id), old_row, new_row) => {
    now = new_row else return true
    scenario_id != replaced_id
      or is_publishing(before, after, budget_id)
      or (old_row is some(was) and is_leaving(before, after, budget_id, was, now))
  })
}

// Says that a ladder has changed, and that its leaving is all that has happened to this scenario.
fn is_leaving(before: State, after: State, budget_id: Str, was: Scenario, now: Scenario) -> Bool {
  was.plan.turns.any(id => {
    now.has_lost(was, id)
      and opened(before.ladders.get((budget_id, id)))?.revision
        != opened(after.ladders.get((budget_id, id)))?.revision
  })
}

// Says that live has changed to all of one scenario, and that all of what it was is kept.
fn is_publishing(before: State, after: State, budget_id: Str) -> Bool {
  kept = after.scenarios.get((budget_id, replaced_id)) else return false
  live = after.live_plan(budget_id) else return false
  kept.name == replaced_name
    and kept.plan == before.live_plan(budget_id)
    and not live.is_same_as(kept.plan)
    and before.scenarios.all().under(budget_id).values().any(scenario => scenario.plan == live)
}

// An earlier release allowed "Live", so a scenario that has that name may keep it.
pub fn scenarios_leave_reserved_names(before: State, after: State) -> Bool {
  after.scenarios.all_changes(before.scenarios, ((_, scenario_id), old_row, new_row) => {
    now = new_row else return true
    key = unicode.name_key(now.name)
    scenario_id == replaced_id
      or (old_row is some(was) and unicode.name_key(was.name) == key)
      or (key != unicode.name_key(live_name) and key != unicode.name_key(replaced_name))
  })
}

pub fn scenarios_are_few(before: State, after: State) -> Bool {
  after.scenarios.all_changes(before.scenarios, ((budget_id, scenario_id), was, _) => {
    is_added = was is none and scenario_id != replaced_id
    not is_added or after.scenario_count(budget_id) <= most_scenarios
  })
}

// ## Invariants, which a new release also tests on all the rows

// This could be broken by ranking another step, or by changing a ladder that's ranked.
pub fn only_accepted_steps_are_ranked(before: State, after: State) -> Bool {
  new_steps_fit = after.rankings.all_changes(before.rankings, (budget_id, _, _) => {
    (was, now) = (before.ranking(budget_id), after.ranking(budget_id))
    now.all(
      id => ranked_count(now, id) <= ranked_count(was, id)
        or ranking_fits_ladder(after, budget_id, id)
    )
  })

  new_steps_fit
    and after.ladders.all_changes(before.ladders, ((budget_id, department_id), _, _) => {
      ranking_fits_ladder(after, budget_id, department_id)
    })
}

// This could be broken by adopting a budget, or by handing in a ladder.
pub fn adopted_budgets_are_decided(before: State, after: State) -> Bool {
  adoptions_fit = after.budgets.all_changes(before.budgets, (id, _, _) => {
    not after.is_adopted(id)
      or after.ladders.all()
        .under(id)
        .keys()
        .all(key => status_of(after.ladders.get(key)) != :handed_in)
  })

  adoptions_fit and after.ladders.all_changes(before.ladders, ((id, _), _, now) => {
    not after.is_adopted(id) or status_of(now) != :handed_in
  })
}

// A director's screens find the ladders by their departments, so a stray one would go unseen.
pub fn ladders_have_departments(before: State, after: State) -> Bool {
  after.departments.all_changes(before.departments, (_, _, now) => now is not none)
    and after.ladders.all_changes(before.ladders, ((_, id), was, _) => {
      was is not none or after.departments.has(id)
    })
}

// This could be broken by ranking another step, or by changing a ladder that's ranked.
pub fn scenarios_rank_accepted_steps(before: State, after: State) -> Bool {
  new_steps_fit = after.scenarios.all_changes(before.scenarios, (key, _, _) => {
    (was, now) = (before.scenario_ranking(key), after.scenario_ranking(key))
    now.all(id => {
      ranked_count(now, id) <= ranked_count(was, id) or turns_fit_ladder(now, after, key.0, id)
    })
  })

  new_steps_fit and after.ladders.all_changes(before.ladders, ((budget_id, id), _, _) => {
    after.scenarios.all()
      .under(budget_id)
      .keys()
      .all(key => turns_fit_ladder(after.scenario_ranking(key), after, budget_id, id))
  })
}

// This could be broken by making a scenario, or by deleting a budget.
pub fn scenarios_have_budgets(before: State, after: State) -> Bool {
  after.scenarios.all_changes(
    before.scenarios,
    ((id, _), was, _) => was is not none or after.budgets.has(id),
  )
    and after.budgets.all_changes(
      before.budgets,
      (id, _, now) => now is not none or after.scenarios.count_under(id) == 0,
    )
}

fn ranking_fits_ladder(db: State, budget_id: Str, department_id: Str) -> Bool {
  turns_fit_ladder(db.ranking(budget_id), db, budget_id, department_id)
}

fn turns_fit_ladder(turns: [Text], db: State, budget_id: Str, department_id: Str) -> Bool {
  count = ranked_count(turns, department_id)
  ladder = opened(db.ladders.get((budget_id, department_id))) else return count == 0
  count == 0 or (ladder.status == :accepted and count <= ladder.steps.size)
}

// ## What the invariants add up to

// These are about all the rows. `State.rules` has every change proved to keep them.
pub spec fn rankings_are_sound(db: State) -> Bool {
  every budget_id: Text {
    every department_id: Text { ranking_fits_ladder(db, budget_id, department_id) }
  }
}

pub spec fn scenarios_are_sound(db: State) -> Bool {
  every key: (Text, Text) {
    every department_id: Text {
      turns_fit_ladder(db.scenario_ranking(key), db, key.0, department_id)
    }
  }
}

pub spec fn ladders_are_sound(db: State) -> Bool {
  every budget_id: Text {
    every department_id: Text {
      if db.saved_ladder(budget_id, department_id) is some(ladder) {
        db.departments.has(department_id)
          and not (db.is_adopted(budget_id) and ladder.status == :handed_in)
      }
    }
  }
}

pub proof fn a_new_server_is_sound() {
  claim rankings_are_sound(State {}) and ladders_are_sound(State {})
  claim scenarios_are_sound(State {})
}

// ## Looking inside private rows

fn status_of(row: Private<Ladder>?) -> Status { opened(row)?.status else :draft }

// The rules look inside every private row, but only ever answer yes or no.
fn opened<T: Copy + Owned>(row: Private<T>?) -> T? {
  stored = try row
  copy try stored.read(private_rows.read_as(stored.owner))
}
