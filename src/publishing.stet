// Publishing makes a scenario live, and keeps what it replaces.
import calls { Seen }
import server/backend { Staff, User }
import ../share/board { Basis, Board }
import ../share/plan_names { replaced_name }
import ./access
import ./comparison { Shift }
import ./ranking
import ./scenario { board_for }
import ./state { Budget, Plan, Scenario, ScenarioId, State, Terms, replaced_id }

// What a decision to publish rests on. It's refused if any of this has changed meanwhile.
pub data Proposal { id: ScenarioId, name: Text, scenario: Basis, live: Basis }

pub data Preview { proposal: Proposal, shift: Shift }

fn Proposal.new(id: ScenarioId, saved: Scenario, live: Board) -> Proposal {
  Proposal {
    id,
    name: saved.name,
    scenario: board_for(live, saved.plan).basis(),
    live: live.basis(),
  }
}

export query preview(staff: Staff, db: State, id: ScenarioId) -> Preview {
  (saved, live) = (scenario.find(db, id), ranking.board_of(db, User.of_staff(staff), id.budget_id))
  Preview {
    proposal: Proposal(id, saved, live),
    shift: comparison.shift_between(live.lines(), board_for(live, saved.plan).lines()),
  }
}

export mutation publish(staff: Staff, edit db: State, seen: Seen<Proposal>) {
  spec budget_id = seen.value.id.budget_id

  // Live was as the director saw it, and is now as they saw the scenario, with the same ladders.
  claim if succeeds { ranking.is_current(seen.value.live, old db, budget_id) }
  claim if succeeds { ranking.is_current(seen.value.scenario, db, budget_id) }
  claim if succeeds { identical(db.ladders, (old db).ladders) }

  // Live is all of the scenario, and what it was is kept. No other scenario changes.
  claim if succeeds {
    (old db).scenarios.row(seen.value.id.key()) is some(published)
      and db.live_plan(budget_id) == published.plan
  }

  claim if succeeds {
    db.scenarios.row((budget_id, replaced_id)) is some(kept)
      and kept.plan == (old db).live_plan(budget_id)
      and db.scenarios.differs_only_at((old db).scenarios, (budget_id, replaced_id))
  }

  // So publishing it again finds it live already, and that leaves "Before publishing" alone.
  claim if (old db).scenarios.row(seen.value.id.key())?.plan == (old db).live_plan(budget_id) {
    fails and identical(db, old db)
  }

  (user, id) = (User.of_staff(staff), seen.value.id)
  (budget, saved) = (access.open_budget(db, user, id.budget_id), scenario.find(db, id))
  replaced = Scenario { name: replaced_name, plan: db.live_plan(id.budget_id) else never }

  // This comes first, so that a director is told at once if another has just published it.
  if saved.plan.is_same_as(replaced.plan) {
    fail calls.invalid("This scenario is already the same as live, so nothing was published.")
      .with_code("already_live")
  }

  seen.check_unchanged(
    Proposal(id, saved, ranking.board_of(db, user, id.budget_id)),
    message: "The scenario, the live budget or a ladder has just changed, so nothing was published. Look again.",
  )

  Plan { total, turns, lineup } = saved.plan

  // No saved ranking fails these, but the rules are proved for any rows at all.
  ranking.check_rankable(db, user, id.budget_id, turns)
  ranking.check_rankable(db, user, id.budget_id, replaced.plan.turns)

  db.scenarios.put((id.budget_id, replaced_id), replaced)
  db.budgets.put(id.budget_id, Budget { ..budget, terms: Terms { ..budget.terms, total } })
  db.rankings.put(id.budget_id, turns)
  db.lineups.put(id.budget_id, lineup)
}
