// Publishing makes a scenario live, and keeps what it replaces.
import calls { Seen }
import server/backend { Staff, User }
import ./access
import ./comparison { Shift }
import ./ranking
import ./scenario { board_for }
import ./state { Budget, Plan, Scenario, ScenarioId, State, Terms, replaced_id, replaced_name }

// What a decision to publish rests on. `revisions` are those of the accepted ladders.
pub data Proposal {
  id: ScenarioId,
  name: Text,
  plan: Plan,
  live: Plan,
  revisions: List<(Text, Int)>,
}

pub data Preview { proposal: Proposal, shift: Shift }

fn proposal_for(db: State, user: User, id: ScenarioId) -> Proposal {
  saved = scenario.find(db, id)
  Proposal {
    id,
    name: saved.name,
    plan: saved.plan,
    live: db.live_plan(id.budget_id) else panic("a scenario has a budget"),
    revisions: ranking.board_of(db, user, id.budget_id).basis().revisions,
  }
}

export query preview(staff: Staff, db: State, id: ScenarioId) -> Preview {
  user = User.of_staff(staff)
  proposal = proposal_for(db, user, id)
  live = ranking.board_of(db, user, id.budget_id)
  shift = comparison.shift_between(live.lines(), board_for(live, proposal.plan).lines())
  Preview { proposal, shift }
}

// allow(mass-assignment): what was seen is only compared.
export mutation publish(staff: Staff, edit db: State, seen: Seen<Proposal>) {
  (user, budget_id) = (User.of_staff(staff), seen.value.id.budget_id)
  budget = access.open_budget(db, user, budget_id)
  proposal = proposal_for(db, user, seen.value.id)
  seen.check_unchanged(
    proposal,
    message: "The scenario, the live budget or a ladder has just changed, so nothing was published. Look again.",
  )

  Plan { total, turns, lineup } = proposal.plan
  db.scenarios.put((budget_id, replaced_id), Scenario { name: replaced_name, plan: proposal.live })
  db.budgets.put(budget_id, Budget { ..budget, terms: Terms { ..budget.terms, total } })
  db.rankings.put(budget_id, turns)
  db.lineups.put(budget_id, lineup)
}
