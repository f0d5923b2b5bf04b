// Names each rule in ../rules.stet, in the same order, and has the store run it.
part of state

pub State is saved_state.Stored {
  keeps_members = true
  keeps_jobs = true
  staff_role = Role.director.rank()  // The lowest rank for an export that takes `Staff`.

  // This runs after every change, whichever mutation or job made it. If a rule is broken,
  // nothing is saved. `proved require` has `stet prove` show that no mutation breaks it.
  fn rules(before: State, after: State, edit tx: saved_state.Tx) {
    // A new table won't compile until it's listed here, as a reminder to give it a rule.
    State {
      names: _,
      departments: _,
      budgets: _,
      rankings: _,
      ladders: _,
      history: _,
      lineups: _,
      scenarios: _,
      invitations: _,
    } = after

    // ## People, departments and budgets

    tx.guard_rule(
      "only a director sets someone else's name",
      rules.names_are_own(before, after, tx),
    )

    tx.guard_rule(
      "an invitation is revoked unless its sender is still a director",
      rules.invitations_have_senders(after, tx),
    )

    set_up = tx.keeps_rule(
      "only a director changes a department or a budget",
      rules.only_directors_set_up(before, after, tx),
    )
    proved require set_up

    heads = tx.keeps_rule(
      "nobody names themselves a head",
      rules.heads_are_named_by_others(before, after, tx),
    )
    proved require heads

    currency = tx.keeps_rule("a budget keeps its currency", rules.currency_stays(before, after))
    proved require currency

    in_use = tx.keeps_rule(
      "a budget that has ladders isn't deleted",
      rules.ladders_keep_their_budget(before, after),
    )
    proved require in_use

    // ## Ladders

    writing = tx.keeps_rule(
      "only its head changes a ladder's steps, which makes it a draft",
      rules.only_heads_write(before, after, tx),
    )
    proved require writing

    handing_in =
      tx.keeps_rule("only its head hands a ladder in", rules.only_heads_hand_in(before, after, tx))
    proved require handing_in

    taking_back = tx.keeps_rule(
      "only its head makes a ladder a draft again",
      rules.only_heads_take_back(before, after, tx),
    )
    proved require taking_back

    deciding = tx.keeps_rule(
      "only a director decides on a ladder, and never accepts their own",
      rules.only_directors_decide(before, after, tx),
    )
    proved require deciding

    authors = tx.keeps_rule(
      "a ladder remembers just those who have changed its steps",
      rules.authors_are_remembered(before, after),
    )
    proved require authors

    reviewed = tx.keeps_rule(
      "a ladder remembers the steps that were last decided on",
      rules.reviewed_steps_are_true(before, after),
    )
    proved require reviewed

    revisions =
      tx.keeps_rule("a changed ladder has a later revision", rules.revisions_go_up(before, after))
    proved require revisions

    // ## History

    history = tx.keeps_rule("history is never rewritten", rules.history_stays(before, after))
    proved require history

    recorded = tx.keeps_rule(
      "each change of a ladder's status is in its history",
      rules.status_changes_are_recorded(before, after),
    )
    proved require recorded

    events = tx.keeps_rule(
      "an event says what happened, who did it and when",
      rules.new_events_are_true(before, after, tx),
    )
    proved require events

    // ## The ranking

    ranking =
      tx.keeps_rule("only a director ranks steps", rules.only_directors_rank(before, after, tx))
    proved require ranking

    places = tx.keeps_rule(
      "a head changes no ladder's kept places",
      rules.heads_leave_places_alone(before, after, tx),
    )
    proved require places

    leaving = tx.keeps_rule(
      "a ladder that leaves has its places kept, and moves no other's steps",
      rules.leaving_keeps_places(before, after),
    )
    proved require leaving

    kept = tx.keeps_rule(
      "kept places only change when a ladder leaves, or by publishing",
      rules.kept_places_stay(before, after),
    )
    proved require kept

    adopted =
      tx.keeps_rule("an adopted budget doesn't change", rules.adopted_budgets_stay(before, after))
    proved require adopted

    // ## Scenarios

    trying = tx.keeps_rule(
      "only a director changes a scenario",
      rules.only_directors_change_scenarios(before, after, tx),
    )
    proved require trying

    everywhere = tx.keeps_rule(
      "a ladder leaves every scenario, and has its places kept in each",
      rules.ladders_leave_every_scenario(before, after),
    )
    proved require everywhere

    own_places = tx.keeps_rule(
      "a scenario's kept places only change when a ladder leaves it",
      rules.scenarios_keep_places(before, after),
    )
    proved require own_places

    replaced = tx.keeps_rule(
      "what publishing replaced is kept as it was",
      rules.replaced_plans_stay(before, after),
    )
    proved require replaced

    named = tx.keeps_rule(
      "no scenario is given one of the app's own names",
      rules.scenarios_leave_reserved_names(before, after),
    )
    proved require named

    few = tx.keeps_rule(
      "a budget has ten scenarios at most",
      rules.scenarios_are_few(before, after),
    )
    proved require few

    if not tx.skips_proof {
      proved require if rules.rankings_are_sound(before) { rules.rankings_are_sound(after) }
      proved require if rules.scenarios_are_sound(before) { rules.scenarios_are_sound(after) }
      proved require if rules.ladders_are_sound(before) { rules.ladders_are_sound(after) }
    }
  }

  // These are rules too, and a new release also tests them on all the rows that it starts with.
  fn invariants(before: State, after: State, edit checks: saved_state.Checks) {
    ranked = checks.keeps_rule(
      "only the steps of accepted ladders are ranked",
      rules.only_accepted_steps_are_ranked(before, after),
    )
    proved require ranked

    decided = checks.keeps_rule(
      "an adopted budget has no ladder awaiting a decision",
      rules.adopted_budgets_are_decided(before, after),
    )
    proved require decided

    departments = checks.keeps_rule(
      "a ladder has a department, which is never deleted",
      rules.ladders_have_departments(before, after),
    )
    proved require departments

    tried = checks.keeps_rule(
      "a scenario ranks only the steps of accepted ladders",
      rules.scenarios_rank_accepted_steps(before, after),
    )
    proved require tried

    budgets =
      checks.keeps_rule("a scenario has a budget", rules.scenarios_have_budgets(before, after))
    proved require budgets
  }
}
