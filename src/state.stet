// What the server saves. Rows are held in memory, and each change is synced to a log on disk before
// the reply is sent.
import time
import unicode
import server/members
import server/private_rows { Private }
import server/saved_state
import server/store
import ../share/funding { Total }
import ../share/lineup { Lineup }
import ../share/steps { Step, Steps }
import ../share/turns { ranked_count }
import ./roles { Role }
import ./rules

// A form shows the message that follows each `where`.
pub type Name = Text
  where not it.is_blank() and it.char_count() <= 60, "Enter a name of up to 60 characters."

// An invitation's latest link. It's revoked for good once its sender is disabled or demoted.
pub data SentInvitation { sender_id: Text, is_revoked: Bool = false }

// `color` tells a department's steps from the others' in a drawing. A retired department isn't
// asked for any more ladders.
pub data Department { name: Name, head_id: Text?, color: Int, is_retired: Bool = false }

pub data DepartmentIndexes { name: store.Index<Text> }

pub DepartmentIndexes is store.Indexes<Text, Department> {
  fn add_keys(edit self, _id: Text, department: Department) {
    @name.add_unique(unicode.name_key(department.name))
  }
}

pub type Currency = Text
  where it.size == 3 and it.bytes.all(letter => letter is 'A'..='Z'),
    "Enter three capitals, such as USD."

// `due` is the day that ladders are asked for.
pub data Terms { name: Name, total: Total, due: time.Date? = none }

pub data Budget { terms: Terms, currency: Currency, adopted_at: Moment? = none }

// A department has one ladder in each budget.
pub data LadderId { budget_id: Text, department_id: Text }

pub fn LadderId.key(self) -> (Text, Text) { (@budget_id, @department_id) }

pub type Status = draft | handed_in | returned | accepted

pub data Ladder {
  steps: Steps,
  status: Status,
  author_id: Text,                  // whoever last changed the steps
  revision: Int = 0,                // goes up with every change
  reviewed_steps: List<Step> = [],  // as they were when it was last accepted or returned

  // Whoever changed the steps before that. Changing a draft adds no event, so a history can't tell.
  earlier_author_ids: List<Text> = [],
}

pub Ladder is store.Row { removed = ["former_places"] }

pub fn Ladder.with_status(self, status: Status) -> Ladder {
  var next = Ladder { ..self, status, revision: @revision + 1 }
  if status is :accepted | :returned { next.reviewed_steps = @steps }
  next
}

pub fn Ladder.with_steps(self, steps: Steps, author_id: Str) -> Ladder {
  var next = Ladder { ..@with_status(:draft), steps, author_id }
  if not next.has_author(@author_id) { next.earlier_author_ids.push(@author_id) }
  next
}

pub fn Ladder.has_author(self, user_id: Str) -> Bool {
  @author_id == user_id or @earlier_author_ids.has(user_id)
}

pub type Note = Text
  where not it.is_blank() and it.char_count() <= 1_000, "Keep the note to 1,000 characters."

// Someone gave a ladder this status.
pub data Event { status: Status, user_id: Text, at: Moment, note: Note? }

// Finds a ladder's changes and hand-ins by who made them, since a history is too long to search.
pub type EventIndexes { work: store.Index<(Text, Text, Text)> }  // by LadderId.key and user id

pub EventIndexes is store.Indexes<(Text, Text, Text), Private<Event>> {
  fn add_keys(edit self, key: (Text, Text, Text), stored: Private<Event>) {
    event = stored.read_for_index(@work)
    if event.status is :draft | :handed_in { @work.add((key.0, key.1, event.user_id)) }
  }
}

// A total, and the ranking that it funds. The budget's own is called live.
pub data Plan { total: Total, turns: List<Text>, lineup: Lineup }

// Says that these have the same total, ranking and kept places. A lineup is saved as it was when a
// ladder last left, so two that differ may still keep the same places, or none.
pub fn Plan.is_same_as(self, other: Plan) -> Bool {
  // The rules and the code both call this, so only these claims would notice a mistake in it.
  claim if self == other { result }
  claim if result { @total == other.total and @turns == other.turns }

  @total == other.total
    and @turns == other.turns
    and @lineup.fitted_to(@turns).turns == other.lineup.fitted_to(other.turns).turns
}

// Another plan for a budget, which only directors see. Its amounts are those of the ladders.
pub data Scenario { name: Name, plan: Plan }

pub fn Scenario.after_leaving(self, department_id: Str) -> Scenario {
  claim result.has_lost(self, department_id)

  plan = Plan {
    total: @plan.total,
    turns: turns.without(@plan.turns, department_id),
    lineup: @plan.lineup.fitted_to(@plan.turns).after_leaving(department_id),
  }

  Scenario { ..self, plan }
}

// Says that this is `was` with just one ladder taken out, and its places kept as they are for live.
pub fn Scenario.has_lost(self, was: Scenario, department_id: Str) -> Bool {
  not @plan.turns.has(department_id)
    and @name == was.name
    and @plan.total == was.plan.total
    and @plan.turns == turns.without(was.plan.turns, department_id)
    and @plan.lineup == was.plan.lineup.fitted_to(was.plan.turns).after_leaving(department_id)
}

pub data ScenarioId { budget_id: Text, scenario_id: Text }

pub fn ScenarioId.key(self) -> (Text, Text) { (@budget_id, @scenario_id) }

pub data ScenarioIndexes { name: store.Index<(Text, Text)> }  // by budget id and name

pub ScenarioIndexes is store.Indexes<(Text, Text), Scenario> {
  fn add_keys(edit self, key: (Text, Text), scenario: Scenario) {
    @name.add_unique((key.0, unicode.name_key(scenario.name)))
  }
}

pub type Scenarios = store.Table<(Text, Text), Scenario, store.InMemory, ScenarioIndexes>

pub const most_scenarios = 10

// Publishing keeps what was live as a scenario with this id.
pub const replaced_id = "replaced"

// A private row's owner is its department, so that it passes from one head to the next.
pub type State {
  // By user id. Show these to others, and not email addresses.
  pub names: store.Table<Text, Name> = store.Table(),
  pub departments: store.Table<Text, Department, store.InMemory, DepartmentIndexes> = store.Table(),
  pub budgets: store.Table<Text, Budget> = store.Table(),
  pub rankings: store.Table<Text, List<Text>> = store.Table(),              // each budget's turns
  pub ladders: store.Table<(Text, Text), Private<Ladder>> = store.Table(),  // by LadderId.key

  // By LadderId.key and the event's id.
  pub history: store.Table<(Text, Text, Text), Private<Event>, store.InMemory, EventIndexes> =
    store.Table(),

  // By budget id. These keep the places of the ladders that have left the rankings.
  pub lineups: store.Table<Text, Lineup> = store.Table(),

  pub scenarios: Scenarios = store.Table(),  // by ScenarioId.key

  // Those that haven't been accepted, by user id. Releases before saved/0009 didn't record theirs.
  pub invitations: store.Table<Text, SentInvitation> = store.Table(),
}

pub State is store.Tables

pub fn State.is_head(self, user_id: Str, department_id: Str) -> Bool {
  // The rules and the code both call this, so only this claim would notice a mistake in it.
  claim result
    == (@departments.row(department_id) is some(department)
      and department.head_id is some(head_id)
      and head_id == user_id)

  @departments.get(department_id)?.head_id == user_id
}

pub fn State.is_adopted(self, budget_id: Str) -> Bool {
  claim result == (@budgets.row(budget_id) is some(budget) and budget.adopted_at is not none)

  @budgets.get(budget_id)?.adopted_at is not none
}

pub fn State.ranking(self, budget_id: Str) -> List<Text> {
  claim if @rankings.row(budget_id) is some(saved) { result == saved } else { result.is_empty() }

  @rankings.get(budget_id) else []
}

// The ladder that's saved, whoever may see it. Only a claim can call this.
pub spec fn State.saved_ladder(self, budget_id: Str, department_id: Str) -> Ladder? {
  stored = try @ladders.row((budget_id, department_id))
  copy try stored.read(private_rows.read_as(stored.owner))
}

// Says that the user changed this ladder or handed it in, anywhere in its history.
pub fn State.history_shows_work(self, user_id: Str, budget_id: Str, department_id: Str) -> Bool {
  // The rules and the code both call this, so only this claim would notice a mistake in it.
  claim result == any event_id: Text {
    @history.row((budget_id, department_id, event_id)) is some(stored)
      and stored.read(private_rows.read_as(stored.owner)) is some(event)
      and event.user_id == user_id
      and event.status is :draft | :handed_in
  }

  @history.count_by(it => it.work, (budget_id, department_id, user_id)) > 0
}

// Says that a ladder has been given this status, and that `before` had the revision that was seen.
pub spec fn State.gave_status(
  self,
  before: State,
  id: LadderId,
  seen: Int,
  status: Status,
) -> Bool {
  before.saved_ladder(id.budget_id, id.department_id) is some(was)
    and @saved_ladder(id.budget_id, id.department_id) is some(now)
    and was.revision == seen
    and now.steps == was.steps
    and now.status == status
}

// The step that a place stands for: the first of its ladder that no earlier turn has taken.
pub spec fn State.ranked_step(self, budget_id: Str, place: Int) -> Step? {
  ranking = @ranking(budget_id)
  id = try ranking.get(place)
  (try @saved_ladder(budget_id, id)).steps.get(ranking[..place].count(it => it == id))
}

pub spec fn State.ranked_amounts(self, budget_id: Str) -> [Int] {
  range_list(0, @ranking(budget_id).size)
    .map(place => @ranked_step(budget_id, place)?.amount else 0)
}

// Rearranging the ranking leaves this as it was, so undoing a change loses no ladder's places.
pub fn State.lineup(self, budget_id: Str) -> Lineup {
  claim if @lineups.row(budget_id) is some(saved) { result == saved } else { result.out.is_empty() }

  @lineups.get(budget_id) else Lineup { turns: @ranking(budget_id) }
}

pub fn State.live_plan(self, budget_id: Str) -> Plan? {
  // The rules and the code both call this, so only these claims would notice a mistake in it.
  claim result?.total == @budgets.row(budget_id)?.terms.total
  claim if result is some(live) {
    live.turns == @ranking(budget_id) and live.lineup == @lineup(budget_id)
  }

  total = (try @budgets.get(budget_id)).terms.total
  Plan { total, turns: @ranking(budget_id), lineup: @lineup(budget_id) }
}

pub fn State.scenario_ranking(self, key: (Text, Text)) -> List<Text> {
  claim if @scenarios.row(key) is some(saved) {
    result == saved.plan.turns
  } else {
    result.is_empty()
  }

  @scenarios.get(key)?.plan.turns else []
}

// "Before publishing" doesn't count.
pub fn State.scenario_count(self, budget_id: Str) -> Int {
  @scenarios.count_under(budget_id) - if @scenarios.has((budget_id, replaced_id)) { 1 } else { 0 }
}

// Every change to a ladder takes its steps out of the ranking, and out of each scenario's. Their
// lineups keep the places.
pub fn State.put_ladder(edit self, id: LadderId, take ladder: Ladder) {
  claim @saved_ladder(id.budget_id, id.department_id) == ladder
  claim @ladders.differs_only_at(old @ladders, id.key())

  // None of this budget's scenarios has the ladder now, and no scenario gains a step.
  claim every key: (Text, Text) {
    key.0 != id.budget_id or ranked_count(@scenario_ranking(key), id.department_id) == 0
  }

  claim every key: (Text, Text) {
    every other: Text {
      ranked_count(@scenario_ranking(key), other)
        <= ranked_count((old self).scenario_ranking(key), other)
    }
  }

  ranking = @ranking(id.budget_id)
  if ranking.has(id.department_id) {
    lineup = @lineup(id.budget_id).fitted_to(ranking)
    @lineups.put(id.budget_id, lineup.after_leaving(id.department_id))
    @rankings.put(id.budget_id, turns.without(ranking, id.department_id))
  }

  leave_scenarios(edit @scenarios, id)
  @ladders.put(id.key(), Private(id.department_id, ladder))
}

fn leave_scenarios(edit scenarios: Scenarios, id: LadderId) {
  claim every key: (Text, Text) {
    match ((old scenarios).row(key), scenarios.row(key)) {
      (some(was), some(now)) if key.0 == id.budget_id and was.plan.turns.has(id.department_id) =>
        now.has_lost(was, id.department_id)
      (was, now) => identical(now, was)
    }
  }

  keys = scenarios.all().under(id.budget_id).keys()
  for done, key in keys {
    invariant every other: (Text, Text) {
      match ((old scenarios).row(other), scenarios.row(other)) {
        (some(was), some(now))
          if keys[..done].has(other) and was.plan.turns.has(id.department_id) =>
            now.has_lost(was, id.department_id)
        (was, now) => identical(now, was)
      }
    }

    scenario = scenarios.get(key) else never
    if scenario.plan.turns.has(id.department_id) {
      scenarios.put(key, scenario.after_leaving(id.department_id))
    }
  }
}

pub const database = saved_state.Database<State>.new()

// Users sign in with an email address that they've shown is theirs. Their session is in a cookie.
pub const store_options: saved_state.Options = saved_state.Options {
  members: members.Options {
    token_transport: :cookie,
    names: :confirmed_emails,
    top_role: Role.director.rank(),  // A director who leaves can be removed by another.
  },
}

pub State is saved_state.Stored {
  keeps_members = true
  keeps_jobs = true
  staff_role = Role.director.rank()  // The lowest rank for an export that takes `Staff`.

  // This runs after every change, whichever mutation or job made it. If a rule is broken,
  // nothing is saved. `proved require` has `stet prove` show that no mutation breaks it.
  fn rules(before: State, after: State, edit tx: saved_state.Tx) {
    // A new table won't compile until it's listed here, as a reminder to give it a rule.
    State {
      names: _,
      departments: _,
      budgets: _,
      rankings: _,
      ladders: _,
      history: _,
      lineups: _,
      scenarios: _,
      invitations: _,
    } = after

    tx.guard_rule(
      "only a director sets someone else's name",
      rules.names_are_own(before, after, tx),
    )

    tx.guard_rule(
      "an invitation is revoked unless its sender is still a director",
      rules.invitations_have_senders(after, tx),
    )

    set_up = tx.keeps_rule(
      "only a director changes a department or a budget",
      rules.only_directors_set_up(before, after, tx),
    )
    proved require set_up

    heads = tx.keeps_rule(
      "nobody names themselves a head",
      rules.heads_are_named_by_others(before, after, tx),
    )
    proved require heads

    currency = tx.keeps_rule("a budget keeps its currency", rules.currency_stays(before, after))
    proved require currency

    in_use = tx.keeps_rule(
      "a budget that has ladders isn't deleted",
      rules.ladders_keep_their_budget(before, after),
    )
    proved require in_use

    writing = tx.keeps_rule(
      "only its head changes a ladder's steps, which makes it a draft",
      rules.only_heads_write(before, after, tx),
    )
    proved require writing

    handing_in =
      tx.keeps_rule("only its head hands a ladder in", rules.only_heads_hand_in(before, after, tx))
    proved require handing_in

    taking_back = tx.keeps_rule(
      "only its head makes a ladder a draft again",
      rules.only_heads_take_back(before, after, tx),
    )
    proved require taking_back

    deciding = tx.keeps_rule(
      "only a director decides on a ladder, and never accepts their own",
      rules.only_directors_decide(before, after, tx),
    )
    proved require deciding

    authors = tx.keeps_rule(
      "a ladder remembers just those who have changed its steps",
      rules.authors_are_remembered(before, after),
    )
    proved require authors

    reviewed = tx.keeps_rule(
      "a ladder remembers the steps that were last decided on",
      rules.reviewed_steps_are_true(before, after),
    )
    proved require reviewed

    revisions =
      tx.keeps_rule("a changed ladder has a later revision", rules.revisions_go_up(before, after))
    proved require revisions

    history = tx.keeps_rule("history is never rewritten", rules.history_stays(before, after))
    proved require history

    recorded = tx.keeps_rule(
      "each change of a ladder's status is in its history",
      rules.status_changes_are_recorded(before, after),
    )
    proved require recorded

    events = tx.keeps_rule(
      "an event says what happened, who did it and when",
      rules.new_events_are_true(before, after, tx),
    )
    proved require events

    ranking =
      tx.keeps_rule("only a director ranks steps", rules.only_directors_rank(before, after, tx))
    proved require ranking

    places = tx.keeps_rule(
      "a head changes no ladder's kept places",
      rules.heads_leave_places_alone(before, after, tx),
    )
    proved require places

    leaving = tx.keeps_rule(
      "a ladder that leaves has its places kept, and moves no other's steps",
      rules.leaving_keeps_places(before, after),
    )
    proved require leaving

    kept = tx.keeps_rule(
      "kept places only change when a ladder leaves, or by publishing",
      rules.kept_places_stay(before, after),
    )
    proved require kept

    adopted =
      tx.keeps_rule("an adopted budget doesn't change", rules.adopted_budgets_stay(before, after))
    proved require adopted

    trying = tx.keeps_rule(
      "only a director changes a scenario",
      rules.only_directors_change_scenarios(before, after, tx),
    )
    proved require trying

    everywhere = tx.keeps_rule(
      "a ladder leaves every scenario, and has its places kept in each",
      rules.ladders_leave_every_scenario(before, after),
    )
    proved require everywhere

    own_places = tx.keeps_rule(
      "a scenario's kept places only change when a ladder leaves it",
      rules.scenarios_keep_places(before, after),
    )
    proved require own_places

    replaced = tx.keeps_rule(
      "what publishing replaced is kept as it was",
      rules.replaced_plans_stay(before, after),
    )
    proved require replaced

    named = tx.keeps_rule(
      "no scenario is given one of the app's own names",
      rules.scenarios_leave_reserved_names(before, after),
    )
    proved require named

    few = tx.keeps_rule(
      "a budget has ten scenarios at most",
      rules.scenarios_are_few(before, after),
    )
    proved require few

    if not tx.skips_proof {
      proved require if rules.rankings_are_sound(before) { rules.rankings_are_sound(after) }
      proved require if rules.scenarios_are_sound(before) { rules.scenarios_are_sound(after) }
      proved require if rules.ladders_are_sound(before) { rules.ladders_are_sound(after) }
    }
  }

  // These are rules too, and a new release also tests them on all the rows that it starts with.
  fn invariants(before: State, after: State, edit checks: saved_state.Checks) {
    ranked = checks.keeps_rule(
      "only the steps of accepted ladders are ranked",
      rules.only_accepted_steps_are_ranked(before, after),
    )
    proved require ranked

    decided = checks.keeps_rule(
      "an adopted budget has no ladder awaiting a decision",
      rules.adopted_budgets_are_decided(before, after),
    )
    proved require decided

    departments = checks.keeps_rule(
      "a ladder has a department, which is never deleted",
      rules.ladders_have_departments(before, after),
    )
    proved require departments

    tried = checks.keeps_rule(
      "a scenario ranks only the steps of accepted ladders",
      rules.scenarios_rank_accepted_steps(before, after),
    )
    proved require tried

    budgets =
      checks.keeps_rule("a scenario has a budget", rules.scenarios_have_budgets(before, after))
    proved require budgets
  }
}
