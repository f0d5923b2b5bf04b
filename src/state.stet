// What the server saves. Rows are held in memory, and each change is synced to a log on disk before
// the reply is sent. This file has the saved types, and its parts in state/ work on them.
import time
import unicode
import server/members
import server/private_rows { Private }
import server/saved_state
import server/store
import ../share/funding { Total }
import ../share/lineup { Lineup }
import ../share/steps { Step, Steps }
import ../share/turns { ranked_count }
import ./roles { Role }
import ./rules

part state/authors, state/leaving, state/lookups, state/rule_list, state/specs

// A form shows the message that follows each `where`.
pub type Name = Text
  where not it.is_blank() and it.char_count() <= 60, "Enter a name of up to 60 characters."

// An invitation's latest link. It's revoked for good once its sender is disabled or demoted.
pub data SentInvitation { sender_id: Text, is_revoked: Bool = false }

// `color` tells a department's steps from the others' in a drawing. A retired department isn't
// asked for any more ladders.
pub data Department { name: Name, head_id: Text?, color: Int, is_retired: Bool = false }

pub data DepartmentIndexes { name: store.Index<Text> }

pub DepartmentIndexes is store.Indexes<Text, Department> {
  fn add_keys(edit self, _id: Text, department: Department) {
    @name.add_unique(unicode.name_key(department.name))
  }
}

pub type Currency = Text
  where it.size == 3 and it.bytes.all(letter => letter is 'A'..='Z'),
    "Enter three capitals, such as USD."

// `due` is the day that ladders are asked for.
pub data Terms { name: Name, total: Total, due: time.Date? = none }

pub data Budget { terms: Terms, currency: Currency, adopted_at: Moment? = none }

// A department has one ladder in each budget.
pub data LadderId { budget_id: Text, department_id: Text }

pub fn LadderId.key(self) -> (Text, Text) { (@budget_id, @department_id) }

pub type Status = draft | handed_in | returned | accepted

pub data Ladder {
  steps: Steps,
  status: Status,
  author_id: Text,                  // whoever last changed the steps
  revision: Int = 0,                // goes up with every change
  reviewed_steps: List<Step> = [],  // as they were when it was last accepted or returned

  // Whoever changed the steps before `author_id` did. state/authors.stet says why that's kept.
  earlier_author_ids: List<Text> = [],
}

pub Ladder is store.Row { removed = ["former_places"] }

pub fn Ladder.with_status(self, status: Status) -> Ladder {
  var next = Ladder { ..self, status, revision: @revision + 1 }
  if status is :accepted | :returned { next.reviewed_steps = @steps }
  next
}

pub type Note = Text
  where not it.is_blank() and it.char_count() <= 1_000, "Keep the note to 1,000 characters."

// Someone gave a ladder this status.
pub data Event { status: Status, user_id: Text, at: Moment, note: Note? }

// Finds a ladder's changes and hand-ins by who made them, since a history is too long to search.
pub type EventIndexes { work: store.Index<(Text, Text, Text)> }  // by LadderId.key and user id

pub EventIndexes is store.Indexes<(Text, Text, Text), Private<Event>> {
  fn add_keys(edit self, key: (Text, Text, Text), stored: Private<Event>) {
    event = stored.read_for_index(@work)
    if event.status is :draft | :handed_in { @work.add((key.0, key.1, event.user_id)) }
  }
}

// A total, and the ranking that it funds. The budget's own is called live.
pub data Plan { total: Total, turns: List<Text>, lineup: Lineup }

// Says that these have the same total, ranking and kept places. A lineup is saved as it was when a
// ladder last left, so two that differ may still keep the same places, or none.
pub fn Plan.is_same_as(self, other: Plan) -> Bool {
  // The rules and the code both call this, so only these claims would notice a mistake in it.
  claim if self == other { result }
  claim if result { @total == other.total and @turns == other.turns }

  @total == other.total
    and @turns == other.turns
    and @lineup.fitted_to(@turns).turns == other.lineup.fitted_to(other.turns).turns
}

// Another plan for a budget, which only directors see. Its amounts are those of the ladders.
pub data Scenario { name: Name, plan: Plan }

pub data ScenarioId { budget_id: Text, scenario_id: Text }

pub fn ScenarioId.key(self) -> (Text, Text) { (@budget_id, @scenario_id) }

pub data ScenarioIndexes { name: store.Index<(Text, Text)> }  // by budget id and name

pub ScenarioIndexes is store.Indexes<(Text, Text), Scenario> {
  fn add_keys(edit self, key: (Text, Text), scenario: Scenario) {
    @name.add_unique((key.0, unicode.name_key(scenario.name)))
  }
}

pub type Scenarios = store.Table<(Text, Text), Scenario, store.InMemory, ScenarioIndexes>

pub const most_scenarios = 10

// Publishing keeps what was live as a scenario with this id.
pub const replaced_id = "replaced"

// A private row's owner is its department, so that it passes from one head to the next.
pub type State {
  // By user id. Show these to others, and not email addresses.
  pub names: store.Table<Text, Name> = store.Table(),
  pub departments: store.Table<Text, Department, store.InMemory, DepartmentIndexes> = store.Table(),
  pub budgets: store.Table<Text, Budget> = store.Table(),
  pub rankings: store.Table<Text, List<Text>> = store.Table(),              // each budget's turns
  pub ladders: store.Table<(Text, Text), Private<Ladder>> = store.Table(),  // by LadderId.key

  // By LadderId.key and the event's id.
  pub history: store.Table<(Text, Text, Text), Private<Event>, store.InMemory, EventIndexes> =
    store.Table(),

  // By budget id. These keep the places of the ladders that have left the rankings.
  pub lineups: store.Table<Text, Lineup> = store.Table(),

  pub scenarios: Scenarios = store.Table(),  // by ScenarioId.key

  // Those that haven't been accepted, by user id. Releases before saved/0009 didn't record theirs.
  pub invitations: store.Table<Text, SentInvitation> = store.Table(),
}

pub State is store.Tables

pub const database = saved_state.Database<State>.new()

// Users sign in with an email address that they've shown is theirs. Their session is in a cookie.
pub const store_options: saved_state.Options = saved_state.Options {
  members: members.Options {
    token_transport: :cookie,
    names: :confirmed_emails,
    top_role: Role.director.rank(),  // A director who leaves can be removed by another.
  },
}
