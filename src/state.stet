// What the server saves. Rows are held in memory, and each change is synced to a log on disk before
// the reply is sent.
import time
import unicode
import server/members
import server/saved_state
import server/store
import ../share/funding { Total }
import ./roles { Role }
import ./rules

// A form shows the message that follows each `where`.
pub type Name = Text
  where not it.is_blank() and it.char_count() <= 60, "Enter a name of up to 60 characters."

// `color` tells a department's steps from the others' in a drawing. A retired department isn't
// asked for any more ladders.
pub data Department { name: Name, head_id: Text?, color: Int, is_retired: Bool = false }

pub data DepartmentIndexes { name: store.Index<Text> }

pub DepartmentIndexes is store.Indexes<Text, Department> {
  fn add_keys(edit self, _id: Text, department: Department) {
    @name.add_unique(unicode.name_key(department.name))
  }
}

pub type Currency = Text
  where it.size == 3 and it.bytes.all(letter => letter is 'A'..='Z'),
    "Enter three capitals, such as USD."

// `due` is the day that ladders are asked for.
pub data Terms { name: Name, total: Total, due: time.Date? = none }

pub data Budget { terms: Terms, currency: Currency }

pub type State {
  // By user id. Show these to others, and not email addresses.
  pub names: store.Table<Text, Name> = store.Table(),
  pub departments: store.Table<Text, Department, store.InMemory, DepartmentIndexes> = store.Table(),
  pub budgets: store.Table<Text, Budget> = store.Table(),
}

pub State is store.Tables

pub const database = saved_state.Database<State>.new()

// Users sign in with an email address that they've shown is theirs. Their session is in a cookie.
pub const store_options: saved_state.Options = saved_state.Options {
  members: members.Options {
    token_transport: :cookie,
    names: :confirmed_emails,
    top_role: Role.director.rank(),  // A director who leaves can be removed by another.
  },
}

pub State is saved_state.Stored {
  keeps_members = true
  keeps_jobs = true
  staff_role = Role.director.rank()  // The lowest rank for an export that takes `Staff`.

  // This runs after every change, whichever mutation, job or sign-up made it. If a rule is broken,
  // nothing is saved. `proved require` has `stet prove` show that no mutation breaks it.
  fn rules(before: State, after: State, edit tx: saved_state.Tx) {
    // A new table won't compile until it's listed here, as a reminder to give it a rule.
    State { names: _, departments: _, budgets: _ } = after

    tx.guard_rule(
      "only a director sets someone else's name",
      rules.names_are_own(before, after, tx),
    )

    set_up = tx.keeps_rule(
      "only a director changes a department or a budget",
      rules.only_directors_set_up(before, after, tx),
    )
    proved require set_up

    heads = tx.keeps_rule(
      "nobody names themselves a head",
      rules.heads_are_named_by_others(before, after, tx),
    )
    proved require heads

    currency = tx.keeps_rule("a budget keeps its currency", rules.currency_stays(before, after))
    proved require currency
  }
}
