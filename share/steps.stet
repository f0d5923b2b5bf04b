// What a department asks for.
import ./funding { Amount }

pub const most_steps = 20

pub type Title = Text
  where not it.is_blank() and it.char_count() <= 80, "Give the step a name of up to 80 characters."

pub type Description = Text
  where not it.is_blank() and it.char_count() <= 1_000,
    "Say what it buys, in up to 1,000 characters."

// `amount` is what the step adds to those below it. `id` stays with a step as it's edited or moved.
pub data Step { key id: Int, title: Title, amount: Amount, buys: Description }

// The first is the least that the department can run on, and the rest are extras in order of need.
pub type Steps = List<Step>
  where 1 <= it.size <= most_steps and have_own_ids(it),
    "A ladder has from 1 to 20 different steps."

pub fn have_own_ids(steps: [Step]) -> Bool {
  steps.all(step => steps.count(other => other.id == step.id) == 1)
}

pub fn cost(steps: [Step]) -> Int { steps.sum(step => Int(step.amount)) }

pub fn level_name(level: Int) -> Text {
  if level == 0 { "Minimum" } else { "Extra {level}" }
}
