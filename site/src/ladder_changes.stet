// What the head has changed since a director last decided on their ladder.
import ../../share/steps { Step }
import ./labels { money }

pub view LadderChanges(before: [Step], after: [Step], currency: Str) {
  <div class="alert changes">
    <div>
      if before == after {
        "No step has changed since the last decision."
      } else {
        <strong>"Since the last decision"</strong>
        <ul>
          for i, change in changes(before, after, currency) key i { <li>{change}</li> }
        </ul>
      }
    </div>
  </div>
}

fn changes(before: [Step], after: [Step], currency: Str) -> List<Text> {
  var found = List<Text>()
  for step in after {
    amount = money(step.amount, currency)
    earlier = before.first_where(it => it.id == step.id) else {
      found.push("“{step.title}” was added, at {amount}.")
      continue
    }

    if earlier.amount != step.amount {
      found.push("“{step.title}” went from {money(earlier.amount, currency)} to {amount}.")
    }

    if earlier.title != step.title { found.push("“{step.title}” was called “{earlier.title}”.") }
    if earlier.buys != step.buys { found.push("“{step.title}” used to say: {earlier.buys}") }
  }

  for step in before {
    if not has_step(after, step.id) { found.push("“{step.title}” was removed.") }
  }

  if shared_ids(before, after) != shared_ids(after, before) {
    found.push("The steps are in a new order.")
  }

  found
}

fn has_step(steps: [Step], id: Int) -> Bool { steps.any(step => step.id == id) }

fn shared_ids(steps: [Step], others: [Step]) -> List<Int> {
  steps.map(step => step.id).filter(id => has_step(others, id))
}
