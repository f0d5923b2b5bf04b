// The form in which a head writes their ladder.
import drafts
import editing { Draft }
import icons { Icon }
import router
import ../../share/steps { Step, level_name, most_steps }
import ../../src/ladders { EarlierLadder, LadderPage }
import ../../src/state { Status }
import ./addresses
import ./labels { money }
import ./ladder_history { History }
import ./layout { Field }
import ./shell { Shell }

view EditorScreen(
  budget_id: Text,
  department_id: Text,
) at "/budgets/{budget_id}/ladders/{department_id}/edit" in Shell {
  live page = await Server.ladders.one(budget_id, department_id)
  live previous = await Server.ladders.previous(budget_id, department_id)

  <title>"Edit the ladder for {@page.ladder.department}"</title>
  <main class="flow">
    <header>
      <hgroup>
        <h1>"The ladder for {@page.ladder.department}"</h1><p>{@page.budget.terms.name}</p>
      </hgroup>
    </header>
    if @page.ladder.may_edit {
      <div class="with-aside">
        <LadderForm page={@page} previous={@previous}/>
        <aside class="stack">
          <hgroup class="card">
            <h2>"The order matters"</h2>
            <p>
              "Start with the least that the department can run on. Put the extras in order of need, since none is funded unless all the steps before it are."
            </p>
          </hgroup>
          <History id={@page.ladder.id} latest={@page.history}/>
        </aside>
      </div>
    } else {
      <p class="empty">"You can't change this ladder."</p>
    }
  </main>
}

view WhatSavingDoes(status: Status?) {
  if status == :accepted {
    <div class="alert warning">
      "This ladder has been accepted. Saving a change takes all of its steps out of the ranking, until you hand it in and it's accepted again."
    </div>
  } else if status == :handed_in {
    <div class="alert">
      "Saving a change takes this ladder back from the director, until you hand it in again."
    </div>
  }
}

view LadderForm(page: LadderPage, previous: EarlierLadder?) {
  live id = page.ladder.id
  var draft =
    Draft.of(page.ladder.steps).preset((edit new) => if new.is_empty() { new.add().id.set(0) })
  live is_blank =
    @draft.all(step => "{step.title.text()}{step.amount.text()}{step.buys.text()}".is_blank())

  <form
    edits={edit @draft}
    key={@id.department_id}
    on.submit={
      await Server.ladders.save(@id, form)
      router.push(addresses.ladder(@id))
    }
  >
    <WhatSavingDoes status={page.ladder.status}/>
    if @is_blank and previous is some(earlier) {
      <div class="alert row">
        "There's a ladder from {earlier.budget_name}."
        <button type="button" class="link" on.click={@draft.set(earlier.steps)}>
          "Start from a copy of it"
        </button>
      </div>
    }
    for level, _ in @draft {
      <StepFields steps={edit @draft} level={level} currency={page.budget.currency}/>
    }
    <drafts.Autosave name="ladder"/>
    <footer>
      <button
        type="button"
        class="add"
        disabled={@draft.size >= most_steps}
        on.click={@draft.add().id.set(Random.below(1 << 50))}
      >
        <Icon name={icons.plus}/>"Add an extra"
      </button>
      <button
        type="button"
        class="ghost"
        on.click={
          form.reset()
          router.push(addresses.ladder(@id))
        }
      >
        "Cancel"
      </button>
      <button class="primary">"Save"</button>
    </footer>
  </form>
}

view StepFields(edit steps: Draft<List<Step>>, level: Size, currency: Str) {
  live name = level_name(level)
  live so_far = @steps[..level + 1].sum(step => Int(step.amount.value() else 0))

  <div class="card stack" role="group" aria-label={@name}>
    <div class="row">
      <span class="level">{@name}</span>
      <output class="end muted number">"{money(@so_far, currency)} in all"</output>
      if level > 0 {
        <div>
          <button
            type="button"
            class="ghost icon small"
            aria-label="Move {@name} earlier"
            disabled={level == 1}
            on.click={@steps.swap(level, level - 1)}
          >
            <Icon name={icons.arrow_up}/>
          </button>
          <button
            type="button"
            class="ghost icon small"
            aria-label="Move {@name} later"
            disabled={level + 1 == @steps.size}
            on.click={@steps.swap(level, level + 1)}
          >
            <Icon name={icons.arrow_down}/>
          </button>
          <button
            type="button"
            class="ghost icon small"
            aria-label="Remove {@name}"
            on.click={_ = @steps.remove(level)}
          >
            <Icon name={icons.x}/>
          </button>
        </div>
      }
    </div>
    <div class="pair">
      <Field label="Name" aria-label="{@name}: name" value={edit @steps[level].title} required/>
      <Field
        label="Amount{if level > 0 { " added" } else { "" }} ({currency})"
        aria-label="{@name}: amount"
        value={edit @steps[level].amount}
        inputmode="numeric"
        required
      />
    </div>
    <div>
      <label>
        "What it buys"
        <textarea
          aria-label="{@name}: what it buys"
          value={edit @steps[level].buys}
          required
        ></textarea>
      </label>
    </div>
  </div>
}
