// One department's ladder, for its head or a director.
import calls
import icons { Icon }
import locale
import ../../src/budgets { ShownBudget }
import ../../src/ladders { ShownLadder }
import ./addresses
import ./labels { DueDate, StatusBadge, color_class, is_awaited, money }
import ./ladder_changes { LadderChanges }
import ./ladder_decisions { HandInForm, ReviewForm }
import ./ladder_figures { LadderFigures }
import ./ladder_history { History }
import ./ladder_steps { LadderSteps }
import ./shell { Shell }

view LadderScreen(
  budget_id: Text,
  department_id: Text,
) at "/budgets/{budget_id}/ladders/{department_id}" in Shell {
  live page = await Server.ladders.one(budget_id, department_id)
  live ladder = @page.ladder
  live budget = @page.budget

  // The forms come and go with the ladder's status, so a decision of their own would miss changes.
  live decision = calls.deciding_on(@ladder.revision)

  <title>"{@ladder.department}, {@budget.terms.name}"</title>
  <main class="flow {color_class(@ladder.color)}">
    <header>
      <hgroup>
        <h1>"{@ladder.department} " <StatusBadge status={@ladder.status}/></h1>
        <p>
          "{@budget.terms.name} · {@ladder.head_name else "No head yet"}"
          <DueDate budget={@budget} is_waiting={@ladder.takes_part and is_awaited(@ladder.status)}/>
        </p>
      </hgroup>
      if @ladder.may_edit and @ladder.status is not none {
        <a class="button" href={addresses.editor(@ladder.id)}>
          <Icon name={icons.pencil}/>"Edit ladder"
        </a>
      }
      if @ladder.may_send_back and @ladder.status == :accepted {
        <a class="button primary" href={addresses.ranking(budget_id)}>"Rank its steps"</a>
      }
    </header>
    <LadderFigures page={@page}/>
    <div class="with-aside">
      <div class="stack">
        if @ladder.is_by_former_head {
          <div class="alert warning">
            "These steps were last changed by someone other than the current head."
          </div>
        }
        if @ladder.status is some(:draft | :handed_in) and not @ladder.reviewed_steps.is_empty() {
          <LadderChanges
            before={@ladder.reviewed_steps}
            after={@ladder.steps}
            currency={@budget.currency}
          />
        }
        if @ladder.steps.is_empty() {
          <NoSteps ladder={@ladder}/>
        } else {
          <LadderSteps page={@page}/>
        }
      </div>
      <aside class="stack">
        if @ladder.may_edit and @ladder.status is some(:draft | :returned) {
          <HandInForm ladder={@ladder} decision={@decision}/>
        }
        if @page.outcome is not none or @budget.adopted_at is not none {
          <Finality budget={@budget}/>
        }
        if @ladder.may_send_back { <ReviewForm ladder={@ladder} decision={@decision}/> }
        <History id={@page.ladder.id} latest={@page.history}/>
      </aside>
    </div>
  </main>
}

view NoSteps(ladder: ShownLadder) {
  <div class="empty">
    <Icon name={icons.layers}/>
    if ladder.may_edit {
      <h2>"What's the least that {ladder.department} can run on?"</h2>
      <p>
        "Start from that minimum. Then add extras, with the most needed first, and say what each would buy."
      </p>
      <a class="button primary" href={addresses.editor(ladder.id)}>"Start the ladder"</a>
    } else if ladder.status is none {
      <p>"{ladder.department} has no ladder in this budget."</p>
    } else {
      <p>"This ladder is a draft, which only its head can see until it's handed in."</p>
    }
  </div>
}

view Finality(budget: ShownBudget) {
  live total = money(budget.terms.total, budget.currency)

  <hgroup class="card">
    if budget.adopted_at is some(at) {
      <h2>"This is final"</h2>
      <p>
        "The budget was adopted on {locale.moment_date(at)}, with {@total} for all departments."
      </p>
    } else {
      <h2>"Not final yet"</h2>
      <p>
        "There's {@total} for all departments. That and the ranking can change until the budget is adopted."
      </p>
    }
  </hgroup>
}
