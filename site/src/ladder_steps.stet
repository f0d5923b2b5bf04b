// A ladder's steps. Each has a bar that starts where the one before ended, so they make a
// staircase.
import ../../share/steps { Step, cost, level_name }
import ../../src/ladders { LadderPage }
import ./labels { money, percent }

pub view LadderSteps(page: LadderPage) {
  <ol class="steps" aria-label="Steps">
    for level, step in page.ladder.steps { <StepRow page={page} level={level} step={step}/> }
  </ol>
}

view StepRow(page: LadderPage, level: Size, step: Step) {
  live whole = cost(page.ladder.steps)
  live below = cost(page.ladder.steps[..level])
  live currency = page.budget.currency

  <li>
    <div>
      <small class="level">{level_name(level)}</small>
      <h3>{step.title}</h3>
      <p>{step.buys}</p>
    </div>
    <div class="figures number">
      <strong>"{if level > 0 { "+" } else { "" }}{money(step.amount, @currency)}"</strong>
      if level > 0 {
        <small class="muted">"{money(@below + step.amount, @currency)} in all"</small>
      }
    </div>
    <div class="stair" aria-hidden="true">
      <span class="below" style.width="{percent(@below, @whole)}%"></span>
      <span class="added" style.width="{percent(step.amount, @whole)}%"></span>
    </div>
  </li>
}
