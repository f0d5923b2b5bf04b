// A ladder's steps. Each has a bar that starts where the one before ended, so they make a
// staircase.
import ../../share/steps { Step, cost, level_name }
import ../../src/ladders { LadderPage }
import ../../src/outcome { RankedStep }
import ./labels { money, percent }

pub view LadderSteps(page: LadderPage) {
  <ol class="steps" aria-label="Steps">
    for level, step in page.ladder.steps { <StepRow page={page} level={level} step={step}/> }
  </ol>
}

view StepRow(page: LadderPage, level: Size, step: Step) {
  live whole = cost(page.ladder.steps)
  live below = cost(page.ladder.steps[..level])
  live ranked = page.outcome?.ranked.get(level)
  live currency = page.budget.currency

  <li class.unfunded={page.outcome is not none and @ranked?.is_funded != true}>
    if page.outcome?.ranked.find_where(it => not it.is_funded) == level {
      <strong class="cutoff">"The money runs out before this step"</strong>
    }
    <div>
      <div class="row">
        <small class="level">{level_name(level)}</small>
        if page.outcome is not none { <Verdict ranked={@ranked}/> }
      </div>
      <h3>{step.title}</h3>
      <p>{step.buys}</p>
    </div>
    <div class="figures number">
      <strong>"{if level > 0 { "+" } else { "" }}{money(step.amount, @currency)}"</strong>
      if level > 0 {
        <small class="muted">"{money(@below + step.amount, @currency)} in all"</small>
      }
    </div>
    <div class="stair" aria-hidden="true">
      <span class="below" style.width="{percent(@below, @whole)}%"></span>
      <span class="added" style.width="{percent(step.amount, @whole)}%"></span>
    </div>
  </li>
}

view Verdict(ranked: RankedStep?) {
  match ranked {
    some(step) if step.is_funded => <span class="verdict badge success">
      "Funded · ranked {step.place + 1}"
    </span>
    some(step) => <span class="verdict badge warning">"Not funded · ranked {step.place + 1}"</span>
    none => <span class="verdict badge">"Not ranked"</span>
  }
}
