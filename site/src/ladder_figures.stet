// The figures above a ladder: what it asks for, what's funded, and what would reach the next step.
import ../../share/steps { Step, cost }
import ../../src/ladders { LadderPage }
import ../../src/outcome { Outcome }
import ./labels { Figure, money }

pub view LadderFigures(page: LadderPage) {
  live asked = page.ladder.steps
  live currency = page.budget.currency

  minimum = @asked.first() else return

  <dl class="stats">
    <Figure label="Minimum" value={money(minimum.amount, @currency)}>
      "The least it can run on"
    </Figure>
    <Figure label="Asked in all" value={money(cost(@asked), @currency)}>
      "With {(@asked.size - 1).with_noun("extra", "extras")}"
    </Figure>
    if page.outcome is some(outcome) {
      <OutcomeFigures outcome={outcome} asked={@asked} currency={@currency}/>
    }
  </dl>
}

view OutcomeFigures(outcome: Outcome, asked: [Step], currency: Str) {
  live funded = outcome.ranked.count(step => step.is_funded)

  <Figure label="Funded" value={money(cost(asked[..@funded]), currency)}>
    "{@funded} of {asked.size.with_noun("step", "steps")}"
  </Figure>
  match (asked.get(@funded), outcome.shortfall) {
    (some(next), some(needed)) => <Figure
      label="To reach the next step"
      value={money(needed, currency)}
    >
      "More in the budget would fund “{next.title}”"
    </Figure>
    (some(next), none) => <Figure label="To reach the next step" value="Not ranked">
      "“{next.title}” has no place in the ranking"
    </Figure>
    (none, _) => <Figure label="To reach the next step" value="Nothing">
      "Every step is funded"
    </Figure>
  }
}
