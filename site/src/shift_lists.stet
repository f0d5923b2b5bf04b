// The steps that would gain funding if a scenario were live, and those that would lose it.
import ../../src/comparison { Shift, ShiftedStep }
import ./labels { DepartmentName, money }

pub view ShiftLists(shift: Shift, currency: Str) {
  <div class="columns">
    <div class="gains">
      <h3>"Would gain funding"</h3>
      <StepList steps={shift.gains} currency={currency} is_lost={false}/>
    </div>
    <div class="losses">
      <h3>"Would lose funding"</h3>
      <StepList steps={shift.losses} currency={currency} is_lost={true}/>
    </div>
  </div>
}

view StepList(steps: [ShiftedStep], currency: Str, is_lost: Bool) {
  if steps.is_empty() {
    <p class="muted">"Nothing"</p>
    return
  }

  <ul class="list">
    for step in steps key "{step.rung.department_id} {step.rung.level}" {
      <li>
        <div>
          <span>
            {step.title}
            if is_lost and step.rung.level == 0 { " " <span class="badge danger">"Minimum"</span> }
          </span>
          <small><DepartmentName name={step.department} color={step.color}/></small>
        </div>
        <span class="number">{money(step.amount, currency)}</span>
      </li>
    }
  </ul>
}
