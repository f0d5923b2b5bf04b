// The forms in which a director opens a budget, and changes its terms.
import editing { Draft }
import widgets/dialog
import ../../src/budgets { ShownBudget }
import ./layout { Field }

pub view NewBudgetDialog(on.close) {
  <dialog.Dialog aria-label="New budget" on.close={on.close()}>
    <h2>"New budget"</h2>
    <form
      on.submit={
        _ = await Server.budgets.add(form)
        on.close()
      }
    >
      <Field label="Name" name="name" placeholder="Fiscal year 2028" required autofocus/>
      <Field label="Total available" name="total" inputmode="numeric" required/>
      <div>
        <label>
          "Currency"
          <input name="currency" value="USD" maxlength="3" autocapitalize="characters" required/>
          <small>"A code such as USD, EUR or GBP. It can't be changed later."</small>
        </label>
      </div>
      <Field label="Ladders due (optional)" name="due" type="date"/>
      <footer>
        <button type="button" on.click={on.close()}>"Cancel"</button>
        <button class="primary">"Open it"</button>
      </footer>
    </form>
  </dialog.Dialog>
}

pub view BudgetEditor(budget: ShownBudget, on.close) {
  var draft = Draft.of(budget.terms)

  <dialog.Dialog aria-label="Edit budget" on.close={on.close()}>
    <h2>"Edit budget"</h2>
    <form
      edits={edit @draft}
      key={budget.id}
      on.submit={
        await Server.budgets.update(budget.id, form)
        on.close()
      }
    >
      <Field label="Name" value={edit @draft.name} required/>
      <Field
        label="Total available ({budget.currency})"
        value={edit @draft.total}
        inputmode="numeric"
        required
        autofocus
      />
      <Field label="Ladders due (optional)" value={edit @draft.due} type="date"/>
      <footer>
        <button type="button" on.click={on.close()}>"Cancel"</button>
        <button class="primary">"Save"</button>
      </footer>
    </form>
  </dialog.Dialog>
}
