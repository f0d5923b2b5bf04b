// The forms in which a director starts a scenario, and changes its name or total.
import editing { Draft }
import router
import widgets/dialog
import ../../src/scenario { ShownScenario }
import ./addresses
import ./layout { Field }

pub view NewScenarioDialog(budget_id: Str, others: [ShownScenario], on.close) {
  <dialog.Dialog aria-label="New scenario" on.close={on.close()}>
    <h2>"New scenario"</h2>
    <form on.submit={router.push(addresses.scenario(await Server.scenario.add(budget_id, form)))}>
      <Field label="Name" name="name" placeholder="5% cut" required autofocus/>
      <div>
        <label>
          "Start as a copy of"
          <select name="source_id">
            <option value="">"The live ranking"</option>
            for other in others key other.id.scenario_id {
              <option value={other.id.scenario_id}>{other.details.name}</option>
            }
          </select>
        </label>
      </div>
      <footer>
        <button type="button" on.click={on.close()}>"Cancel"</button>
        <button class="primary">"Start it"</button>
      </footer>
    </form>
  </dialog.Dialog>
}

pub view ScenarioEditor(shown: ShownScenario, currency: Str, on.close) {
  var draft = Draft.of(shown.details)

  <dialog.Dialog aria-label="Edit scenario" on.close={on.close()}>
    <h2>"Edit scenario"</h2>
    <form
      edits={edit @draft}
      key={shown.id.scenario_id}
      on.submit={
        await Server.scenario.update(shown.id, form)
        on.close()
      }
    >
      <Field label="Name" value={edit @draft.name} required/>
      <Field
        label="Total available ({currency})"
        value={edit @draft.total}
        inputmode="numeric"
        required
        autofocus
      />
      <footer>
        <button type="button" on.click={on.close()}>"Cancel"</button>
        <button class="primary">"Save"</button>
      </footer>
    </form>
  </dialog.Dialog>
}
