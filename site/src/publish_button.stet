// The button that publishes a scenario, once the director has seen what that would do.
import calls { Seen }
import icons { Icon }
import router
import widgets/dialog
import widgets/toasts
import ../../src/publishing { Preview }
import ../../src/state { ScenarioId }
import ./addresses
import ./labels { Figure, money }
import ./shift_lists { ShiftLists }

pub view PublishButton(id: ScenarioId, currency: Str, is_disabled: Bool) {
  // This doesn't follow other people's changes, so what's confirmed is what has been read.
  var shown: Preview? = none

  fn look() {
    preview = await Server.publishing.preview(id)
    @shown = preview
  }

  fn publish(preview: Preview) {
    // allow(unchecked-edit): no refresh changes a preview, so it's just what they've read.
    await Server.publishing.publish(Seen.of(preview.proposal)) catch error {
      if error.code is some("changed_elsewhere" | "already_live") { await look() }
      fail error
    }

    toasts.show("{preview.proposal.name} has been published.")
    router.push(addresses.ranking(id.budget_id))
  }

  <button class="primary" disabled={is_disabled} on.click={await look()}>
    <Icon name={icons.send}/>"Publish"
  </button>
  if @shown is some(preview) {
    <dialog.Dialog class="publishing" aria-label="Publish a scenario" on.close={@shown = none}>
      // Otherwise the focus would start at the buttons, and scroll past a long list.
      <h2 tabindex="-1" autofocus>"Publish “{preview.proposal.name}”?"</h2>
      <form on.submit={await publish(preview)}>
        <p>
          "Its total, ranking and kept places become live, and heads see their new funding. "
          "What's live now is kept as “Before publishing”, in place of any earlier one."
        </p>
        <dl class="stats">
          <Figure label="Live total" value={money(preview.proposal.live.total, currency)}>
            "Now"
          </Figure>
          <Figure label="New total" value={money(preview.proposal.scenario.total, currency)}>
            "Once it's published"
          </Figure>
        </dl>
        <ShiftLists shift={preview.shift} currency={currency}/>
        <footer>
          <button type="button" on.click={@shown = none}>"Cancel"</button>
          <button class="primary">"Publish it"</button>
        </footer>
      </form>
    </dialog.Dialog>
  }
}
