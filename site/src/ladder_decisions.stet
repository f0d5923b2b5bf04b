// The forms that move a ladder on.
import calls
import widgets/toasts
import ../../src/ladders { ShownLadder }

pub view HandInForm(ladder: ShownLadder) {
  live decision = calls.deciding_on(ladder.revision)

  <form
    class="card"
    on.submit={
      await Server.ladders.hand_in(ladder.id, @decision.seen)
      toasts.show("The ladder is with the finance director.", kind: :success)
    }
  >
    <h2>"Ready to hand it in?"</h2>
    <p class="muted">
      "None of these steps can be ranked until the finance director has accepted them."
    </p>
    <button class="primary">"Hand in"</button>
  </form>
}
