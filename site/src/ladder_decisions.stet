// The forms that move a ladder on.
import calls
import widgets/toasts
import ../../src/ladders { ShownLadder }
import ../../src/reviews
import ../../src/state { Note }

pub view HandInForm(ladder: ShownLadder, decision: calls.deciding_on<Int>) {
  <form
    class="card"
    on.submit={
      await Server.ladders.hand_in(ladder.id, decision.seen, form)
      toasts.show("The ladder is with the finance director.", kind: :success)
    }
  >
    <h2>"Ready to hand it in?"</h2>
    <p class="muted">
      "None of these steps can be ranked until the finance director has accepted them."
    </p>
    <NoteField label="Note to the director (optional)"/>
    <button class="primary">"Hand in"</button>
  </form>
}

pub view ReviewForm(ladder: ShownLadder, decision: calls.deciding_on<Int>) {
  // `is_accepting` comes from the button that was pressed.
  fn decide(is_accepting: Bool, note: Note?) {
    if is_accepting {
      await Server.reviews.accept(ladder.id, decision.seen, note)
    } else {
      await Server.reviews.send_back(ladder.id, decision.seen, note)
    }
  }

  <form
    class="card"
    on.submit={
      await decide(form)
      form.reset()
    }
  >
    <h2>
      if ladder.status == :accepted { "Second thoughts?" } else { "Your decision" }
    </h2>
    if ladder.status == :accepted {
      <p class="muted">"Returning this ladder takes all of its steps out of the ranking."</p>
    } else if not ladder.may_accept {
      <p class="muted">"This ladder is your own, so another director has to accept it."</p>
    }
    <NoteField label="Note to the head"/>
    <footer>
      <button name="is_accepting" value="false">"Return"</button>
      if ladder.may_accept {
        <button class="primary" name="is_accepting" value="true">"Accept"</button>
      }
    </footer>
  </form>
}

view NoteField(label: Str) {
  <div><label>{label} <textarea name="note"></textarea></label></div>
}
