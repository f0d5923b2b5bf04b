// Sends each person on to the newest budget, or says what has to happen before there's one for
// them.
import router
import ../../src/account
import ../../src/budgets
import ./addresses
import ./shell { Shell }

view Home() at "/" in Shell {
  live me = await Server.account.me()
  live listed = await Server.budgets.list()

  task go_on {
    run while not @listed.is_empty()

    router.replace(addresses.start(@me, @listed[0].id))
  }

  <main class="flow narrow">
    if @listed.is_empty() {
      <h1>"Welcome, {@me.name}"</h1>
      if @me.is_director {
        <FirstSteps/>
      } else if @me.departments.is_empty() {
        <p class="empty">
          "You don't head a department yet. The finance director can name you as a head."
        </p>
      } else {
        <p class="empty">
          "You can start your ladder as soon as the finance director opens a budget."
        </p>
      }
    }
  </main>
}

view FirstSteps() {
  <p>"Three things have to be in place before the first ladders come in."</p>
  <ol class="list">
    <li>
      <div>"1. Invite the heads"<small>"Each gets a link to choose a password."</small></div>
      <a class="button" href="/people">"Invite people"</a>
    </li>
    <li>
      <div>"2. Add the departments"<small>"Say who heads each of them."</small></div>
      <a class="button" href="/departments">"Add departments"</a>
    </li>
    <li>
      <div>"3. Open a budget"<small>"Say how much there is, and when ladders are due."</small></div>
      <a class="button" href="/budgets">"Go to budgets"</a>
    </li>
  </ol>
}
