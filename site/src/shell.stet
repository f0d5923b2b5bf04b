// The frame around every screen that needs an account.
import avatar { Avatar }
import icons { Icon }
import router
import ../../src/account
import ./layout { Layout }

pub view Shell(children: view()) in Layout {
  live me = await Server.account.me()

  // Shows what other people have done meanwhile.
  task live { await Server.follow_changes() }

  <div class="shell">
    <header>
      <a class="brand" href="/">
        <Icon name={icons.chart_no_axes_column_increasing}/>"Budget Steps"
      </a>
      <nav>
        <a href="/budgets" aria-current={if is_under("budgets") { "page" }}>
          <Icon name={icons.calendar_range}/>"Budgets"
        </a>
        if @me.is_director {
          <a href="/departments" aria-current={if is_under("departments") { "page" }}>
            <Icon name={icons.building}/>"Departments"
          </a>
          <a href="/people" aria-current={if is_under("people") { "page" }}>
            <Icon name={icons.users}/>"People"
          </a>
        }
      </nav>
      <div class="row">
        <a class="button ghost" href="/account" aria-label="Your account">
          <Avatar name={@me.name}/><span class="wide-only">{@me.name}</span>
        </a>
        <button class="ghost icon" aria-label="Sign out" on.click={Server.sign_out("/")}>
          <Icon name={icons.log_out}/>
        </button>
      </div>
    </header>
    children()
  </div>
}

fn is_under(segment: Str) -> Bool { router.segments().first() == segment }
