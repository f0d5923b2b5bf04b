// The frame around every screen that needs an account.
import avatar { Avatar }
import drafts
import icons { Icon }
import router
import widgets/dialog
import widgets/menus
import widgets/toasts
import widgets/tooltips
import ../../src/account { Me }
import ../../src/budgets { ShownBudget }
import ../../src/overview
import ../../src/state { LadderId }
import ./addresses
import ./layout { Layout }

pub view Shell(children: view()) in Layout {
  live me = await Server.account.me()
  live listed = await Server.budgets.list()
  live budget = @listed.first_where(it => it.id == router.segments().get(1)) else @listed.first()

  // Shows what other people have done meanwhile.
  task live { await Server.follow_changes() }

  <div class="shell">
    <header>
      <a class="brand" href="/" aria-label="Budget Steps">
        <Icon name={icons.chart_no_axes_column_increasing}/>
        <span class="wide-only">"Budget Steps"</span>
      </a>
      <nav>
        if @budget is some(budget) { <BudgetLinks me={@me} budget={budget}/> }
        if @me.is_director {
          <NavLink to="/departments"><Icon name={icons.building}/>"Departments"</NavLink>
          <NavLink to="/people"><Icon name={icons.users}/>"People"</NavLink>
        }
      </nav>
      <div class="row">
        if @budget is some(budget) {
          <BudgetMenu me={@me} listed={@listed} current={budget}/>
        }
        <AccountMenu name={@me.name}/>
      </div>
    </header>
    children()
  </div>
  <dialog.ConfirmDialog/>
  <drafts.UnsavedDrafts/>
  <toasts.ToastList/>
  <tooltips.Tooltips/>
}

view BudgetLinks(me: Me, budget: ShownBudget) {
  if me.is_director {
    <NavLink to={addresses.ranking(budget.id)}><Icon name={icons.list_ordered}/>"Ranking"</NavLink>
    <OverviewLink budget_id={budget.id}/>
    <NavLink to={addresses.scenarios(budget.id)}>
      <Icon name={icons.git_compare}/>"Scenarios"
    </NavLink>
  }
  for department in me.departments {
    <NavLink to={addresses.ladder(LadderId { budget_id: budget.id, department_id: department.id })}>
      <Icon name={icons.layers}/>{department.name}
    </NavLink>
  }
}

view OverviewLink(budget_id: Str) {
  live page = Server.overview.one(budget_id)
  live to_review = @page?.standings.count(it => it.status == :handed_in) else 0

  <NavLink to={addresses.overview(budget_id)}>
    <Icon name={icons.inbox}/>
    "Ladders"
    if @to_review > 0 { <span class="badge" title="To review">"{@to_review}"</span> }
  </NavLink>
}

view NavLink(to: Href, children: view()) {
  live path = "/{router.segments().join("/")}"

  <a href={to} aria-current={if @path.starts_with("{to}") { "page" }}>
    children()
  </a>
}

view BudgetMenu(me: Me, listed: [ShownBudget], current: ShownBudget) {
  <menus.Menu class="budget-menu">
    view label() {
      <span>{current.terms.name}</span><Icon name={icons.chevron_down}/>
    }
    for budget in listed {
      <menus.MenuLink href={addresses.start(me, budget.id)}>{budget.terms.name}</menus.MenuLink>
    }
    <hr/>
    <menus.MenuLink href="/budgets">"All budgets"</menus.MenuLink>
  </menus.Menu>
}

view AccountMenu(name: Str) {
  <menus.Menu class="ghost icon" aria-label="Account">
    view label() { <Avatar name={name}/> }
    <menus.MenuLink href="/account">"Your account"</menus.MenuLink>
    <menus.MenuItem on.click={Server.sign_out("/")}>"Sign out"</menus.MenuItem>
  </menus.Menu>
}
