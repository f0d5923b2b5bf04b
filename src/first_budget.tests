// The example in README.md, press by press.
import test_tabs { BrowserTab, css, open_tab }
import server/scenarios { checkpoint }
import ./main { play }
import ./helpers/accounts { sign_in_by_form }
import ./helpers/outbox { mailed_code }
import ./helpers/pages { figures, fill_in, listed }

fn hand_in(tab: BrowserTab, department: Str, minimum: (Str, Str), extra: (Str, Str)) {
  tab.click(department)
  tab.click("Start the ladder")
  fill_in(tab, "Minimum", minimum.0, minimum.1)
  tab.click("Add an extra")
  fill_in(tab, "Extra 1", extra.0, extra.1)
  tab.click("Save")
  tab.click("Hand in")
}

test "a newcomer gets from the first sign-in to a funding line" with scenarios, test_tabs {
  set_time_limit(5m)
  play(() => {
    (office, since) = (open_tab("/"), checkpoint())
    sign_in_by_form(office, "director", "a-password")
    office.click("People")
    office.click("Invite someone")
    office.type("Their name", "Ann")
    office.type("Their email", "ann@example.com")
    office.click("Invite")

    office.click("Departments")
    for name in ["Parks", "Roads"] {
      office.click("Add a department")
      office.type("Name", name)
      office.type(css("dialog select"), "Ann (ann@example.com)")
      office.click("Add")
    }

    office.click("Budget Steps")
    office.click("Go to budgets")
    office.click("Open a budget")
    office.type("Name", "2028")
    office.type("Total available", "900")
    office.click("Open it")

    ann = open_tab("/reset#{mailed_code("ann", since)}", browser: "private")
    ann.type("Password", "anns-long-password")
    ann.click("Set password")
    ann.click("Sign in with it")
    sign_in_by_form(ann, "ann", "anns-long-password")
    hand_in(ann, "Parks", ("Mowing", "300"), ("Pool", "100"))
    hand_in(ann, "Roads", ("Potholes", "400"), ("Paving", "250"))

    for name in ["Parks", "Roads"] {
      office.click(css("nav a[href$=ladders]"))
      office.click(name)
      office.click("Accept")
    }

    office.click("Ranking")
    office.click("Rank them all, minimums first")
    expect listed(office) == "Mowing Potholes Pool | Paving"
    expect office.is_visible("$100 left of $900")
    ann.reload()
    expect figures(ann) == ["$400", "$650", "$400", "$150"]
  })
}
