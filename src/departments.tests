import test_tabs { css }
import server/scenarios
import ./main { play }
import ./people
import ./helpers/accounts { id_of, invite, invited, signed_in }
import ./helpers/town { add_department }

with scenarios

test "a director adds departments, and then gives one a head and retires another" with test_tabs {
  play(() => {
    ((_, ann_id), tab) = (invited("ann"), signed_in("director").open_tab("/departments"))
    for name in ["Roads", "Parks"] {
      tab.click("Add a department")
      tab.type("Name", name)
      tab.click("Add")
    }

    tab.click("Edit Parks")
    tab.type(css("dialog select"), ann_id)
    tab.click("Save")
    tab.click("Edit Roads")
    tab.click("Retired, and not asked for any more ladders")
    tab.click("Save")
    expect tab.texts(css("td")) == ["Parks", "ann", "Edit", "Roads Retired", "No head yet", "Edit"]
  })
}

test "no two departments share a name, however it's typed" {
  play(() => {
    director = signed_in("director")
    _ = add_department(director, "Parks", none)
    expect add_department(director, " PARKS", none) fails e
      and e.message == "There's already a department with that name."
  })
}

test "a head has to be someone else, who can sign in" {
  play(() => {
    (director, (_, ann_id)) = (signed_in("director"), invited("ann"))
    expect add_department(director, "Parks", id_of(director, "director")) fails e
      and e.message == "You can't name yourself a head. Another director can."
    director.send(Server.people.set_disabled(ann_id, true))
    for id in [ann_id, "nobody"] {
      expect add_department(director, "Parks", id) fails e
        and e.message == "That person no longer has an account here."
    }
  })
}

test "withdrawing a head's invitation leaves their department without one" {
  play(() => {
    director = signed_in("director")
    ann_id = invite(director, "ann").id
    _ = add_department(director, "Parks", ann_id)
    director.send(Server.people.withdraw(ann_id))
    expect director.send(Server.departments.list())[0].details.head_id is none
  })
}
