// The departments and their heads, which directors manage.
import calls { Edit }
import fields
import unicode
import server/backend { Staff, Tx }
import ./account
import ./notices
import ./state { Department, Name, State }

pub data DepartmentDetails { name: Name, head_id: Text?, is_retired: Bool = false }
pub data ListedDepartment { key id: Text, details: DepartmentDetails, head_name: Text?, color: Int }

pub ListedDepartment is fields.Fields

fn DepartmentDetails.new(saved: Department) -> DepartmentDetails {
  DepartmentDetails { name: saved.name, head_id: saved.head_id, is_retired: saved.is_retired }
}

export query list(_: Staff, db: State) -> List<ListedDepartment> {
  db.departments.all_by(it => it.name).map(row => {
    department = row.value()
    ListedDepartment {
      id: row.key(),
      details: DepartmentDetails(department),
      head_name: department.head_id.map(id => account.name_of(db, id)),
      color: department.color,
    }
  })
}

export mutation add(_: Staff, edit db: State, edit tx: Tx, details: DepartmentDetails) -> Text {
  DepartmentDetails { name, head_id, is_retired } = details
  id = tx.new_id()
  check_name(db, id, name)
  check_new_head(tx, head_id)
  db.departments.insert(id, Department { name, head_id, is_retired, color: db.departments.size() })
  id
}

export mutation update(
  _: Staff,
  edit db: State,
  edit tx: Tx,
  id: Text,
  change: Edit<DepartmentDetails>,
) -> DepartmentDetails {
  saved = db.departments.get(id) else fail calls.not_found("There's no such department.")
  details = change.over(DepartmentDetails(saved))
  DepartmentDetails { name, head_id, is_retired } = details
  check_name(db, id, name)
  if head_id != saved.head_id { check_new_head(tx, head_id) }
  db.departments.put(id, Department { ..saved, name, head_id, is_retired })
  notices.tell_outgoing_head(db, edit tx, saved, head_id)
  details
}

fn check_name(db: State, id: Str, name: Str) {
  if db.departments.find(it => it.name, unicode.name_key(name)) is some((other, _))
      and other != id {
    fail calls.invalid("There's already a department with that name.", field: "name")
  }
}

fn check_new_head(tx: Tx, head_id: Text?) {
  id = head_id else return
  if id == tx.user_id {
    fail calls.invalid("You can't name yourself a head. Another director can.", field: "head_id")
  }

  if tx.members.get(id)?.disabled != false {
    fail calls.invalid("That person no longer has an account here.", field: "head_id")
  }
}

// For someone whose account is being removed.
pub fn remove_head(edit db: State, user_id: Str) {
  for id in db.departments.all().keys() {
    department = db.departments.get(id) else continue
    if department.head_id == user_id {
      db.departments.put(id, Department { ..department, head_id: none })
    }
  }
}
