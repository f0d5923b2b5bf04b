// The directors' list of departments.
import editing { Draft }
import icons { Icon }
import extra/data_table
import widgets/dialog
import ../../src/departments { DepartmentDetails, ListedDepartment }
import ../../src/people { Person }
import ./labels { DepartmentName }
import ./layout { Field }
import ./shell { Shell }

view DepartmentsScreen() at "/departments" in Shell {
  live listed = await Server.departments.list()
  live everyone = await Server.people.list()
  live columns = [
    data_table.column("details.name", "Department"),
    data_table.column("head_name", "Head"),
    data_table.actions_column("Actions", width: 80),
  ]
  live table = data_table.table(@listed, department => department.id, @columns, is_paged: false)
  var is_adding = false
  var editing_id: Text? = none

  <title>"Departments"</title>
  <main class="flow">
    <header>
      <hgroup>
        <h1>"Departments"</h1>
        <p>"Each hands in one ladder for a budget, and only its head can write that."</p>
      </hgroup>
      <button class="primary" on.click={@is_adding = true}>
        <Icon name={icons.plus}/>"Add a department"
      </button>
    </header>
    <data_table.Table table={@table} label="Departments" empty="There are no departments yet.">
      view cell(department, field) {
        match field {
          "details.name" => {
            <DepartmentName name={department.details.name} color={department.color}/>
            if department.details.is_retired { " " <span class="badge">"Retired"</span> }
          }
          "head_name" => <span class.warning={department.head_name is none}>
            {department.head_name else "No head yet"}
          </span>
          else => <button
            class="ghost small"
            aria-label="Edit {department.details.name}"
            on.click={@editing_id = department.id}
          >
            "Edit"
          </button>
        }
      }
    </data_table.Table>
    if @is_adding {
      <NewDepartmentDialog everyone={@everyone} on.close={@is_adding = false}/>
    }
    if @listed.first_where(department => department.id == @editing_id) is some(department) {
      <DepartmentEditor department={department} everyone={@everyone} on.close={@editing_id = none}/>
    }
  </main>
}

view NewDepartmentDialog(everyone: [Person], on.close) {
  var draft = Draft<DepartmentDetails>.blank()

  <dialog.Dialog aria-label="New department" on.close={on.close()}>
    <h2>"New department"</h2>
    <form
      edits={edit @draft}
      key={1}
      on.submit={
        _ = await Server.departments.add(form)
        on.close()
      }
    >
      <DepartmentFields details={edit @draft} everyone={everyone}/>
      <footer>
        <button type="button" on.click={on.close()}>"Cancel"</button>
        <button class="primary">"Add"</button>
      </footer>
    </form>
  </dialog.Dialog>
}

view DepartmentEditor(department: ListedDepartment, everyone: [Person], on.close) {
  var draft = Draft.of(department.details)

  <dialog.Dialog aria-label="Edit department" on.close={on.close()}>
    <h2>"Edit department"</h2>
    <form
      edits={edit @draft}
      key={department.id}
      on.submit={
        await Server.departments.update(department.id, form)
        on.close()
      }
    >
      <DepartmentFields details={edit @draft} everyone={everyone}/>
      <label>
        <input type="checkbox" checked={edit @draft.is_retired}/>
        "Retired, and not asked for any more ladders"
      </label>
      <footer>
        <button type="button" on.click={on.close()}>"Cancel"</button>
        <button class="primary">"Save"</button>
      </footer>
    </form>
  </dialog.Dialog>
}

view DepartmentFields(edit details: Draft<DepartmentDetails>, everyone: [Person]) {
  live candidates = everyone.filter(person => {
    (person.may_change and not person.is_disabled) or person.id == @details.head_id.text()
  })

  <Field label="Name" value={edit @details.name} required autofocus/>
  <div>
    <label>
      "Head"
      <select value={edit @details.head_id}>
        <option value="">"Nobody yet"</option>
        for person in @candidates {
          <option value={person.id}>"{person.name} ({person.email})"</option>
        }
      </select>
      <small>"If they aren't listed, invite them under People."</small>
    </label>
  </div>
}
