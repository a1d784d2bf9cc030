// Where a planner sets up the mine's departments and their heads.
import editing { Draft }
import icons { Icon }
import text_search
import widgets/combobox { Option }
import widgets/dialog
import ../../src/departments { Details, Listed }
import ../../src/people { Person }
import ../../src/time_zone
import ./common/form_parts { Field, FormButtons, FormDialog }
import ./layout { Shell }
import ./time_zone_form { TimeZoneForm }

view MineScreen() at "/mine" in Shell {
  live listed = await Server.departments.list()
  live everyone = await Server.people.list()
  live time_zone = await Server.time_zone.current()
  var is_adding = false

  <title>"The mine"</title>
  <header>
    <hgroup>
      <h1>"The mine"</h1>
      <p>"Its departments, and the heads who may draw for each."</p>
    </hgroup>
    <a class="button" href="/people"><Icon name={icons.users}/>"People"</a>
    <button class="primary" on.click={@is_adding = true}>"Add a department"</button>
  </header>
  if @listed.is_empty() {
    <p class="empty">
      "There are no departments yet. Add the first, such as the mill or the camp."
    </p>
  }
  <ul class="list departments">
    for department in @listed {
      <DepartmentRow department={department} everyone={@everyone}/>
    }
  </ul>
  <TimeZoneForm current={@time_zone}/>
  if @is_adding {
    <NewDepartment everyone={@everyone} on.close={@is_adding = false}/>
  }
}

view DepartmentRow(department: Listed, everyone: [Person]) {
  live name = department.details.name
  live heads = everyone.filter(person => department.details.head_ids.has(person.id))
  var is_editing = false

  fn remove() {
    if await dialog.confirm("Remove {@name}?", accept: "Remove it", is_destructive: true) {
      await Server.departments.remove(department.id)
    }
  }

  <li>
    <div>
      <strong>{@name}</strong>
      if @heads.is_empty() {
        <small class="warning">"No head yet, so nobody can draw for it"</small>
      } else {
        <small>{@heads.map(label_of).join(", ")}</small>
      }
    </div>
    <button aria-label="Edit {@name}" on.click={@is_editing = true}>"Edit"</button>
    <button class="ghost" aria-label="Remove {@name}" on.click={await remove()}>"Remove"</button>
    if @is_editing {
      <DepartmentEditor department={department} everyone={everyone} on.close={@is_editing = false}/>
    }
  </li>
}

view NewDepartment(everyone: [Person], on.close) {
  var draft = Draft<Details>.blank()

  <FormDialog title="New department" on.close={on.close()}>
    <form
      edits={edit @draft}
      key={1}
      on.submit={
        _ = await Server.departments.add(form)
        on.close()
      }
    >
      <DepartmentFields details={edit @draft} everyone={everyone}/>
      <FormButtons accept="Add" on.cancel={on.close()}/>
    </form>
  </FormDialog>
}

view DepartmentEditor(department: Listed, everyone: [Person], on.close) {
  var draft = Draft.of(department.details)

  <FormDialog title="Edit the department" on.close={on.close()}>
    <form
      edits={edit @draft}
      key={department.id}
      on.submit={
        await Server.departments.update(department.id, form)
        on.close()
      }
    >
      <DepartmentFields details={edit @draft} everyone={everyone}/>
      <FormButtons accept="Save" on.cancel={on.close()}/>
    </form>
  </FormDialog>
}

view DepartmentFields(edit details: Draft<Details>, everyone: [Person]) {
  var search = ""

  // People choose their own names, so the address comes first, where no name can imitate it.
  live options = everyone.map(person => Option {
    value: person.id,
    label: "{person.email} · {label_of(person)}",
  })

  live head_ids = @details.head_ids.value() else []

  <Field label="Name" value={edit @details.name} required autofocus/>
  <label>
    "Heads"
    <combobox.MultiSelect
      aria-label="Heads"
      chosen={@options.filter(option => @head_ids.has(option.value))}
      options={@options.filter(option => text_search.contains(option.label, @search))}
      no_options="Nobody has that name or address."
      on.search={@search = value}
      on.change={@details.head_ids.set(value.map(option => option.value))}
    />
    <small>"To add someone new, invite them under People first."</small>
  </label>
}

fn label_of(person: Person) -> Text {
  if person.is_disabled { "{person.name} (disabled)" } else { person.name }
}
