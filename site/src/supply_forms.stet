// The screens where a planner adds a supply or edits one, with each department's weekly use.
import editing { Draft }
import router
import ../../src/departments { Listed }
import ../../src/supplies { Details }
import ./common/form_parts { Field, FormButtons }
import ./common/form_rows
import ./layout { Shell }

view NewSupplyScreen() at "/new-supply" in Shell {
  live listed = await Server.departments.list()
  live no_needs = await Server.supplies.no_needs()
  var draft = Draft<Details>.blank().preset((edit new) => new.needs.set(@no_needs))
  live _in_step = form_rows.follow(
    current: @no_needs.map(it => it.department_id),
    drafted: () => @draft.needs.map(row => Text(row.department_id.text())),
    on.remove: @draft.needs.remove(value),
    on.add: @draft.needs.push(Draft.of(@no_needs[value])),
  )

  <title>"New supply"</title>
  <h1>"New supply"</h1>
  <form
    class="card supply-form"
    edits={edit @draft}
    key={1}
    on.submit={
      id = await Server.supplies.add(form)
      router.push("/supplies/{id}")
    }
  >
    <div class="side-by-side">
      <NameFields details={edit @draft}/>
      <Field label="In stock now" name="stock" inputmode="numeric" required/>
    </div>
    <NeedFields details={edit @draft} listed={@listed}/>
    <FormButtons accept="Add the supply" on.cancel={router.push("/")}/>
  </form>
}

view EditSupplyScreen(id: Text) at "/supplies/{id}/edit" in Shell {
  live listed = await Server.departments.list()
  live saved = await Server.supplies.details(id)
  var draft = Draft.of(@saved)
  live _in_step = form_rows.drop_gone(
    current: @saved.needs.map(it => it.department_id),
    drafted: () => @draft.needs.map(row => Text(row.department_id.text())),
    on.remove: @draft.needs.remove(value),
  )

  <title>"Edit {@saved.name}"</title>
  <h1>"Edit {@saved.name}"</h1>
  <form
    class="card supply-form"
    edits={edit @draft}
    key={id}
    on.submit={
      await Server.supplies.update(id, form)
      router.push("/supplies/{id}")
    }
  >
    <div class="side-by-side"><NameFields details={edit @draft}/></div>
    <NeedFields details={edit @draft} listed={@listed}/>
    <FormButtons accept="Save" on.cancel={router.push("/supplies/{id}")}/>
  </form>
}

view NameFields(edit details: Draft<Details>) {
  <Field label="Name" value={edit @details.name} placeholder="Such as Diesel" required/>
  <Field label="Counted in" value={edit @details.unit} placeholder="Such as drums" required/>
}

view NeedFields(edit details: Draft<Details>, listed: [Listed]) {
  live essential = @details.needs.sum(need => need.weekly.essential.value() else 0)
  live normal = @details.needs.sum(need => need.weekly.normal.value() else 0)

  <hgroup>
    <h2>"Weekly use"</h2>
    <p>
      "Essential is the least that a department can safely run on. Leave both at 0 if it uses none."
    </p>
  </hgroup>
  <div class="needs">
    <div class="need muted" aria-hidden="true">
      <span>"Department"</span><span>"Essential"</span><span>"Normal"</span>
    </div>
    for i, need in @details.needs {
      name = listed.first_where(it => it.id == need.department_id.value())?.details.name else ""
      <div class="need">
        <span>{name}</span>
        <div>
          <input
            aria-label="{name}, essential"
            inputmode="numeric"
            value={edit @details.needs[i].weekly.essential}
          />
        </div>
        <div>
          <input
            aria-label="{name}, normal"
            inputmode="numeric"
            value={edit @details.needs[i].weekly.normal}
          />
        </div>
      </div>
    }
    <div class="need total">
      <span>"Whole mine"</span>
      <output>{@essential.with_commas()}</output>
      <output>{@normal.with_commas()}</output>
    </div>
  </div>
}
