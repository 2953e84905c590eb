// The screens for registering a gate and changing its details.
import editing { Draft }
import router
import text_search
import widgets/combobox
import ../../src/companies
import ../../src/gates { Details }
import ../../src/people { Person }
import ./layout { Field, Shell }

view NewGate() at "/new-gate" in Shell {
  live everyone = await Server.people.list()
  live listed = await Server.companies.list()
  var draft = Draft<Details>.blank()

  <title>"Register a gate"</title>
  <main class="flow narrow">
    <h1>"Register a gate"</h1>
    <form
      class="card"
      edits={edit @draft}
      key={1}
      on.submit={
        id = await Server.gates.add(form)
        router.push("/gates/{id}")
      }
    >
      <GateFields gate={edit @draft} everyone={@everyone} listed={@listed} saved_landowner={none}/>
      <footer>
        <button class="primary">"Register"</button>
        <button type="button" on.click={router.push("/")}>"Cancel"</button>
      </footer>
    </form>
  </main>
}

view EditGate(id: Text) at "/gates/{id}/edit" in Shell {
  live saved = await Server.gates.details(id)
  live everyone = await Server.people.list()
  live listed = await Server.companies.list()
  var draft = Draft.of(@saved)

  <title>"Edit {@saved.name}"</title>
  <main class="flow narrow">
    <h1>"Edit {@saved.name}"</h1>
    <form
      class="card"
      edits={edit @draft}
      key={id}
      on.submit={
        await Server.gates.update(id, form)
        router.push("/gates/{id}")
      }
    >
      <GateFields
        gate={edit @draft}
        everyone={@everyone}
        listed={@listed}
        saved_landowner={@saved.landowner_id}
      />
      <footer>
        <button class="primary">"Save"</button>
        <button type="button" on.click={router.push("/gates/{id}")}>"Cancel"</button>
      </footer>
    </form>
  </main>
}

view GateFields(
  edit gate: Draft<Details>,
  everyone: [Person],
  listed: [companies.ListedCompany],
  saved_landowner: Text?,
) {
  var search = ""
  live matches = everyone
    .filter(person => person.role is :landowner and not person.is_disabled)
    .map(option_for)
    .filter(option => text_search.contains(option.label, @search))

  <div class="name-and-milepost">
    <Field label="Name" value={edit @gate.name} required placeholder="North pasture"/>
    <Field
      label="Milepost"
      value={edit @gate.milepost}
      required
      inputmode="decimal"
      placeholder="12.40"
    />
  </div>
  <div class="landowner">
    <label for="landowner">"Landowner"</label>
    <combobox.SelectField
      id="landowner"
      placeholder="No account yet"
      value={edit @gate.landowner_id}
      options={@matches}
      saved={everyone.first_where(person => saved_landowner == person.id).map(it => option_for(it))}
      no_options="Nobody matches. Invite them from People."
      on.search={@search = value}
    />
    <small class="muted">"They'll see this gate, with all of its history and reports."</small>
  </div>
  <fieldset>
    <legend>"Companies that need to get through"</legend>
    for row in listed {
      <label>
        <input type="checkbox" value={row.id} checked={edit @gate.companies}/>
        {row.company.name}
      </label>
    }
    if listed.is_empty() {
      <p class="muted">"A supervisor hasn't added any companies yet."</p>
    }
  </fieldset>
  <label>
    "Directions"
    <textarea
      value={edit @gate.directions}
      placeholder="How to find it, and what to watch out for"
    ></textarea>
  </label>
}

// Neighbors often share a name, so the address is shown too.
fn option_for(person: Person) -> combobox.Option {
  combobox.Option { value: person.id, label: "{person.name} ({person.email})" }
}
