// The screens for registering a gate and changing its details.
import editing { Draft }
import router
import text_search
import widgets/combobox
import ../../src/companies
import ../../src/gates { Details, FixedCompany }
import ../../src/people { Person }
import ./layout { Field, Shell }

view NewGate() at "/new-gate" in Shell {
  live everyone = await Server.people.list()
  live listed = await Server.companies.list()
  var draft = Draft<Details>.blank()

  <title>"Register a gate"</title>
  <main class="flow narrow">
    <h1>"Register a gate"</h1>
    <form
      class="card"
      edits={edit @draft}
      key={1}
      on.submit={
        id = await Server.gates.add(form)
        router.push("/gates/{id}")
      }
    >
      <GateFields
        gate={edit @draft}
        everyone={@everyone}
        listed={@listed}
        fixed={[]}
        saved_landowner={none}
      />
      <footer>
        <button class="primary">"Register"</button>
        <button type="button" on.click={router.push("/")}>"Cancel"</button>
      </footer>
    </form>
  </main>
}

view EditGate(id: Text) at "/gates/{id}/edit" in Shell {
  live saved = await Server.gates.details(id)
  live fixed = await Server.gates.fixed_companies(id)
  live everyone = await Server.people.list()
  live listed = await Server.companies.list()
  var draft = Draft.of(@saved)

  <title>"Edit {@saved.name}"</title>
  <main class="flow narrow">
    <h1>"Edit {@saved.name}"</h1>
    <form
      class="card"
      edits={edit @draft}
      key={id}
      on.submit={
        await Server.gates.update(id, form)
        router.push("/gates/{id}")
      }
    >
      <GateFields
        gate={edit @draft}
        everyone={@everyone}
        listed={@listed}
        // The two queries can arrive apart, and a company that has been taken off mustn't come
        // back.
        fixed={@fixed.filter(it => @saved.companies.has(it.id))}
        saved_landowner={@saved.landowner_id}
      />
      <footer>
        <button class="primary">"Save"</button>
        <button type="button" on.click={router.push("/gates/{id}")}>"Cancel"</button>
      </footer>
    </form>
  </main>
}

view GateFields(
  edit gate: Draft<Details>,
  everyone: [Person],
  listed: [companies.ListedCompany],
  fixed: [FixedCompany],
  saved_landowner: Text?,
) {
  var search = ""
  live matches = everyone
    .filter(person => person.role is :landowner and not person.is_disabled)
    .map(option_for)
    .filter(option => text_search.contains(option.label, @search))
  live ticked = @gate.companies.value() else []
  live lacking = fixed.map(it => it.id).filter(id => not @ticked.has(id))

  // Someone else's record can fix a box that has already been unticked here.
  task tick_fixed_boxes {
    run while not @lacking.is_empty()
    @gate.companies.set(@ticked + @lacking)
  }

  <div class="name-and-milepost">
    <Field label="Name" value={edit @gate.name} required placeholder="North pasture"/>
    <Field
      label="Milepost"
      value={edit @gate.milepost}
      required
      inputmode="decimal"
      placeholder="12.40"
    />
  </div>
  <div class="landowner">
    <label for="landowner">"Landowner"</label>
    <combobox.SelectField
      id="landowner"
      placeholder="No account yet"
      value={edit @gate.landowner_id}
      options={@matches}
      saved={everyone.first_where(person => saved_landowner == person.id).map(it => option_for(it))}
      no_options="Nobody matches. Invite them from People."
      on.search={@search = value}
    />
    <small class="muted">"They'll see this gate, with all of its history and reports."</small>
  </div>
  <fieldset>
    <legend>"Companies that need to get through"</legend>
    for row in listed {
      reason = fixed.first_where(it => it.id == row.id)?.reason
      <div class="company">
        <label>
          <input
            type="checkbox"
            value={row.id}
            checked={edit @gate.companies}
            disabled={reason is not none}
            aria-describedby={if reason is not none { "fixed-{row.id}" }}
          />
          {row.company.name}
        </label>
        if reason is some(text) { <small id="fixed-{row.id}" class="muted">{text}</small> }
      </div>
    }
    if listed.is_empty() {
      <p class="muted">"A supervisor hasn't added any companies yet."</p>
    }
  </fieldset>
  <label>
    "Directions"
    <textarea
      value={edit @gate.directions}
      placeholder="How to find it, and what to watch out for"
    ></textarea>
  </label>
}

// Neighbors often share a name, so the address is shown too.
fn option_for(person: Person) -> combobox.Option {
  combobox.Option { value: person.id, label: "{person.name} ({person.email})" }
}
