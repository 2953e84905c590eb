// The companies that hang padlocks. Only a supervisor gets the buttons that change them.
import editing { Draft }
import icons { Icon }
import widgets/dialog
import ../../share/parties { Paint, Party }
import ../../src/account
import ../../src/companies { Company, ListedCompany }
import ./layout { Field, Shell }
import ./party_marks { PartyMark, paint_color }

view CompaniesScreen() at "/companies" in Shell {
  live listed = await Server.companies.list()
  live me = await Server.account.me()
  var is_adding = false

  <title>"Companies"</title>
  <main class="flow narrow">
    <header>
      <hgroup>
        <h1>"Companies"</h1>
        <p>"Those who hang a padlock beside the landowner's."</p>
      </hgroup>
      if @me.is_supervisor {
        <button class="primary" on.click={@is_adding = true}>
          <Icon name={icons.plus}/>"Add a company"
        </button>
      }
    </header>
    if @listed.is_empty() {
      <p class="empty">"There are none yet. Start with the pipeline crew and the power company."</p>
    }
    <ul class="list">
      for row in @listed { <CompanyRow row={row} may_edit={@me.is_supervisor}/> }
    </ul>
    if @is_adding {
      <NewCompany paint={least_used_paint(@listed)} on.close={@is_adding = false}/>
    }
  </main>
}

fn least_used_paint(listed: [ListedCompany]) -> Paint {
  Paint.all.min_by(paint => listed.count(row => row.company.paint == paint)) else :blue
}

view CompanyRow(row: ListedCompany, may_edit: Bool) {
  live company = row.company
  var is_editing = false

  <li>
    <PartyMark
      party={Party { owner: :company(row.id), name: @company.name, paint: @company.paint }}
    />
    <div class="grow">{@company.name}</div>
    if may_edit {
      <button class="ghost" aria-label="Edit {@company.name}" on.click={@is_editing = true}>
        "Edit"
      </button>
    }
    if @is_editing {
      <CompanyEditor row={row} on.close={@is_editing = false}/>
    }
  </li>
}

view NewCompany(paint: Paint, on.close) {
  var draft = Draft<Company>.blank().preset((edit new) => new.paint.set(paint))

  <dialog.Dialog aria-label="Add a company" on.close={on.close()}>
    <form
      edits={edit @draft}
      key={1}
      on.submit={
        _ = await Server.companies.add(form)
        on.close()
      }
    >
      <h2>"Add a company"</h2>
      <CompanyFields company={edit @draft} on.cancel={on.close()}/>
    </form>
  </dialog.Dialog>
}

view CompanyEditor(row: ListedCompany, on.close) {
  var draft = Draft.of(row.company)

  <dialog.Dialog aria-label="Edit a company" on.close={on.close()}>
    <form
      edits={edit @draft}
      key={row.id}
      on.submit={
        await Server.companies.update(row.id, form)
        on.close()
      }
    >
      <h2>"Edit a company"</h2>
      <CompanyFields company={edit @draft} on.cancel={on.close()}/>
    </form>
  </dialog.Dialog>
}

view CompanyFields(edit company: Draft<Company>, on.cancel) {
  <Field label="Name" value={edit @company.name} required autofocus/>
  <fieldset class="paints">
    <legend>"Color of its padlocks"</legend>
    for paint in Paint.all {
      <label style.background-color={paint_color(paint)}>
        <input
          type="radio"
          name="paint"
          value={paint}
          aria-label={paint.name}
          checked={edit @company.paint}
        />
      </label>
    }
  </fieldset>
  <footer>
    <button class="primary">"Save"</button>
    <button type="button" on.click={on.cancel()}>"Cancel"</button>
  </footer>
}
