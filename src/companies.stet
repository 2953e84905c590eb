// The companies that hang padlocks on gates. Staff can list them, and a supervisor edits them.
import calls
import calls { Edit }
import unicode
import extra/text_order
import server/backend { Staff, Tx }
import ../share/parties { Paint }
import ./access
import ./rows { Name }
import ./state { State }

pub data Company { name: Name, paint: Paint }
pub data ListedCompany { key id: Text, company: Company }

fn shown(saved: rows.Company) -> Company { Company { name: saved.name, paint: saved.paint } }

export query list(_: Staff, db: State) -> List<ListedCompany> {
  var listed =
    db.companies.all().map(row => ListedCompany { id: row.key(), company: shown(row.value()) })
  text_order.sort_by(edit listed, it => it.company.name)
  listed
}

export mutation add(staff: Staff, edit db: State, edit tx: Tx, company: Company) -> Text {
  access.require_supervisor(staff.role)
  id = tx.new_id()
  save(edit db, id, company)
  id
}

export mutation update(staff: Staff, edit db: State, id: Text, change: Edit<Company>) -> Company {
  access.require_supervisor(staff.role)
  saved = db.companies.get(id) else fail calls.not_found("There's no such company.")
  company = change.over(shown(saved))
  save(edit db, id, company)
  company
}

// An agent picks a padlock's owner by name, so two names mustn't read the same.
fn save(edit db: State, id: Str, company: Company) {
  for row in db.companies.all() {
    if row.key() != id and name_key(row.value().name) == name_key(company.name) {
      fail calls.invalid("There's already a company with that name.", field: "name")
    }
  }

  db.companies.put(id, rows.Company { name: company.name, paint: company.paint })
}

// A pasted name may have other kinds of space, runs of them, or characters that don't show.
fn name_key(name: Str) -> Text {
  var visible = ""
  for letter in name.chars {
    if not unicode.is_default_ignorable(letter) { visible.push_char(letter) }
  }

  unicode.name_key(unicode.words(visible).join(" "))
}
