// Recording how a gate's chain hangs.
import calls
import server/backend { Staff, Tx, User }
import server/private_rows { Private }
import ../share/chain { Chain }
import ./access
import ./account
import ./rows { Note, Record }
import ./state { State }
import ./visits

// `follows` is the number of the record that the agent began from, or 0 if there was none.
export mutation save(
  staff: Staff,
  edit db: State,
  edit tx: Tx,
  id: Text,
  follows: Int,
  chain: Chain,
  note: Note,
) {
  // The agent's own number is what's checked, and their own chain is what's saved.
  claim before append(_, gate_id, number, record) {
    gate_id == id and number == follows and record.chain == chain
  }

  claim if succeeds { append returned true }

  gate = access.gate_in_use(db, User.of_staff(staff), id)
  if not chain.all(padlock => padlock.owner is not :company(company) or db.companies.has(company)) {
    fail calls.invalid("Choose each padlock's owner from the list.")
  }

  record = Record {
    chain,
    note,
    companies: gate.saved.companies,
    author_id: tx.user_id,
    at: tx.now,
  }

  if not append(edit db, id, follows, record) {
    author = gate.latest_record(db).map(latest => account.name_of(db, latest.author_id))
    fail calls.invalid(
      "{author else "Someone"} has saved a newer arrangement, so yours wasn't saved."
    ).with_code("newer_arrangement")
  }

  visits.end_if_done(edit db, staff, id, tx.now)
}

// Adds a record after the one numbered `follows`, unless that's no longer the gate's latest.
fn append(edit db: State, gate_id: Str, follows: Int, record: Record) -> Bool {
  claim result == (follows == old db.records.count_in(:under(gate_id)))
  claim if result {
    db.records.row((gate_id, follows + 1)) is not none
  } else {
    identical(db, old db)
  }

  if follows != db.records.count_under(gate_id) { return false }
  db.records.insert((gate_id, follows + 1), Private(gate_id, record))
  true
}
