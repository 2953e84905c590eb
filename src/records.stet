// Recording how a gate's chain hangs.
import calls
import server/backend { Staff, Tx, User }
import server/private_rows { Private }
import ../share/chain { Chain }
import ./access
import ./account
import ./bookings
import ./deferrals
import ./on_file
import ./roles
import ./rows { Gate, Note, Record }
import ./state { State }

// `follows` is the number of the record that the agent began from, or 0 if there was none.
export mutation save(
  staff: Staff,
  edit db: State,
  edit tx: Tx,
  id: Text,
  follows: Int,
  chain: Chain,
  note: Note,
) {
  // The agent's own number is what's checked, and their own chain is what's saved.
  claim before append(_, gate_id, number, record) {
    gate_id == id and number == follows and record.chain == chain
  }

  claim if succeeds { append returned true }

  // It's refused if there's a newer record, the gate isn't in use or a company is made up, and for
  // no other reason.
  claim if roles.is_staff(staff.role) {
    succeeds
      == (follows == on_file.record_count(old db, id)
        and on_file.is_in_use(old db, id)
        and every padlock in chain {
          if padlock.owner is :company(company) { old db.companies.row(company) is not none }
        })
  }

  // What the agent sent is then read back as the gate's latest record, in their name.
  claim if succeeds {
    on_file.gate(db, id) is some(Gate { companies, .. })
      and db.gates.row(id)?.owner is some(landowner_id)
      and on_file.latest_record(db, id)
        == Record { chain, note, companies, author_id: tx.user_id, at: tx.now, landowner_id }
  }

  // The gate's list gains the companies that have a padlock in this chain, and loses none. Nothing
  // else about the gate changes, and it doesn't change hands.
  claim if succeeds {
    every it: Text {
      on_file.is_listed(db, id, it)
        == (on_file.is_listed(old db, id, it) or any hung in chain { hung.owner == :company(it) })
    }
  }

  claim if succeeds {
    db.gates.row(id)?.owner == old db.gates.row(id)?.owner
      and on_file.gate(db, id) is some(saved)
      and on_file.gate(old db, id).map(it => Gate { ..it, companies: saved.companies }) == saved
  }

  claim if succeeds { on_file.is_deferral_settled(old db, db, id, tx.now) }

  user = User.of_staff(staff)
  gate = access.gate_in_use(db, user, id)
  if not chain.all(padlock => padlock.owner is not :company(company) or db.companies.has(company)) {
    fail calls.invalid("Choose each padlock's owner from the list.")
  }

  // A company may be listed only by its padlock in the record that this one follows.
  companies = gate.companies(db)
  if not companies.all(it => db.companies.has(it)) { panic("a company is never deleted") }
  db.gates.put(id, Private(gate.landowner_id, Gate { ..gate.saved, companies }))

  record = Record {
    chain,
    note,
    companies,
    author_id: tx.user_id,
    at: tx.now,
    landowner_id: gate.landowner_id,
  }

  if not append(edit db, id, follows, record) {
    author = gate.latest_record(db).map(latest => account.name_of(db, latest.author_id))
    fail calls.invalid(
      "{author else "Someone"} has saved a newer arrangement, so yours wasn't saved."
    ).with_code("newer_arrangement")
  }

  bookings.end_if_done(edit db, user, id, tx.now)
  deferrals.settle(edit db, user, id, :record, tx.now)
}

// Adds a record after the one numbered `follows`, unless that's no longer the gate's latest.
fn append(edit db: State, gate_id: Str, follows: Int, record: Record) -> Bool {
  claim result == (follows == old db.records.count_in(:under(gate_id)))
  claim if result {
    on_file.latest_record(db, gate_id) == record
      and on_file.record_count(db, gate_id) == follows + 1
      and db.records.differs_only_at(old db.records, (gate_id, follows + 1))
  } else {
    identical(db, old db)
  }

  if follows != db.records.count_under(gate_id) { return false }
  db.records.insert((gate_id, follows + 1), Private(gate_id, record))
  true
}
