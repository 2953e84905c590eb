// How the rows that earlier releases saved are read.
import server/backend { fake_user }
import server/private_rows { Private }
import ../share/chain { Chain }
import ../share/chains { gate_end, landowner_alone, padlock, post_end, row_of_both }
import ./gate_file
import ./history
import ./rows { Company, Gate, Record }
import ./state { State }

// Ann's gate, with these records. Nothing lists Valley Power, even if it has had a padlock there.
fn creek_with(chains: [Chain]) -> State {
  var db = State {}
  db.names.insert("ann", "Ann")
  db.companies.insert("power", Company { name: "Valley Power", paint: :blue })
  gate = Gate { name: "Creek", milepost: 9, companies: [], directions: "" }
  db.gates.insert("creek", Private("ann", gate))
  for i, chain in chains {
    record = Record { chain, companies: [], note: "", author_id: "gus", at: Moment.epoch() }
    db.records.insert(("creek", i + 1), Private("creek", record))
  }

  db
}

test "a record that doesn't say whose gate it was names the present landowner" {
  db = creek_with([[padlock(:company("power"), post_end, gate_end)]])
  expect history.page(fake_user("ann"), db, "creek", none).entries[0].locked_out == ["Ann"]
}

test "records that were saved with their padlocks or ends in another order show no change" {
  (ann, power) = (padlock(:landowner, post_end, 1), padlock(:company("power"), gate_end, 1))
  db = creek_with([
    [copy ann, copy power],
    [padlock(power.owner, 1, gate_end), padlock(:landowner, 1, post_end)],
  ])
  expect history.page(fake_user("ann"), db, "creek", none).entries[0].change is :same_chain
}

test "a padlock lists its company only if it's in the latest record" {
  both: Chain = row_of_both(:company("power"))
  alone: Chain = landowner_alone()
  (ann, now) = (fake_user("ann"), Moment.epoch())
  expect gate_file.show(ann, creek_with([copy alone, copy both]), now, "creek").companies
    == ["power"]

  db = creek_with([both, alone])
  file = gate_file.show(ann, db, now, "creek")
  expect file.companies.is_empty() and file.reasons.is_empty()
  expect history.page(ann, db, "creek", none).entries.all(it => it.locked_out.is_empty())
}
