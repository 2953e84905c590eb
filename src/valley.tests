// A stretch of pipeline with something of everything, for tests of the page and for screenshots.
import server/scenarios { TestClient }
import ../share/chain { Owner, Padlock }
import ../share/chains { gate_end, padlock, post_end }
import ./helpers { add_company, add_gate, edit_gate, invited, record_chain, signed_in }

// Gus is a land agent, and Ann and Bo are landowners. The rest are the gates' ids.
pub data Valley {
  supervisor: TestClient,
  gus: TestClient,
  ann: TestClient,
  bo: TestClient,
  gus_id: Text,
  north: Text,    // Ann's, and everyone gets through
  creek: Text,    // Ann's, and Valley Power is bypassed
  orchard: Text,  // Bo's, and Bo and Valley Power hang side by side
  wash: Text,     // Bo's, and its chain is in two pieces
  ridge: Text,    // Nobody's, and never recorded
}

pub fn valley() -> Valley {
  supervisor = signed_in("admin")
  (gus, gus_id) = invited("Gus Ortega", :agent)
  (ann, ann_id) = invited("Ann Keller")
  (bo, bo_id) = invited("Bo Lindqvist")
  both: List<Text> = [
    add_company(supervisor, "Valley Power", :blue),
    add_company(supervisor, "Pipeline Crew", :orange),
  ]
  (farmer, power, crew) = (Owner.landowner, Owner.company(both[0]), Owner.company(both[1]))

  north = add_gate(gus, "North pasture", 2.4, ann_id, both)
  creek = add_gate(gus, "Creek crossing", 5.15, ann_id, both)
  orchard = add_gate(gus, "Orchard lane", 11, bo_id, both)
  wash = add_gate(gus, "Dry wash", 14.8, bo_id, [copy both[1]])
  ridge = add_gate(gus, "Ridge road", 21.3, none, both)
  edit_gate(gus, creek, gate => {
    gate.directions = "Second track past the silo. Soft after rain."
  })

  row: List<Padlock> = [
    padlock(farmer, post_end, 1),
    Padlock { ..padlock(power, 1, 2), marking: "VP 4471" },
    padlock(crew, 2, gate_end),
  ]
  for id in [north[..], creek[..]] { record_chain(gus, id, row) }
  record_chain(
    gus,
    creek,
    [copy row[0], copy row[1], padlock(crew, 1, gate_end)],
    "Rehung after the valve work.",
  )
  record_chain(gus, orchard, [
    padlock(farmer, post_end, 1),
    padlock(power, post_end, 1),
    padlock(crew, 1, gate_end),
  ])
  record_chain(gus, wash, [padlock(farmer, post_end, 1), padlock(crew, 2, gate_end)])
  Valley { supervisor, gus, ann, bo, gus_id, north, creek, orchard, wash, ridge }
}
