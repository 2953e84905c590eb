// The people and gates that tests start from. A scene starts on March 1, 2027.
import server/scenarios { TestClient }
import ../share/chain { Owner, Padlock }
import ../share/chains { gate_end, in_pieces, padlock, post_end, row_of_both, with_stranger }
import ./helpers { add_company, add_gate, edit_gate, invited, record_chain, signed_in }

// Gus is a land agent, and Ann and Bo are landowners.
pub data Setup {
  supervisor: TestClient,
  gus: TestClient,
  ann: TestClient,
  bo: TestClient,
  gus_id: Text,
  ann_id: Text,
  bo_id: Text,
  power_id: Text,  // Valley Power
  crew_id: Text,   // Pipeline Crew

  // The gates' ids. Each setup below says which of these it registers.
  north: Text = "",
  creek: Text = "",
  orchard: Text = "",
  wash: Text = "",
  mill: Text = "",
  ridge: Text = "",
}

pub fn Setup.power(self) -> Owner { :company(@power_id) }
pub fn Setup.crew(self) -> Owner { :company(@crew_id) }

fn people_and_companies(gus_name: Str, ann_name: Str, bo_name: Str) -> Setup {
  supervisor = signed_in("admin")
  (gus, gus_id) = invited(gus_name, :agent)
  (ann, ann_id) = invited(ann_name)
  (bo, bo_id) = invited(bo_name)
  power_id = add_company(supervisor, "Valley Power", :blue)
  crew_id = add_company(supervisor, "Pipeline Crew", :orange)
  Setup { supervisor, gus, ann, bo, gus_id, ann_id, bo_id, power_id, crew_id }
}

// Something of everything, for tests of the page and for screenshots.
// - North pasture is Ann's, and everyone gets through.
// - Creek crossing is Ann's, and Valley Power is bypassed.
// - Orchard lane is Bo's, and Bo and Valley Power hang side by side.
// - Dry wash is Bo's, and its chain is in two pieces.
// - Ridge road is nobody's, and has never been recorded.
pub fn valley() -> Setup {
  here = people_and_companies("Gus Ortega", "Ann Keller", "Bo Lindqvist")
  both: List<Text> = [copy here.power_id, copy here.crew_id]
  north = add_gate(here.gus, "North pasture", 2.4, here.ann_id, both)
  creek = add_gate(here.gus, "Creek crossing", 5.15, here.ann_id, both)
  orchard = add_gate(here.gus, "Orchard lane", 11, here.bo_id, both)
  wash = add_gate(here.gus, "Dry wash", 14.8, here.bo_id, [copy here.crew_id])
  ridge = add_gate(here.gus, "Ridge road", 21.3, none, both)
  edit_gate(here.gus, creek, gate => {
    gate.directions = "Second track past the silo. Soft after rain."
  })

  row: List<Padlock> = [
    padlock(:landowner, post_end, 1),
    Padlock { ..padlock(here.power(), 1, 2), marking: "VP 4471" },
    padlock(here.crew(), 2, gate_end),
  ]
  for id in [north[..], creek[..]] { record_chain(here.gus, id, row) }
  bypass = row[..2] + [padlock(here.crew(), 1, gate_end)]
  record_chain(here.gus, creek, bypass, "Rehung after the valve work.")
  record_chain(here.gus, orchard, [
    padlock(:landowner, post_end, 1),
    padlock(here.power(), post_end, 1),
    padlock(here.crew(), 1, gate_end),
  ])
  record_chain(here.gus, wash, in_pieces(here.crew()))
  Setup { ..here, north, creek, orchard, wash, ridge }
}

// Gates that lock nobody out, so that any on the list can be put off.
// - Dry wash is Bo's, and isn't held shut.
// - Mill race is Ann's, and has an unknown padlock.
// - Ridge road is Ann's, and has never been recorded.
// - North pasture is Ann's, and needs no visit.
pub fn farms() -> Setup {
  here = people_and_companies("Gus", "Ann", "Bo")
  wash = add_gate(here.gus, "Dry wash", 4, here.bo_id, [copy here.crew_id])
  mill = add_gate(here.gus, "Mill race", 3, here.ann_id, [copy here.power_id])
  ridge = add_gate(here.gus, "Ridge road", 2, here.ann_id, [copy here.power_id])
  north = add_gate(here.gus, "North pasture", 1, here.ann_id, [copy here.power_id])
  record_chain(here.gus, wash, in_pieces(here.crew()))
  record_chain(here.gus, mill, with_stranger(here.power()))
  record_chain(here.gus, north, row_of_both(here.power()))
  Setup { ..here, wash, mill, ridge, north }
}

// The supervisor's list of visits, as `farms` leaves it.
pub const whole_list: List<Text> = ["Dry wash", "Mill race", "Ridge road"]

// Just Creek, which is Ann's, has no record and lists no company.
pub fn unlisted_creek() -> Setup {
  here = people_and_companies("Gus", "Ann", "Bo")
  creek = add_gate(here.gus, "Creek", 9, here.ann_id)
  Setup { ..here, creek }
}

// ## More gates for a setup

pub type Holder = ann | power | crew | stranger

// Registers a gate of Ann's and records its chain. The points are numbered as for `padlock`.
pub fn gate_with(
  here: Setup,
  hung: [(Holder, Int, Int)],
  name: Str = "Mill race",
  listed: [Holder] = [:power, :crew],
) -> Text {
  owners: List<Owner> = [:landowner, here.power(), here.crew(), :unknown]
  companies = listed.filter_map(it => if owners[Int(it)] is :company(id) { some(id) } else { none })
  id = add_gate(here.gus, name, 30, here.ann_id, companies)
  record_chain(
    here.gus,
    id,
    hung.map(((holder, from, to)) => padlock(owners[Int(holder)], from, to)),
  )
  id
}

// Ann and 19 companies each have a padlock from the post to the gate.
pub fn crowded_gate(here: Setup) -> Text {
  companies = List.filled_by(19, i => add_company(here.supervisor, "Northern Utility {i + 1}"))
  id = add_gate(here.gus, "Yard gate", 40, here.ann_id, companies)
  owners = [Owner.landowner] + companies.map(company => Owner.company(company))
  record_chain(here.gus, id, owners.map(owner => padlock(owner, post_end, gate_end)))
  id
}
