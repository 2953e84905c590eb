// What an agent has to bring to carry out a plan.
import ./parties
import ./parties { Party }
import ./repair { Plan }

pub data Supplies {
  keys: List<Party>,
  new_padlocks: List<Party>,
  spare_links: Int,
  needs_cutters: Bool,
}

pub fn for_plan(plan: Plan, known: [Party]) -> Supplies {
  added = plan.steps.filter_map(step => if step is :add(it) { some(it.owner) } else { none })
  Supplies {
    keys: plan.keys.map(owner => parties.named(known, owner)),
    new_padlocks: added.map(owner => parties.named(known, owner)),
    spare_links: plan.spare_links.size,
    needs_cutters: plan.steps.any(step => step is :cut(_)),
  }
}
