// What an agent has to bring to carry out a plan.
import ./chain { Chain }
import ./parties
import ./parties { Party }
import ./repair
import ./repair { Plan }

pub data Supplies {
  keys: List<Party>,
  new_padlocks: List<Party>,
  spare_links: Int,
  needs_cutters: Bool,
}

pub fn for_plan(plan: Plan, known: [Party]) -> Supplies {
  added = plan.steps.filter_map(step => if step is :add(it) { some(it.owner) } else { none })
  Supplies {
    keys: plan.keys.map(owner => parties.named(known, owner)),
    new_padlocks: added.map(owner => parties.named(known, owner)),
    spare_links: plan.spare_links.size,
    needs_cutters: plan.steps.any(step => step is :cut(_)),
  }
}

// For the plan that's shown while every key is available, if the chain has one.
pub fn for_chain(padlocks: Chain, needed: [Party]) -> Supplies? {
  :planned(plan) = repair.plan(padlocks, needed.map(party => party.owner), []) else return none
  for_plan(plan, needed)
}
