// The plan for putting a faulty chain right.
import icons { Icon }
import ../../share/chain { Owner, Padlock, Point, max_padlocks }
import ../../share/parties
import ../../share/parties { Party }
import ../../share/repair
import ../../share/repair { Plan, Step }
import ../../share/supplies
import ../../src/arrangements { Arrangement }
import ./drawing/picture { Thumbnail }
import ./proposal { Proposal }
import ./wording

pub view RepairPlan(gate_id: Str, latest: Arrangement, is_staff: Bool) {
  var unavailable = List<Owner>()
  live outcome = repair.plan(latest.chain, latest.parties.map(party => party.owner), @unavailable)

  <section class="repair-plan">
    <h2>"Repair plan"</h2>
    if is_staff and @outcome is not :too_many_padlocks {
      <KeyMarks needed={latest.parties} unavailable={edit @unavailable}/>
    }
    match @outcome {
      :planned(plan) => {
        <PlanDetails plan={plan} known={latest.parties}/>
        if is_staff {
          proposal = Proposal { padlocks: plan.row, follows: latest.number }
          <a class="button" href={proposal.editor_address(gate_id)}>
            <Icon name={icons.clipboard_check}/>"Record as planned"
          </a>
        }
      }
      :too_few_keys => <p class="empty">"This chain can't be rehung without more keys."</p>
      :too_many_padlocks => <p class="empty">
        "This gate needs more than {max_padlocks} padlocks, which is more than can be recorded."
      </p>
    }
  </section>
}

view KeyMarks(needed: [Party], edit unavailable: List<Owner>) {
  fn mark(owner: Owner, is_unavailable: Bool) {
    @unavailable.retain(other => other != owner)
    if is_unavailable { @unavailable.push(owner) }
  }

  <fieldset class="marks" data-never-store="">
    <legend>"Unavailable keys"</legend>
    for i, party in needed key i {
      <label>
        <input
          type="checkbox"
          checked={@unavailable.has(party.owner)}
          on.change={mark(party.owner, checked)}
        />
        "{party.name}'s key"
      </label>
    }
  </fieldset>
}

view PlanDetails(plan: Plan, known: [Party]) {
  <p class="bring"><strong>{wording.bring(supplies.for_plan(plan, known))}</strong></p>
  <ol class="steps">
    for i, step in plan.steps key i { <li>{instruction(step, known, plan.spare_links)}</li> }
  </ol>
  <Thumbnail padlocks={plan.row} needed={known}/>
}

fn instruction(step: Step, known: [Party], spares: [Point]) -> Text {
  match step {
    :cut(it) => "Cut off {described(it, known)} at {place(it, spares)}."
    :move(was, becomes) =>
      "Move {described(was, known)} from {place(was, spares)} to {place(becomes, spares)}."
    :add(it) =>
      "Add a new padlock from {parties.named(known, it.owner).name} at {place(it, spares)}."
  }
}

fn described(padlock: Padlock, known: [Party]) -> Text {
  whose: Text = if padlock.owner is :unknown {
    "the unknown"
  } else {
    "{parties.named(known, padlock.owner).name}'s"
  }

  if padlock.marking.is_blank() {
    "{whose} padlock"
  } else {
    "{whose} padlock marked “{padlock.marking}”"
  }
}

fn place(padlock: Padlock, spares: [Point]) -> Text {
  (from, to) = (point_name(padlock.from, spares), point_name(padlock.to, spares))
  if padlock.from == padlock.to { "{from} alone" } else { "{from}–{to}" }
}

fn point_name(point: Point, spares: [Point]) -> Text {
  name = point.label().lower_ascii()
  if spares.has(point) { "spare {name}" } else { name }
}
