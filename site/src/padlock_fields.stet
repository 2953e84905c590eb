// The controls for one padlock in the editor.
import icons { Icon }
import ../../share/chain { Marking, Padlock, Point }
import ../../share/parties
import ../../share/parties { Party }
import ./party_marks { PartyMark }

// `links` has those that are in use, and `spare` is one more that isn't.
pub view PadlockFields(
  number: Int,
  padlock: Padlock,
  owners: [Party],
  links: [Point],
  spare: Point?,
  on.change: Padlock,
  on.remove,
) {
  fn set_owner(position: Int) {
    if owners.get(position) is some(party) { on.change(Padlock { ..padlock, owner: party.owner }) }
  }

  fn set_marking(text: Str) {
    if Marking.of(text) is some(marking) { on.change(Padlock { ..padlock, marking }) }
  }

  <li class="card">
    <div class="heading">
      <PartyMark party={parties.named(owners, padlock.owner)}/>
      <strong class="grow">"Padlock {number}"</strong>
      <button
        type="button"
        class="ghost icon small"
        aria-label="Remove padlock {number}"
        on.click={on.remove()}
      >
        <Icon name={icons.trash_2}/>
      </button>
    </div>
    <div class="pair">
      <select
        aria-label="Owner of padlock {number}"
        value={owners.find_where(party => party.owner == padlock.owner) else 0}
        on.change={set_owner(value)}
      >
        for position, party in owners key position {
          <option value={position}>{party.name}</option>
        }
      </select>
      <span class="muted">"marked"</span>
      <input
        // A form only counts its named fields as unsaved work.
        name="marking-{number}"
        aria-label="Marking on padlock {number}"
        placeholder="Optional"
        maxlength="20"
        value={Text(padlock.marking)}
        on.change={set_marking(value)}
        // Enter would save the record, which can't be taken back.
        on.keydown.enter={event.prevent_default()}
      />
    </div>
    <div class="pair">
      <PointSelect
        label="Padlock {number} joins"
        point={padlock.from}
        links={links}
        spare={spare}
        on.pick={on.change(Padlock { ..padlock, from: value })}
      />
      <span class="muted">"joined to"</span>
      <PointSelect
        label="Padlock {number} is joined to"
        point={padlock.to}
        links={links}
        spare={spare}
        on.pick={on.change(Padlock { ..padlock, to: value })}
      />
    </div>
  </li>
}

view PointSelect(label: Str, point: Point, links: [Point], spare: Point?, on.pick: Point) {
  live choices: List<Point> = [:post_end] + links + [:gate_end]

  fn pick(name: Str) {
    if (@choices.first_where(it => it.label() == name) else spare) is some(picked) {
      on.pick(picked)
    }
  }

  <select aria-label={label} value={point.label()} on.change={pick(value)}>
    for choice in @choices key choice.label() {
      <option value={choice.label()}>{choice.label()}</option>
    }
    if spare is not none { <option value="new">"A new link"</option> }
  </select>
}
