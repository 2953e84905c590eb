// How to put a faulty chain right.
import locale
import ../../share/chain { Chain, Owner, Padlock }
import ../../share/parties { Party }
import ../../share/rehang
import ./drawing/picture { Thumbnail }
import ./summary { summarize }

pub view Remedy(padlocks: Chain, needed: [Party]) {
  if summarize(padlocks, needed).is_sound { return }

  missing = needed.filter(party => not padlocks.any(padlock => padlock.owner == party.owner))

  // In the row, an unknown padlock would let a stranger through.
  known = padlocks.filter(padlock => padlock.owner is not :unknown)
  mended = row_with(known, missing.map(party => party.owner)) else return

  <h2>"How it should hang"</h2>
  <p class="remedy">
    "Hang the padlocks one after another, so that opening any of them parts the chain."
    if not missing.is_empty() {
      " It also needs one from {locale.list(missing.map(it => it.name))}."
    }
    if known.size < padlocks.size { " Leave out any whose owner isn't known." }
  </p>
  <Thumbnail padlocks={mended} needed={needed}/>
}

// Returns none if the chain has no room for the new owners' padlocks.
fn row_with(padlocks: [Padlock], owners: [Owner]) -> Chain? {
  added = owners.map(owner => Padlock { owner, from: :gate_end, to: :gate_end })
  rehang.in_a_row(try Chain.of(padlocks + added))
}
