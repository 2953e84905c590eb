// How to put a faulty chain right.
import locale
import ../../share/chain { Chain, max_padlocks }
import ../../share/parties { Party }
import ../../share/rehang
import ./drawing/picture { Thumbnail }
import ./summary { summarize }

pub view Remedy(padlocks: Chain, needed: [Party]) {
  if summarize(padlocks, needed).is_sound { return }

  missing = needed.filter(party => not padlocks.any(padlock => padlock.owner == party.owner))

  <h2>"How it should hang"</h2>
  <p class="remedy">
    "Hang the padlocks one after another, so that opening any of them parts the chain."
    if not missing.is_empty() {
      " It also needs one from {locale.list(missing.map(it => it.name))}."
    }
    if padlocks.any(padlock => padlock.owner is :unknown) {
      " Leave out any whose owner isn't known."
    }
  </p>
  if rehang.mended(padlocks, needed.map(party => party.owner)) is some(mended) {
    <Thumbnail padlocks={mended} needed={needed}/>
  } else {
    <p class="empty">
      "This gate needs more than {max_padlocks} padlocks, which is more than can be recorded."
    </p>
  }
}
