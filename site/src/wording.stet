// Phrases that several screens use.
import locale
import ../../share/supplies { Supplies }
import ../../src/rows { Milepost }

pub fn place(milepost: Milepost, landowner: Str) -> Text {
  if landowner.is_empty() { "Mile {milepost}" } else { "Mile {milepost} · {landowner}" }
}

pub fn bring(supplies: Supplies) -> Text {
  items = supplies.keys.map(party => "{party.name}'s key")
    + supplies.new_padlocks.map(party => "a new padlock from {party.name}")
    + hardware(supplies.spare_links, supplies.needs_cutters)
  "Bring {locale.list(items)}."
}

pub fn hardware(spare_links: Int, needs_cutters: Bool) -> List<Text> {
  var items = List<Text>()
  if spare_links > 0 {
    items.push(spare_links.with_noun("spare link", "spare links"))
  }

  if needs_cutters { items.push("bolt cutters") }
  items
}
