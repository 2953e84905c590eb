// Phrases that several screens use.
import locale
import ../../share/supplies { Supplies }
import ../../src/rows { Milepost }

pub fn place(milepost: Milepost, landowner: Str) -> Text {
  if landowner.is_empty() { "Mile {milepost}" } else { "Mile {milepost} · {landowner}" }
}

pub fn bring(supplies: Supplies) -> Text {
  var items = supplies.keys.map(party => "{party.name}'s key")
  items += supplies.new_padlocks.map(party => "a new padlock from {party.name}")
  if supplies.spare_links > 0 { items.push(spare_links(supplies.spare_links)) }
  if supplies.needs_cutters { items.push("bolt cutters") }
  "Bring {locale.list(items)}."
}

pub fn spare_links(count: Int) -> Text { count.with_noun("spare link", "spare links") }
