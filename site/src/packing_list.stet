// All that an agent has to bring for their booked gates.
import locale
import ../../share/chain { Owner }
import ../../share/parties { Party }
import ../../share/supplies { Supplies }
import ../../src/visits { Stop }
import ./wording

pub view PackingList(stops: [Stop]) {
  live items = totals(stops)

  if not @items.is_empty() {
    <div class="packing-list card stack">
      <h2>"What to bring"</h2>
      <ul>
        for i, item in @items key i { <li class="written">{item}</li> }
      </ul>
    </div>
  }
}

fn totals(stops: [Stop]) -> List<Text> {
  keys = by_party(stops, it => copy it.keys).map(need => {
    "{need.party}'s key for {need.gates.size.with_noun("gate", "gates")}: {locale.list(need.gates)}"
  })

  new_padlocks = by_party(stops, it => copy it.new_padlocks).map(need => {
    count = need.gates.size.with_noun("new padlock", "new padlocks")
    "{count} from {need.party}: {locale.list(need.gates)}"
  })

  var items = keys + new_padlocks
  spare_links = stops.sum(stop => stop.supplies?.spare_links else 0)
  if spare_links > 0 { items.push(wording.spare_links(spare_links)) }
  if stops.any(stop => stop.supplies?.needs_cutters == true) { items.push("Bolt cutters") }
  items
}

// A party's name, and those of the gates that need something from them.
data Need { party: Text, gates: List<Text> = [] }

fn by_party(stops: [Stop], wanted: fn(Supplies) -> List<Party>) -> List<Need> {
  var needs = Map<Identity, Need>()
  for stop in stops {
    for party in wanted(stop.supplies else continue) {
      needs.get_or_insert(identity(stop, party.owner), Need { party: party.name }).gates
        .push(stop.gate.name)
    }
  }

  needs.values()
}

// Two landowners may have the same name, and nothing says that two gates with no account share one.
type Identity = company(Text) | landowner(Text) | landowner_of_gate(Text)

fn identity(stop: Stop, owner: Owner) -> Identity {
  if owner is :company(id) { return :company(id) }
  if stop.landowner_id.is_empty() {
    :landowner_of_gate(stop.gate.id)
  } else {
    :landowner(stop.landowner_id)
  }
}
