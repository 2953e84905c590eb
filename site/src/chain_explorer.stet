// A chain's picture, with a button for each party that shows what happens when they use their key.
import icons { Icon }
import locale
import extra/zoomable { Zoomable }
import ../../share/chain { Owner, Padlock }
import ../../share/parties
import ../../share/parties { Party, Verdict }
import ../../share/passage
import ./drawing/picture { ChainPicture, is_on_route }
import ./party_marks { PartyMark }

// Until the person chooses, the picture shows the first bypass, since that's what they came to see.
type Choice = first_bypassed | nobody | party(Owner)

pub view ChainExplorer(padlocks: [Padlock], needed: [Party], is_numbered: Bool = false) {
  var choice = Choice.first_bypassed
  live tried: Party? = match @choice {
    :first_bypassed => parties.first_bypassed(padlocks, needed)
    :nobody => none
    :party(owner) => needed.first_where(it => it.owner == owner)
  }

  <div class="explorer">
    <figure>
      <Zoomable label="The chain" most={4.0}>
        <ChainPicture
          padlocks={padlocks}
          known={needed}
          opener={@tried?.owner}
          is_numbered={is_numbered}
        />
      </Zoomable>
      <figcaption aria-live="polite">
        if @tried is some(party) {
          {explanation(padlocks, needed, party)}
        } else {
          "Choose a party to see what happens when they use their key."
        }
      </figcaption>
    </figure>
    <div class="keys" role="group" aria-label="Who gets through">
      for i, party in needed key i {
        is_tried = @tried == party
        <KeyButton
          party={party}
          verdict={parties.verdict(padlocks, party.owner)}
          aria-pressed={is_tried}
          on.click={@choice = if is_tried { :nobody } else { :party(party.owner) }}
        />
      }
    </div>
  </div>
}

view KeyButton(party: Party, verdict: Verdict, ...button) {
  <button type="button" class="plain key" ...>
    <PartyMark party={party}/>
    <span>
      <strong>{party.name}</strong>
      <small class={if verdict is :gets_through { "success" } else { "danger" }}>
        <Icon name={if verdict is :gets_through { icons.check } else { icons.x }}/>
        {verdict_label(verdict)}
      </small>
    </span>
  </button>
}

table verdict_label(verdict: Verdict) -> Str {
  :gets_through => "Gets through"
  :bypassed     => "Locked out: bypassed"
  :no_padlock   => "Locked out: no padlock"
}

fn explanation(padlocks: [Padlock], known: [Party], party: Party) -> Text {
  if not passage.holds_shut(padlocks) {
    return "{party.name} needs no key, since the chain doesn't join its two ends."
  }

  own = if padlocks.count(it => it.owner == party.owner) == 1 { "padlock" } else { "padlocks" }
  route = passage.find_route(padlocks, party.owner)
    else return "When {party.name} takes off their {own}, the chain parts and the gate opens."
  holders = padlocks.filter(it => it.owner != party.owner and is_on_route(it, route))
  names = Set.of(holders.map(it => parties.named(known, it.owner).name)).keys()
  holding = "the gate is still held by {locale.list(names)}, along the red chain."
  if parties.verdict(padlocks, party.owner) is :no_padlock {
    "{party.name} has no padlock to take off, so {holding}"
  } else {
    "When {party.name} takes off their {own}, {holding}"
  }
}
