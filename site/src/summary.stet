// What a chain comes to, in one sentence.
import icons { Icon }
import locale
import ../../share/chain { Padlock }
import ../../share/parties { Party }
import ../../share/passage

pub data Summary { text: Text, is_sound: Bool = false }

pub fn summarize(padlocks: [Padlock], needed: [Party]) -> Summary {
  spec is_shut = passage.is_connected(padlocks, none)
  spec shut_out =
    needed.filter(it => passage.is_connected(padlocks, some(it.owner))).map(it => it.name)

  // Nobody is told that all is well while the gate stands open or someone is locked out.
  claim result.is_sound
    == (is_shut and every party in needed { not passage.is_connected(padlocks, some(party.owner)) })
  claim (result.text == "Every party can get through.") == result.is_sound

  // Otherwise it names everyone who is locked out, and nobody else.
  claim if not is_shut {
    result.text.starts_with("The chain doesn't hold the gate shut")
  }

  claim if is_shut and shut_out.size == 1 { result.text == "{shut_out[0]} is locked out." }
  claim if is_shut and shut_out.size > 1 {
    any locale.list(items, _) returned joined {
      items == shut_out and result.text == "{joined} are locked out."
    }
  }

  if not passage.holds_shut(padlocks) {
    return Summary { text: "The chain doesn't hold the gate shut, so anyone can get through." }
  }

  names = needed.filter(party => not passage.gets_through(padlocks, party.owner)).map(it => it.name)
  match names.size {
    0 => Summary { text: "Every party can get through.", is_sound: true }
    1 => Summary { text: "{names[0]} is locked out." }
    else => Summary { text: "{locale.list(names)} are locked out." }
  }
}

pub view ChainAlert(padlocks: [Padlock], needed: [Party]) {
  live summary = summarize(padlocks, needed)

  <p
    class="alert summary"
    class.success={@summary.is_sound}
    class.danger={not @summary.is_sound}
    role="status"
  >
    <Icon name={if @summary.is_sound { icons.circle_check } else { icons.triangle_alert }}/>
    <strong>{@summary.text}</strong>
  </p>
}
