// What a visitor sees.
import ../../share/chain { Padlock }
import ../../share/parties
import ../../share/parties { Party }
import ../../share/rehang
import ./drawing/picture { Thumbnail }
import ./sign_in { SignInForm }

const example_parties: List<Party> = [
  parties.landowner("Farmer"),
  Party { owner: :company("power"), name: "Electric utility", paint: :blue },
  Party { owner: :company("crew"), name: "Pipeline crew", paint: :orange },
]

pub view Welcome() {
  loose =
    example_parties.map(party => Padlock { owner: party.owner, from: :gate_end, to: :gate_end })

  <main class="welcome">
    <div class="stack">
      <h1>"Padlocks on the Gate"</h1>
      <p>
        "One chain, with a padlock for everyone who needs to get through. This register shows how each gate's chain hangs, and who is locked out when it's rehung wrongly."
      </p>
      <Thumbnail padlocks={rehang.in_a_row(loose)} needed={example_parties}/>
    </div>
    <SignInForm/>
  </main>
}
