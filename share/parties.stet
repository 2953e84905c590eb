// Those who need to get through a gate, and how each of them fares.
import ./chain { Owner, Padlock }
import ./passage

// What a company's padlocks look like in a drawing. Green is kept for the landowner and gray for an
// unknown owner, and there's no red, since that marks a bypass.
pub type Paint = blue | orange | purple | teal | yellow | pink | brown

// An owner as the page shows them. Only a company has a paint.
pub data Party { owner: Owner, name: Text, paint: Paint? = none }

// `name` is "" for a landowner who has no account.
pub fn landowner(name: Str) -> Party {
  Party { owner: :landowner, name: if name.is_empty() { "Landowner" } else { name } }
}

pub fn earlier_landowner() -> Party { Party { owner: :landowner, name: "Earlier landowner" } }

pub fn unknown_owner() -> Party { Party { owner: :unknown, name: "Unknown owner" } }

pub fn named(known: [Party], owner: Owner) -> Party {
  known.first_where(party => party.owner == owner) else unknown_owner()
}

// A gate's parties are its landowner, the companies listed for it, and any other company that has a
// padlock there. Without those last, a mistake in the list could hide a bypassed padlock.
pub fn at_gate(companies: [Text], padlocks: [Padlock]) -> List<Owner> {
  claim every owner: Owner { result.has(owner) == is_party(companies, padlocks, owner) }

  var parties: List<Owner> = [:landowner]
  parties.append(companies.map(id => Owner.company(id)))
  for padlock in padlocks {
    if padlock.owner is :company(_) and not parties.has(padlock.owner) {
      parties.push(padlock.owner)
    }
  }

  parties
}

// The ids of those parties that are companies.
pub fn companies_at_gate(companies: [Text], padlocks: [Padlock]) -> List<Text> {
  claim every id: Text {
    result.has(id) == is_party(companies, padlocks, :company(id))
  }

  at_gate(companies, padlocks).filter_map(it => if it is :company(id) { some(id) } else { none })
}

pub spec fn is_party(companies: [Text], padlocks: [Padlock], owner: Owner) -> Bool {
  :company(id) = owner else return owner is :landowner
  companies.has(id) or any padlock in padlocks { padlock.owner == owner }
}

pub type Verdict = gets_through | bypassed | no_padlock

pub fn verdict(padlocks: [Padlock], party: Owner) -> Verdict {
  claim (result is :gets_through) == not passage.is_connected(padlocks, some(party))
  claim if result is not :gets_through {
    (result is :bypassed) == any padlock in padlocks { padlock.owner == party }
  }

  if passage.gets_through(padlocks, party) { return :gets_through }
  if padlocks.any(padlock => padlock.owner == party) { :bypassed } else { :no_padlock }
}

pub fn first_bypassed(padlocks: [Padlock], needed: [Party]) -> Party? {
  needed.first_where(party => verdict(padlocks, party.owner) is :bypassed)
}

pub fn locked_out(companies: [Text], padlocks: [Padlock]) -> List<Owner> {
  claim every party: Owner {
    result.has(party)
      == (at_gate(companies, padlocks).has(party) and passage.is_connected(padlocks, some(party)))
  }

  at_gate(companies, padlocks).filter(party => not passage.gets_through(padlocks, party))
}
