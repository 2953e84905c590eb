// Those who need to get through a gate, as the page shows them.
import ./chain { Owner }

// What a company's padlocks look like in a drawing. Green is kept for the landowner and gray for an
// unknown owner, and there's no red, since that marks a bypass.
pub type Paint = blue | orange | purple | teal | yellow | pink | brown

pub data Party { owner: Owner, name: Text, paint: Paint? = none }
