// All that's shown about one gate.
import server/backend { User }
import ./access
import ./account
import ./rows { Milepost }
import ./state { State }

// `landowner` is their name, or "" if they have no account.
pub data GateFile {
  key id: Text,
  name: Text,
  milepost: Milepost,
  directions: Text,
  landowner: Text,
}

export query show(user: User, db: State, id: Text) -> GateFile {
  gate = access.gate(db, user, id)
  GateFile {
    id,
    name: gate.saved.name,
    milepost: gate.saved.milepost,
    directions: gate.saved.directions,
    landowner: account.name_of(db, gate.landowner_id),
  }
}
