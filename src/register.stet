// The list of gates.
import server/backend { User }
import ./access
import ./account
import ./rows { Milepost }
import ./state { State }

pub data ListedGate { key id: Text, name: Text, milepost: Milepost, landowner: Text }

export query list(user: User, db: State) -> List<ListedGate> {
  access.gates(db, user).map(gate => ListedGate {
    id: gate.id,
    name: gate.saved.name,
    milepost: gate.saved.milepost,
    landowner: account.name_of(db, gate.landowner_id),
  })
}
