// A chain that's waiting in the editor to be recorded.
import json { Json }
import router
import ../../share/chain { Chain }

// `follows` is the number of the record that the chain is meant to come after. Undo takes the two
// back together, so an old chain can't be left with a newer record's number.
pub data Proposal is Json { padlocks: Chain, follows: Int }

// The address holds the whole proposal, so the editor opens on just what was shown, even after a
// reload or someone else's record. It's in the fragment, which is never sent to the server.
pub fn Proposal.editor_address(self, gate_id: Str) -> Href {
  "/gates/{gate_id}/record#{json.encode(self)}"
}

pub fn in_address() -> Proposal? { json.try_decode<Proposal>(router.fragment()) }
