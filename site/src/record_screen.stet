// Where an agent records how a chain hangs, and sees as they go who it lets through.
import form_state
import icons { Icon }
import router
import extra/undo
import widgets/toasts
import ../../share/chain { Chain, Owner, Padlock, max_padlocks }
import ../../share/parties
import ../../share/parties { Party }
import ../../share/rehang
import ../../src/arrangements { Arrangement }
import ../../src/companies
import ../../src/gate_file { GateFile }
import ../../src/records
import ./chain_explorer { ChainExplorer }
import ./drawing/picture { Thumbnail }
import ./layout { Shell }
import ./padlock_fields { PadlockFields }
import ./proposal { Proposal, in_address }
import ./summary { ChainAlert }

view RecordScreen(id: Text) at "/gates/{id}/record" in Shell {
  live gate = await Server.gate_file.show(id)
  live listed = await Server.companies.list()
  live owners: List<Party> = [parties.landowner(@gate.landowner)]
    + @listed.map(it => Party {
      owner: :company(it.id),
      name: it.company.name,
      paint: it.company.paint,
    })
    + [parties.unknown_owner()]

  <title>"Record {@gate.name}"</title>
  <main class="flow">
    <hgroup>
      <h1>"Record the chain at {@gate.name}"</h1>
      <p>
        "Number the links that padlocks are shut through, and say which two each padlock joins. Record it as it hangs, even if that's wrong."
      </p>
    </hgroup>
    <ChainEditor key={id} gate={@gate} owners={@owners}/>
  </main>
}

// A gate's first record starts from a row with a padlock for each party, since most are like that.
fn starting_chain(gate: GateFile) -> Chain {
  if gate.latest is some(latest) { return latest.chain }
  var padlocks: Chain = []
  for owner in parties.at_gate(gate.companies, []) {
    if padlocks.size < max_padlocks { padlocks = rehang.with_padlock(padlocks, owner) }
  }

  padlocks
}

// This doesn't edit a Draft, which would merge two agents' changes into a chain that neither saw.
// Nor is its typing stored, since a reload would put that back on top of a newer record.
view ChainEditor(gate: GateFile, owners: [Party]) {
  var planned = in_address()
  var proposal = @planned
    else Proposal { padlocks: starting_chain(gate), follows: gate.latest?.number else 0 }
  var history = undo.History<Proposal>.new()
  live padlocks = @proposal.padlocks
  live needed = parties.at_gate(gate.companies, @padlocks).map(it => parties.named(owners, it))

  // The history has neither the note, nor a marking that's still being typed.
  task guard_unsaved_work {
    run while @planned is not none or @history.can_undo() or form_state.is_dirty("chain-editor")
    await router.ask_before_leaving("Leave without saving this record?")
  }

  fn propose(changed: Proposal) {
    @history.change(edit @proposal, it => { it = changed })
  }

  fn change_to(chain: Chain) { propose(Proposal { ..@proposal, padlocks: chain }) }

  <form
    id="chain-editor"
    class="editor"
    data-never-store=""
    on.submit={
      // allow(unchecked-edit): the note starts blank, and `follows` refuses a stale chain.
      await Server.records.save(gate.id, @proposal.follows, @padlocks, form)
      toasts.show("The chain has been recorded.", kind: :success)

      // Back would otherwise offer the same plan again, as if it hadn't been recorded.
      if @planned is none {
        router.push("/gates/{gate.id}")
      } else {
        router.replace("/gates/{gate.id}")
      }
    }
  >
    <div class="preview">
      <ChainAlert padlocks={@padlocks} needed={@needed}/>
      <ChainExplorer padlocks={@padlocks} needed={@needed} is_numbered={true}/>
    </div>
    <div class="stack">
      <div class="row tools">
        <button
          type="button"
          disabled={@padlocks.size == max_padlocks}
          on.click={change_to(rehang.with_padlock(@padlocks, next_owner(@padlocks, @needed)))}
        >
          <Icon name={icons.plus}/>"Add a padlock"
        </button>
        <button type="button" on.click={change_to(rehang.in_a_row(@padlocks))}>
          "Hang in a row"
        </button>
        <button
          type="button"
          class="ghost end"
          disabled={not @history.can_undo()}
          on.click={@history.undo(edit @proposal)}
        >
          <Icon name={icons.undo_2}/>"Undo"
        </button>
      </div>
      <PadlockList padlocks={@padlocks} owners={owners} on.change={change_to(value)}/>
      <label>
        "Note" <textarea name="note" placeholder="What you found, and what you did"></textarea>
      </label>
      if gate.latest is some(latest) and latest.number != @proposal.follows {
        <NewerArrangement
          latest={latest}
          on.use_theirs={propose(Proposal { padlocks: latest.chain, follows: latest.number })}
          on.keep_mine={propose(Proposal { ..@proposal, follows: latest.number })}
        />
      }
      <div class="row">
        <button class="primary">"Save record"</button>
        <button type="button" on.click={router.push("/gates/{gate.id}")}>"Cancel"</button>
      </div>
    </div>
  </form>
}

// A new padlock most likely belongs to a party that has none yet.
fn next_owner(padlocks: [Padlock], needed: [Party]) -> Owner {
  needed.first_where(party => not padlocks.any(it => it.owner == party.owner))?.owner else :unknown
}

view PadlockList(padlocks: Chain, owners: [Party], on.change: Chain) {
  live links = rehang.used_links(padlocks)
  live spare = rehang.spare_link(padlocks)

  fn put(position: Int, padlock: Padlock?) {
    var changed = copy padlocks
    if padlock is some(edited) { changed[position] = edited } else { _ = changed.remove(position) }
    on.change(changed)
  }

  if padlocks.is_empty() { <p class="empty">"There are no padlocks on this chain."</p> }
  <ol class="padlocks">
    for position, padlock in padlocks key position {
      <PadlockFields
        number={position + 1}
        padlock={padlock}
        owners={owners}
        links={@links}
        spare={@spare}
        on.change={put(position, value)}
        on.remove={put(position, none)}
      />
    }
  </ol>
}

// The server refuses the agent's chain until they've looked at this and chosen.
view NewerArrangement(latest: Arrangement, on.use_theirs, on.keep_mine) {
  <div class="newer card stack" role="alert">
    <strong>"{latest.author} has saved a newer arrangement"</strong>
    <Thumbnail padlocks={latest.chain} needed={latest.parties}/>
    if not latest.note.is_blank() { <blockquote class="written">{latest.note}</blockquote> }
    <p>"Compare it with yours before you save. Theirs stays in the history either way."</p>
    <div class="row tools">
      <button type="button" on.click={on.use_theirs()}>"Start from theirs"</button>
      <button type="button" on.click={on.keep_mine()}>"Mine is how it hangs now"</button>
    </div>
  </div>
}
