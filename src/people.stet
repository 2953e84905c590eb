// What the staff do to other people's accounts. Each can change those of a lower rank, and
// supervisors can also demote or disable each other. Nobody can change their own, so a supervisor
// is always left. Once someone is disabled, only a supervisor can undo that.
//
// Nothing here sets a password or an address, since whoever can do that can sign in as anyone, and
// read what's private to them. People choose their own passwords, by a link that's mailed to them.
import calls
import calls { Edit }
import server/backend { After, Staff, Tx }
import server/members
import server/password_reset
import ./access
import ./account { UserName }
import ./account_mail
import ./bookings
import ./roles
import ./roles { Role }
import ./state { database, State }

// If the role went to whoever came first, a stranger could take over a new server. If no
// supervisor can sign in, a new ADMIN_EMAIL adds another, who can then disable the old ones.
pub fn add_first_admin() {
  members.add_admin_from_env_with(
    "ADMIN_EMAIL",
    "ADMIN_PASSWORD",
    database,
    Role.supervisor.rank(),
    (draft, admin) => { draft.state.names.insert(admin.id, "Supervisor") },
  )
}

pub data Person {
  key id: Text,
  name: UserName,
  email: Text,
  role: Role,
  is_invited: Bool,
  is_disabled: Bool,
  may_change: Bool,
}

export query list(staff: Staff) -> List<Person> {
  database.members().list().items.map(member => Person {
    id: member.id,
    name: database.state().names.get(member.id) else "Unnamed",
    email: member.name,
    role: roles.with_rank(member.role),
    is_invited: member.invited,
    is_disabled: member.disabled,
    may_change: if roles.is_supervisor(staff.role) {
      member.id != staff.id
    } else {
      member.role < staff.role and not member.disabled
    },
  })
}

// Adds a member, and mails them a link. Until they've used it, inviting them again sends a new one.
// Checking the mail settings needs a port, which a transaction can't use. So this returns `After`,
// and Invitation's `save` is the transaction.
export mutation invite(_: Staff, name: UserName, email: Text, role: Role) -> After<Invitation, ()> {
  account_mail.check_can_send()
  After(Invitation { name, email, role })
}

data Invitation { name: UserName, email: Text, role: Role }

Invitation is backend.Change {
  fn save(self, staff: Staff, edit db: State, edit tx: Tx) {
    claim if succeeds { @role is :landowner or roles.is_supervisor(staff.role) }

    // It only gives a role to someone who is new, and it cancels nobody's visits.
    claim before members.set_role(_, id, _, _, _) { (old db.names).row(id) is none }
    claim identical(db.visits, old db.visits)

    if @role is not :landowner { access.require_supervisor(staff.role) }
    if tx.members.by_name(@email) is some(known) and known.role != @role.rank() {
      fail calls.invalid(
        "They're already a {roles.with_rank(known.role).title()}, and an invitation can't change that.",
        field: "role",
      )
    }

    member = password_reset.invite(edit tx, @email, members.as_staff(staff), database)
    match db.names.get(member.id) {
      none => members.set_role(edit tx, member.id, @role.rank(), members.as_staff(staff), database)
      some(saved) => if saved != @name and not roles.is_supervisor(staff.role) {
        fail calls.invalid(
          "They've been invited as {saved}. Only a supervisor can change that name.",
          field: "name",
        )
      }
    }

    db.names.put(member.id, @name)
  }
}

// Removes someone who hasn't accepted, which ends their link and frees their address.
export mutation withdraw(staff: Staff, edit db: State, edit tx: Tx, id: Text) {
  claim if succeeds {
    roles.is_supervisor(staff.role) or (old tx.members).get(id)?.disabled != true
  }

  // With their address free, a disabled person could be invited back in.
  if tx.members.get(id)?.disabled == true { access.require_supervisor(staff.role) }
  members.withdraw_invitation(edit tx, id, members.as_staff(staff), database)
  if db.gates.all().values().any(gate => gate.owner == id) {
    fail calls.invalid("Give their gates to someone else first.")
  }

  db.names.remove(id)
  bookings.cancel_all_for(edit db, id)
}

// People don't rename themselves, since their name is what signs their records and reports.
export mutation rename(staff: Staff, edit db: State, id: Text, name: Edit<UserName>) -> UserName {
  claim if succeeds { roles.is_supervisor(staff.role) }

  access.require_supervisor(staff.role)
  changed = name.over(db.names.get(id) else fail calls.not_found("They no longer have an account."))
  db.names.put(id, changed)
  changed
}

export mutation set_role(staff: Staff, edit db: State, edit tx: Tx, id: Text, role: Role) {
  claim if succeeds { roles.is_supervisor(staff.role) }

  access.require_supervisor(staff.role)
  members.set_role(edit tx, id, role.rank(), members.as_staff(staff), database)
  if role is :landowner { bookings.cancel_all_for(edit db, id) }
}

// For someone who has left. They're signed out and can't sign in, and their rows stay.
export mutation set_disabled(
  staff: Staff,
  edit db: State,
  edit tx: Tx,
  id: Text,
  is_disabled: Bool,
) {
  claim before members.enable(_, _, _, _) { roles.is_supervisor(staff.role) }

  if is_disabled {
    members.disable(edit tx, id, members.as_staff(staff), database)
    bookings.cancel_all_for(edit db, id)
  } else {
    access.require_supervisor(staff.role)
    members.enable(edit tx, id, members.as_staff(staff), database)
  }
}
