// What staff and admins do to other people's accounts. Each can change those of a lower rank, and
// admins can also demote or disable each other. Nobody can change their own, so an admin is always
// left.
//
// Nothing here sets a password or an address, since whoever can do that can sign in as anyone, and
// read what's private to them. People choose their own passwords, by a link that's mailed to them.
import server/backend { After, Staff, Tx }
import server/members
import server/password_reset
import ../share/requests { RequestId }
import ./account
import ./account { UserName }
import ./account_mail
import ./booked_trays { Booking }
import ./cups { Cup }
import ./fairness { Waiting }
import ./queue_spec
import ./roles
import ./roles { Role }
import ./state { database, State }
import ./turn_taking

// If the role went to whoever joined first, a stranger could take over a new server. If no admin
// can sign in, a new ADMIN_EMAIL adds another, who can then disable the old ones.
pub fn add_first_admin() {
  members.add_admin_from_env_with(
    "ADMIN_EMAIL",
    "ADMIN_PASSWORD",
    database,
    Role.admin.rank(),
    (draft, admin) => { draft.state.names.insert(admin.id, "Admin") },
  )
}

pub data Person {
  key id: Text,
  name: Text,
  email: Text,
  role: Role,
  is_invited: Bool,
  is_disabled: Bool,
  may_change: Bool,
}

export query list(staff: Staff) -> List<Person> {
  database.members().list().items.map(member => Person {
    id: member.id,
    name: account.name_of(database.state(), member.id),
    email: member.name,
    role: roles.with_rank(member.role),
    is_invited: member.invited,
    is_disabled: member.disabled,
    may_change: member.role < staff.role
      or (member.role == staff.role and staff.role >= Role.admin.rank() and member.id != staff.id),
  })
}

// Adds a member, and mails them a link. Until they've used it, inviting them again sends a new one.
// Checking the mail settings needs a port, which a transaction can't use. So this returns `After`,
// and Invitation's `save` is the transaction.
export mutation invite(
  _: Staff,
  name: UserName,
  email: Text,
  role: Role,
  _request: RequestId? = none,
) -> After<Invitation, ()> {
  account_mail.check_can_send()
  After(Invitation { name, email, role })
}

data Invitation { name: UserName, email: Text, role: Role }

Invitation is backend.Change {
  fn save(self, staff: Staff, edit db: State, edit tx: Tx) {
    if @role is not :member { roles.check_at_least(staff.role, :admin) }
    member = password_reset.invite(edit tx, @email, members.as_staff(staff), database)
    members.set_role(edit tx, member.id, @role.rank(), members.as_staff(staff), database)
    db.names.put(member.id, @name)
  }
}

// Removes someone who hasn't accepted, which ends their link and frees their address.
export mutation withdraw(staff: Staff, edit db: State, edit tx: Tx, id: Text) {
  members.withdraw_invitation(edit tx, id, members.as_staff(staff), database)
  db.names.remove(id)
}

export mutation set_role(
  staff: Staff,
  edit db: State,
  edit tx: Tx,
  id: Text,
  role: Role,
  _request: RequestId? = none,
) {
  // Someone who is made a member leaves the bar, and nobody else does.
  claim if succeeds and role is :member {
    leaves_bar(old db, db, id)
  } else {
    identical(db, old db)
  }

  roles.check_at_least(staff.role, :admin)
  members.set_role(edit tx, id, role.rank(), members.as_staff(staff), database)
  if role.rank() < Role.staff.rank() { db.at_bar_until.remove(id) }
}

// For someone who has left. They're signed out and can't sign in, and their rows stay. They leave
// the bar, and the bar cancels their waiting drinks and their bookings.
export mutation set_disabled(
  staff: Staff,
  edit db: State,
  edit tx: Tx,
  id: Text,
  is_disabled: Bool,
  _request: RequestId? = none,
) {
  claim if succeeds and is_disabled { leaves_bar(old db, db, id) }

  // They have nothing left waiting, everyone else's drinks keep their order, and no turn is lost.
  spec others = (old db).queue().waiting.filter(drink => drink.customer_id != id)
  claim if succeeds and is_disabled {
    db.queue().waiting == others and db.turns.served == (old db).turns.served
  }

  // So baristas will be given those in the same order as before, remakes included.
  claim if succeeds and is_disabled and (old db).queue().has_no_stale_remake() {
    db.queue().order_of_making() == queue_spec.not_for(id, (old db).queue().order_of_making())
  }

  claim if succeeds and is_disabled { turn_taking.remakes_still_wait((old db).queue(), db.queue()) }

  // No booking of theirs is left to join, and nobody else's is touched.
  claim if succeeds and is_disabled {
    every booking_id: Text {
      if db.bookings.row(booking_id) is some(booking) and booking.customer_id == id {
        booking.fate is not :coming
      } else {
        db.bookings.row(booking_id) == (old db).bookings.row(booking_id)
      }
    }
  }

  // A refusal takes nothing away, and enabling someone brings nothing back.
  claim if fails or not is_disabled { identical(db, old db) }

  if is_disabled {
    members.disable(edit tx, id, members.as_staff(staff), database)
    db.at_bar_until.remove(id)
    cancel_bookings(edit db, tx, id)
    turns = db.turns.with_order_fixed(db.waiting())
    cancel_waiting_drinks(edit db, tx, id)
    proof queue_spec.same_drinks(db.queue().waiting, others)
    db.turns = turns.after_canceling(db.waiting())
    proof turn_taking.canceling_keeps_waits((old db).queue(), turns.waits(), db.queue())
  } else {
    members.enable(edit tx, id, members.as_staff(staff), database)
  }
}

fn cancel_bookings(edit db: State, tx: Tx, customer_id: Text) {
  claim every id: Text {
    if (old db).bookings.row(id) is some(was)
        and was.customer_id == customer_id
        and was.fate is :coming {
      db.bookings.row(id) == Booking { ..was, fate: :canceled(tx.user_id, tx.now) }
    } else {
      db.bookings.row(id) == (old db).bookings.row(id)
    }
  }

  theirs = db.bookings.all_with_key(it => it.coming_for, customer_id).to_list()
  for done, (id, booking) in theirs {
    invariant every other: Text {
      if (old db).bookings.row(other) is some(was) and theirs[..done].has((other, was)) {
        db.bookings.row(other) == Booking { ..was, fate: :canceled(tx.user_id, tx.now) }
      } else {
        db.bookings.row(other) == (old db).bookings.row(other)
      }
    }

    db.bookings.put(id, Booking { ..booking, fate: :canceled(tx.user_id, tx.now) })
  }
}

fn cancel_waiting_drinks(edit db: State, tx: Tx, customer_id: Text) {
  claim every id: Int {
    if (old db).cups.row(id) is some(was)
        and was.customer_id == customer_id
        and was.status is :waiting {
      db.cups.row(id) == Cup { ..was, status: :canceled(tx.user_id, tx.now) }
    } else {
      db.cups.row(id) == (old db).cups.row(id)
    }
  }

  theirs = db.waiting().filter(drink => drink.customer_id == customer_id)
  for done, drink in theirs {
    invariant every id: Int {
      if theirs[..done].has(Waiting { id, customer_id }) {
        (old db).cups.row(id) is some(cup)
          and db.cups.row(id) == Cup { ..cup, status: :canceled(tx.user_id, tx.now) }
      } else {
        db.cups.row(id) == (old db).cups.row(id)
      }
    }

    db.set_status(drink.id, :canceled(tx.user_id, tx.now))
  }
}

spec fn leaves_bar(before: State, after: State, id: Text) -> Bool {
  after.at_bar_until.row(id) is none and after.at_bar_until.differs_only_at(before.at_bar_until, id)
}
