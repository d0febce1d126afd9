// What editors and admins do to other people's accounts. Each can change those of a lower rank, and
// admins can also demote or disable each other. Nobody can change their own, so an admin is always
// left.
//
// Nothing here sets a password or an address, since whoever can do that can sign in as anyone, and
// read what's private to them. People choose their own passwords, by a link that's mailed to them.
import calls { Edit }
import fields
import server/backend { After, Staff, Tx }
import server/members
import server/password_reset
import ./account
import ./account { UserName }
import ./account_mail
import ./languages
import ./languages { Language }
import ../share/roles
import ../share/roles { Role }
import ./state { database, State }

// If the role went to whoever joined first, a stranger could take over a new server. If no admin
// can sign in, a new ADMIN_EMAIL adds another, who can then disable the old ones.
pub fn add_first_admin() {
  members.add_admin_from_env_with(
    "ADMIN_EMAIL",
    "ADMIN_PASSWORD",
    database,
    Role.admin.rank(),
    (draft, admin) => { draft.state.names.insert(admin.id, "Admin") },
  )
}

// What someone does on the team.
pub data Job { role: Role, language_ids: List<Text> }

pub data Person {
  key id: Text,
  name: Text,
  email: Text,
  job: Job,
  language_names: Text,
  is_invited: Bool,
  is_disabled: Bool,
  may_change: Bool,
}

pub Job is fields.Fields
pub Person is fields.Fields

export query list(staff: Staff) -> List<Person> {
  database.members().list().items.map(member => Person(database.state(), staff, member))
}

fn Person.new(db: State, staff: Staff, member: members.Member) -> Person {
  job = Job(db, member)
  Person {
    id: member.id,
    name: account.name_of(db, member.id),
    email: member.name,
    language_names: listed(db, job.language_ids).map(language => language.name).join(", "),
    job,
    is_invited: member.invited,
    is_disabled: member.disabled,
    may_change: may_change(staff, member),
  }
}

fn Job.new(db: State, member: members.Member) -> Job {
  Job { role: roles.with_rank(member.role), language_ids: db.spoken.get(member.id) else [] }
}

fn may_change(staff: Staff, member: members.Member) -> Bool {
  member.role < staff.role or (staff.role == Role.admin.rank() and member.id != staff.id)
}

// The languages that have these ids, each once.
fn listed(db: State, ids: [Text]) -> List<Language> {
  languages.all(db).filter(language => ids.has(language.id))
}

// Adds a member, and mails them a link. Until they've used it, inviting them again sends a new one.
// Checking the mail settings needs a port, which a transaction can't use. So this returns `After`,
// and Invitation's `save` is the transaction.
export mutation invite(_: Staff, name: UserName, email: Text, job: Job) -> After<Invitation, ()> {
  account_mail.check_can_send()
  After(Invitation { name, email, job })
}

data Invitation { name: UserName, email: Text, job: Job }

Invitation is backend.Change {
  fn save(self, staff: Staff, edit db: State, edit tx: Tx) {
    if @job.role.is_editor() { roles.check_at_least(staff.role, :admin) }
    member = password_reset.invite(edit tx, @email, members.as_staff(staff), database)
    db.names.put(member.id, @name)
    _ = give_job(staff, edit db, edit tx, member, @job)
  }
}

// Removes someone who hasn't accepted, which ends their link and frees their address.
export mutation withdraw(staff: Staff, edit db: State, edit tx: Tx, id: Text) {
  members.withdraw_invitation(edit tx, id, members.as_staff(staff), database)
  db.names.remove(id)
  db.spoken.remove(id)
}

// An editor can change someone's languages, and an admin can change their role too.
export mutation change_job(
  staff: Staff,
  edit db: State,
  edit tx: Tx,
  id: Text,
  change: Edit<Job>,
) -> Job {
  member = tx.members.get(id) else fail calls.not_found("That person is no longer on the team.")
  if not may_change(staff, member) { fail calls.forbidden("You can't change that person's job.") }
  saved = Job(db, member)
  job = change.over(saved)
  if job.role != saved.role { roles.check_at_least(staff.role, :admin) }
  give_job(staff, edit db, edit tx, member, job)
}

// Returns the job as it's saved.
fn give_job(staff: Staff, edit db: State, edit tx: Tx, member: members.Member, job: Job) -> Job {
  // A former translator or editor is barred from checking every phrase that there is so far.
  spec was_writer = member.role >= Role.translator.rank() and not member.invited
  claim if succeeds and was_writer and job.role is :checker {
    every phrase_id: Text {
      db.phrases.row(phrase_id) is none or db.sightings.row((member.id, phrase_id)) is not none
    }
  }

  claim before members.set_role(_, id, rank) { id == member.id and rank == job.role.rank() }

  // Every other role can read originals, so whoever has held one counts as having read them all.
  if job.role is :checker and member.role != Role.checker.rank() and not member.invited {
    for phrase_id in db.phrases.all().keys() { db.record_sighting(member.id, phrase_id, tx.now) }
  }

  language_ids = listed(db, job.language_ids).map(language => language.id)
  members.set_role(edit tx, member.id, job.role.rank(), members.as_staff(staff), database)
  db.spoken.put(member.id, language_ids)
  Job { role: job.role, language_ids }
}

// For someone who has left. They're signed out and can't sign in, and their rows stay.
export mutation set_disabled(
  staff: Staff,
  edit _db: State,
  edit tx: Tx,
  id: Text,
  is_disabled: Bool,
) {
  if is_disabled {
    members.disable(edit tx, id, members.as_staff(staff), database)
  } else {
    members.enable(edit tx, id, members.as_staff(staff), database)
  }
}
