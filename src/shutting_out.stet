// Shutting an account out for good, which only whoever starts the server can do.
import settings
import server/members
import server/rules
import ./state { database }

// Shuts out the account that SHUT_OUT names, if it's set. The contacts, figures and planners stay.
pub fn apply_setting() {
  name = settings.text("SHUT_OUT") else return
  if name.is_empty() { return }

  // Unlike `by_name`, this also finds a name that looks like an email address.
  accounts = database.members()
  member = accounts.any_by_name(name)
    else fail settings.invalid("SHUT_OUT", "nobody has the name {name}, so nobody was shut out")

  // Two spellings may be the same name, so this compares the accounts.
  scheduler = accounts.any_by_name(settings.text("SCHEDULER_NAME") else "")
  if scheduler?.id == member.id {
    fail settings.invalid("SHUT_OUT", "SCHEDULER_NAME also names {name}, so nobody was shut out")
  }

  if not member.disabled {
    database.change(rules.no_caller(), (_, tx) => {
      tx.allow_when_full()
      members.disable(edit tx, member.id, members.allowed_by_app(), database)
    })
  }

  Log.line("SHUT_OUT: {name} is shut out")
}
