// What the server saves, and the rules that it follows. Rows are held in memory, and each change is
// synced to a log on disk before the reply is sent.
import server/members
import server/private_rows { Private }
import server/saved_state
import server/store
import ../share/contacts { Phone, Postcode, Street }
import ../share/homes { Home }
import ./roles { Role }

// A form shows the message that follows each `where`.
pub type UserName = Text
  where not it.is_blank() and it.char_count() <= 100, "Enter a name of up to 100 characters."

pub data Listing { email: Text, home: Home }

pub data SavedContact { street: Street, postcode: Postcode, phone: Phone }

pub type State {
  pub names: store.Table<Text, UserName> = store.Table(),                  // by user id
  pub listings: store.Table<Text, Listing> = store.Table(),                // by their owner's id
  pub contacts: store.Table<Text, Private<SavedContact>> = store.Table(),  // the same
}

pub State is store.Tables

pub const database = saved_state.Database<State>.new()

// Users sign in with an email address that they've shown is theirs. Their session is in a cookie.
pub const store_options: saved_state.Options = saved_state.Options {
  members: members.Options {
    token_transport: :cookie,
    names: :confirmed_emails,
    // So that an admin who leaves can be removed by another. Any admin can then demote or disable
    // the rest, so say that in your README.
    top_role: Role.admin.rank(),
  },
}

pub State is saved_state.Stored {
  keeps_members = true
  keeps_jobs = true
  staff_role = Role.staff.rank()  // The lowest rank for an export that takes `Staff`.

  // This runs after every change, whichever mutation, job or sign-up made it. If a rule is broken,
  // nothing is saved. To add a rule, copy one of these, and test it in state.tests.
  fn rules(before: State, after: State, edit tx: saved_state.Tx) {
    // A new table won't compile until it's listed here. Give it a rule, or write `name: _`.
    State { names, listings, contacts } = after

    only_own_name = names.all_changes(before.names, (member_id, _, _) => member_id == tx.user_id)
    tx.guard_rule(
      "only staff can set someone else's name",
      only_own_name or tx.role >= Role.staff.rank(),
    )

    only_own_listing = listings.all_changes(before.listings, (owner_id, old_row, new_row) => {
      owner_id == tx.user_id or old_row?.home == new_row?.home
    })

    tx.guard_rule("only its owner can change what a listing says", only_own_listing)

    only_own_contact = contacts.all_changes(before.contacts, (owner_id, _, new_row) => {
      owner_id == tx.user_id and (new_row is none or new_row?.owner == owner_id)
    })

    tx.guard_rule("only its owner can change an address", only_own_contact)
  }
}
