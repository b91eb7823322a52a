// What the server saves. Rows are held in memory, and each change is synced to a log on disk before
// the reply is sent. rules.stet has what every change has to follow, and access.stet says who may
// see and do what.
part access
part rules

import unicode
import server/backend { User }
import server/members
import server/saved_state { Tx }
import server/store
import ./roles { Role }

// A form shows the message that follows each `where`.
pub type UserName = Text
  where not it.is_blank() and it.char_count() <= 100, "Enter a name of up to 100 characters."

pub data Profile { name: UserName, email: Text }

pub fn Profile.new(name: UserName, email: Str) -> Profile {
  Profile { name, email: plain_address(email) }
}

// Addresses that differ only in case belong to the same account.
pub fn plain_address(email: Str) -> Text { unicode.lower(unicode.trim(email)) }

// Here even a row's key can be a secret, so only this module's parts can reach most of the tables.
pub type State {
  pub profiles: store.Table<Text, Profile> = store.Table(),  // by user id

  // When two people became contacts. Each pair is saved both ways round.
  contacts: store.Table<(Text, Text), Moment> = store.Table(),
}

pub State is store.Tables

pub const database = saved_state.Database<State>.new()

// Users sign in with an email address that they've shown is theirs. Their session is in a cookie.
pub const store_options: saved_state.Options = saved_state.Options {
  members: members.Options {
    token_transport: :cookie,
    names: :confirmed_emails,
    top_role: Role.admin.rank(),  // so that an admin who leaves can be removed by another
  },
}
