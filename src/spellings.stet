// Finding an account by an address that someone has typed. Stet's accounts go by their spelling,
// and would take müller.de and xn--mller-kva.de for two domains. So each use of an account asks
// here which spelling to give them.
import unicode
import server/email_codes
import server/members { Member, Members }
import ./address
import ./state { database, State }

// The accounts that have this address, however each is spelled. Only an earlier release made two.
pub fn accounts_at(db: State, everyone: Members, email: Str) -> List<Member> {
  key = address.key(email)

  // An earlier release saved a profile's address in lower case, even if that gave it another key.
  lowered = address.key(unicode.lower(email))
  var ids = db.profiles.all_with_key(it => it.address, key).keys()
  if lowered != key {
    ids += db.profiles.all_with_key(it => it.address, lowered).keys()
  }

  ids.filter_map(id => everyone.get(id)).filter(member => address.key(member.name) == key)
}

fn spelling(db: State, everyone: Members, email: Str, is_signing_in: Bool = false) -> Text {
  typed = address.Typed(email)
  if not typed.could_join() { return typed.text }
  match accounts_at(db, everyone, typed.text) {
    [only] => copy only.name

    // Wrong passwords are counted by spelling. If only an account's spellings shared a count, the
    // wait after a few would show that there is one.
    [] if is_signing_in => address.key(typed.text)

    // A new account is saved as it's typed, and if there are two, what's typed chooses one.
    else => copy typed.text
  }
}

pub fn to_sign_in(email: Str) -> Text {
  spelling(database.state(), database.members(), email, is_signing_in: true)
}

pub fn to_reset(email: Str) -> Text { spelling(database.state(), database.members(), email) }

// An invitation is made inside a change, and so goes by that change's data.
pub fn to_invite(db: State, everyone: Members, email: Str) -> Text { spelling(db, everyone, email) }

// A code is only good for the spelling that it was mailed to. If the other spelling has joined
// since then, keeping to this one tells its owner so, and not that their code is wrong. Either way
// they're refused, so it does no harm that an address with spaces around it misses that.
pub fn to_join(email: Str, code: Str?) -> Text {
  if code is some(given) and email_codes.is_valid(email, given, database) { return email }
  spelling(database.state(), database.members(), email)
}
