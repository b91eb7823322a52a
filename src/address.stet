// How email addresses are compared, which decides whose account one is, and whom a request to be
// contacts is for.
import smtp
import unicode
import server/account
import ./punycode

// What someone has typed as an address, less any spaces around it.
pub type Typed { pub readonly text: Text }

pub fn Typed.new(field: Str) -> Typed { Typed { text: field.trim() } }

pub fn Typed.could_join(self) -> Bool { account.is_email(@text) }

// The spellings of one address have the same key. As when signing in, case makes no difference, nor
// whether an accent is a character of its own. `unicode.name_key` and `unicode.lower` go further,
// and would give two people's addresses one key.
pub fn key(address: Str) -> Text {
  (mailbox, domain) = address.cut('@')
  "{mailbox_key(mailbox)}@{domain_key(domain else "")}"
}

// A few signs fold to ASCII, as the kelvin sign does to k. Mail for one doesn't go to the other.
fn mailbox_key(mailbox: Str) -> Text {
  folded = unicode.fold_simple(unicode.nfc(mailbox))
  if folded.bytes.all(byte => byte < 128) { mailbox.lower_ascii() } else { folded }
}

// müller.de is also spelled xn--mller-kva.de. Mail leaves a domain as it is if it has a symbol,
// such as an emoji. But a browser's email field converts that too, and someone may have joined by
// one.
fn domain_key(domain: Str) -> Text {
  mail_spelling(domain).split('.').list().map(label => punycode.ascii_label(label)).join(".")
}

fn mail_spelling(domain: Str) -> Text {
  sample = smtp.Address.parse_international("a@{domain}") else return unicode.lower(domain)
  unicode.lower(sample.with_ascii_domain().as_str().cut('@').1 else domain)
}

// In lower case, unless that would make it another address.
pub fn tidied(address: Str) -> Text {
  claim key(result) == key(address)

  lowered = unicode.lower(address)
  if key(lowered) == key(address) { lowered } else { address }
}
