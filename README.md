# Quayside

An offer board for a wharf of wooden trading boats. A captain offers cargo space to chosen contacts. Each of them can accept it, or pass it on with a fixed or percentage commission. A broker's pass is paused while their own price is over the one at which they sent it. Everyone sees an offer once, at the best price that reaches them, and sees only their own neighbors in its chain. Once it's accepted, each person has their part of the deal in a ledger, and settles it with those neighbors.

    stet run --watch    # serves it at http://127.0.0.1:8081, and needs Node 22.15 or later
    stet test           # checks the code and runs its tests
    stet prove          # proves its claims
    stet accept         # records the stored types, after they change
    stet release        # writes a release of the server, with the page in it, to out/

It starts with no settings and no data. To try it, create three accounts in separate browser profiles, with the codes that it prints in place of mail. Make them contacts, post an offer as the first, pass it on as the second, and accept it as the third.

Anyone can join, unless share/joining.stet says otherwise. Staff invite and disable members, and admins also give roles and can demote or disable each other. Neither can see anyone's contacts or an offer that wasn't sent to them, though whoever has the server's files can. [NOTES.md](NOTES.md) has the rules.

Staff could still learn who is in a chain by disabling someone, since that person's offers then end. So disabling anyone also takes back every open offer that was sent to staff, and their own boards tell them nothing. But one of them who also trades from a member's account, or compares notes with a member, could see which offers ended just then. So could an admin alone, by inviting a second admin account, which demotes the first and then disables the suspect. That's the price of never making a deal through a disabled account.

## What's proved
- **The coins add up.** In any chain, the captain's price plus the commissions is exactly the trader's price. Sending an offer saves the commission that was asked for, and each broker in a deal gets theirs. A percentage is right to the nearest coin, or is one coin if it would be less. In each broker's part, what they collect is what they pay plus their commission.
- **A broker owes no more than they saw.** A broker's send is refused unless it gives their present price, which then becomes the limit of their pass to each of those contacts. In a deal, what a broker is shown that they pay is never over the limit of their pass to their buyer. That the page sends the price that it showed is only tested.
- **The best price.** No path of live passes gives someone a lower price than the one in their listing, and there's a real chain at that price. A tie goes to the contact whose pass is first, and no mutation can reorder the passes. The search for prices always ends.
- **A listing is right.** It shows each of the viewer's own passes, with its fee, its price, its limit and whether it's paused. Only the captain is shown the offer as theirs to sell. Everyone in a deal is shown their part, and nobody else is shown any. Someone who has been cut off is only told that it's withdrawn.
- **A trader gets what they saw.** Accepting works just when the price and the seller are those in their listing, and the saved deal then has them pay that price to that contact.
- **Accepted once.** No mutation can change or remove an offer that's been accepted or withdrawn, and a captain can always withdraw one that's open. A deal is only saved for the person who accepts, at their best price, before the boat sails.
- **Only neighbors.** A listing, a part of a deal, and the reply or refusal to sending, taking back, repricing, withdrawing or accepting all depend only on what the caller may know. That's the space, their own price and who asks it since when, their own passes, their own purchase and sale, and whether it has ended for them. `known_to` in src/privacy.stet has the list, and the proofs add only people's profiles, the caller's own contacts, and their tally of the offers that they've sent. So none of those replies can show who the captain is, another's commission or limit, that another's pass is paused, or the length of a chain, or that an offer exists to someone who was never sent it. Passing an offer on or taking it back never moves the sender's own price.
- **Private conversations.** What someone reads depends only on their own handover with that neighbor. Apart from the rules and the indexes, only two functions can open a saved offer or a conversation, and only for someone who is in it. Marking one as seen leaves it as news if the neighbor has written more than the page says that it showed.
- **Who changes what.** These hold for every mutation, including any that's added later, and are also checked on every change:
  - Only its captain posts, prices or withdraws an offer, and its terms never change.
  - Two people become contacts only if one asked and the other agreed. A request is only answered by someone whose profile has the address that was asked. Which spellings count as one address is only tested.
  - A profile begins with its account's address, which never changes, and is only removed with the account. That the account's address was confirmed is left to Stet's sign-in.
  - An offer is only sent to a contact, by someone it has reached. Nobody can open it who wasn't sent it, and nobody who was can be shut out.
  - A pass that's new or changed has its broker's price at that time as its limit.
  - Nobody alters another's commission or limit. Another's pass can only be removed if its two people are no longer contacts, or by staff if it's from a disabled account or to staff.
  - Each offer that someone puts on another's board is counted against them until it leaves the boards, and nobody's count goes over 2,000.
  - Each pair of neighbors in a deal gets an empty handover, and no other pair does. They only write in their own names, nothing is erased, and only the seller marks a payment.

### Where the proofs stop
- They take Stet's store and sign-in on trust, including that each call is made for the right person.
- They say nothing of a call that panics or never ends, of how long one takes, or of one that the store refuses for lack of memory or disk. That tracing a deal back to its captain ends isn't proved.
- The rules are about changes, so they don't judge rows that are already saved.
- The privacy proofs are about one reply at a time, to one account. People who compare notes can learn more, and so can anyone who knows by other means what made a price move or an offer end. NOTES.md has a question about what watching an offer over time can tell.

## What's only tested
- Which offers are on a board or in a ledger, that each is there once, and that removing a contact finds every open offer between the two. src/model.tests plays random games against a plain model, which also shows that valid requests are accepted.
- That old offers open with brokers' passes paused, and accepted ones as they were.
- That disabling an account takes back the right offers, and that staff's own boards then don't show who is in a chain. The top of this page says how they could still tell.
- That the log has no offer's id, price or messages. It does say who made each kind of change, and when.
- That someone under the limit on offers isn't refused, and that ties can still be cut on a busy or a full server. The scripts in test/ run the built server for those last two, and need Python 3.9 or later.
- That nothing else gives away a secret, such as the order of a list, a count of news, an offer's id, a list of contacts or a refused message. src/privacy.tests plays scenes twice with one secret changed, and compares the replies byte for byte.
- Races, lost replies, crashes and restarts. src/races.tests tries each of two races in about 150 orders on the store, and holds many more through the server, in a few orders each.
- That any address that can join can be asked for.
- Accounts, and everything on the page, including the ledger's totals and that a destination wraps on a phone.

## Finding your way
| Where | What |
|-|-|
| share/money.stet | Prices and commissions, for both the server and the page |
| src/paths, deal, offer, handover, tally.stet | The trade itself, as plain functions |
| src/address.stet | Which spellings are one email address |
| src/listing.stet | The part of an offer that one person may see |
| src/privacy.stet | What one person may know, and the proofs that they're told no more |
| src/state, rules, pass_order, access.stet | What's saved, what every change must keep, and who may reach it |
| src/contacts, offers, handovers, ledger.stet | The queries and mutations that the page calls |
| site/src/app.stet | The page, with a file for each screen |

The page uses Stet's look, data table, MultiSelect, tabs, dialog, toasts, avatars and icons. The board is cards and not a data table, since an offer is read as a whole, and mostly on a phone. extra/tree_view isn't used, since nobody may see more than one step of a chain.

## Putting it online
Stet's pages are experimental, and `stet doc KNOWN.pages` lists their known bugs.

For a hosting service, run `stet release --verify --target x86_64-linux-gnu` and then `stet deploy docker`, which adds a Dockerfile and out/backup. Ship everything in out/, and give it these settings. `stet doc DEPLOY BACKUPS` has the rest.
- HOST=0.0.0.0 serves other machines, and PORT is 8080 by default. HOSTS lists the names that people call it by, separated by commas, such as notes.example.com or a router's nas.lan or nas.fritz.box. The server refuses any other, apart from an address or a local name such as localhost.
- STET_BEHIND_PROXY=https says that a proxy in front of it handles TLS. With no proxy, as on a local network, set it to `none`. Passwords and cookies then travel unencrypted.
- DATA is the folder that it saves in, which has to be on a disk that lasts. After the first start, set DATA_THERE=1, so that it won't start empty if that disk is missing. Back it up with `out/backup --from FOLDER --to NEW_FOLDER`, and never with cp.
- A release from before passes had limits can't open data that this one has written, so take a backup before you upgrade. Brokers then have to send their open passes again.
- STET_MEMORY is how much memory it may use. All the data is held there, and no offer is ever removed, so raise it as the wharf grows. On a nearly full server, disabling someone who has thousands of offers may need more.
- ADMIN_EMAIL and ADMIN_PASSWORD add an admin. Use an address that's yours, since its mail can reset the password. If no admin can sign in, a new address adds another.
- SMTP is the mail relay's HOST:PORT, and SMTP_LOGIN is user:password@HOST if it needs a login. MAIL_FROM is the sender's address, and SITE_URL is where a mail's links lead.
