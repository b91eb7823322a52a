# Quayside

An offer board for a wharf of wooden trading boats. A captain offers cargo space to chosen contacts. Each of them can accept it, or pass it on with a fixed or percentage commission. A broker's pass is paused while their own price is over the one at which they sent it. Everyone sees an offer once, at the best price that reaches them, and sees only their own neighbors in its chain. A sender is shown which of their contacts have opened it, and when. Anyone who could accept it can bid less instead, to the contact who is offering it. That contact can decline the bid, accept it, or carry it up the chain by bidding less themselves. Once an offer or a bid is accepted, each person has their part of the deal in a ledger, and settles it with those neighbors.

    stet run --watch    # serves it at http://127.0.0.1:8081, and needs Node 22.15 or later
    stet test           # checks the code and runs its tests
    stet prove          # proves its claims
    stet accept         # records the stored types, after they change
    stet release        # writes a release of the server, with the page in it, to out/

It starts with no settings and no data. To try it, create three accounts in separate browser profiles, with the codes that it prints in place of mail. Make them contacts, post an offer as the first, pass it on as the second, and accept it as the third.

Anyone can join, unless share/joining.stet says otherwise. Staff invite and disable members, and admins also give roles and can demote or disable each other. Neither can see anyone's contacts or an offer that wasn't sent to them, though whoever has the server's files can. An invitation still works after whoever sent it is disabled, even one to be an admin, so look on the People screen for any that you don't know, and delete them. [NOTES.md](NOTES.md) has the rules.

A message, or an offer's details, reads in the direction of its first letter, and that goes for all of its lines. So an Arabic message that begins with a Latin word, such as "AED", reads from the left.

A page that the browser reloads by itself counts as an opening, as can happen after someone follows a link while the server is down.

Someone who watches an offer over time may guess that their contact is a broker, as when it comes back from a pause and keeps its place under "Newest first". That's all right, since they don't learn who else is in the chain.

Staff could still learn who is in a chain by disabling someone, since that person's offers then end. So disabling anyone also takes back every open offer that was sent to staff and lapses every bid that's waiting for them, and their own boards tell them nothing. But one of them who also trades from a member's account, or compares notes with a member, could see which offers or bids ended just then. So could an admin alone, by inviting a second admin account, which demotes the first and then disables the suspect. That's the price of never making a deal through a disabled account.

## What's proved
These are proved of the server, with the gaps that are listed after them. A *pass* is one person's sending of an offer to one contact. A broker's pass has a *limit*, which is their own price when they last sent it, and it's paused while their price is over that. Two people are *neighbors* if one sells to the other in a deal.

**Prices and deals**
- **The coins add up.** In every deal, the captain's price plus the commissions is exactly what the trader pays. Each broker collects what they pay plus their commission.
- **A broker gets the commission that they asked for,** unless they sell to a bidder. A percentage is right to the nearest coin, and is at least one coin.
- **A broker owes no more than they saw.** Sending is refused unless the price that they saw is still their price. In a deal they never pay more than the limit of their pass to their buyer, though their seller may have changed since they sent it.
- **Everyone gets their best price.** A real chain gives them that price, and no chain of unpaused passes gives less. A tie goes to the contact who sent it first.
- **A trader gets what they saw.** Accepting an open offer works if the price and the seller that they saw are still theirs, and is refused otherwise. They then owe that price to that seller.
- **An offer is accepted only once.** Once it's been accepted or withdrawn, it never changes. While it's open, its captain can withdraw it. A deal is only made before the boat sails, by someone who accepts their best price or a bid that's waiting for them.
- **Each person is shown their own side.** While an offer is open to them, that's their price and each of their passes, with its commission, price, limit and any pause. Only the captain is shown the offer as their own. Everyone in a deal is shown their part, and nobody else is shown any. Someone that it no longer reaches is told that it's withdrawn, whatever became of it.

**Bids**
- **A bid is what its bidder meant.** Bidding works if the price and the seller that they saw are still theirs and the bid is lower, and is refused otherwise. It's saved for that amount, to that seller, and can be withdrawn while it waits.
- **An answer is to the bid that was seen.** Declining, carrying or accepting works if the bid, and the receiver's own price and seller, are as they saw them, and is refused otherwise. A broker also has to carry it for less than both the bid and their own price, and can only accept one that's over their price. Whoever accepts collects that bid, and a broker pays the price that they saw.
- **A carried bid is all or nothing.** A broker only buys by one if the bidder under it buys from them in the same deal. Each pays exactly what they bid, and the broker keeps the difference.
- **A bid doesn't wait once things have changed.** It ends if its bidder's price or seller changes, if the bid that it carries ends or is made again, or if its receiver sends the offer to anyone. That no bid lapses without a reason is only tested.

**Who sees what**
- **Nobody is shown the rest of a chain.** What someone is told about an offer depends only on its terms, whether it has ended for them, and their own price, seller, passes, bids, contacts and part of the deal. That goes for refusals too. So it can't show who the captain is, how long the chain is, or another's commission, limit or pause. Someone who was never sent an offer can't tell that it exists. `known_to` in src/privacy.stet has the exact list for an offer.
- **Only its bidder and its receiver see a bid,** and only while the offer is open to them. The receiver isn't told whether it carries another, and the bidder isn't told that it's being carried.
- **Passing an offer on, or taking it back, never moves the sender's own price,** so they can't use that to find who is above them.
- **A sender sees which of their own contacts have opened an offer, and when.** An opening counts for each sender whose pass reaches that person just then, even if it isn't the cheapest, and for no other. It changes nothing else, and a mark can't show how else the contact has the offer.
- **Only two neighbors can read what they write to each other.** A message stays marked as new if it came after those that the page showed.

**Who changes what**

These hold for every change, including any kind that's added later, and are also checked as each one is saved.
- Only its captain posts, prices or withdraws an offer. Its destination, space, details and sailing time never change.
- Two people become contacts only if one asked and the other agreed. Only the person whose address was asked can answer, and nobody's address can be changed. Which spellings count as one address is only tested.
- An offer is only sent to a contact, by someone that it has reached, and nobody gets to see it in any other way.
- Only a broker sets their own commission, and a pass that they send or change gets their price at that time as its limit.
- Only its sender takes a pass back, unless its two people stop being contacts. Staff can also remove one that's from a disabled account, or to staff.
- Only its bidder makes or withdraws a bid, and only its receiver declines it. All that anyone else's change can do to it is make it lapse.
- Nobody marks an opening but their own, or at any time but the present, and a mark is never changed or removed.
- Nobody has put more than 2,000 offers on other people's boards at a time.
- Each pair of neighbors gets a conversation, and no other pair does. They only write in their own names, nothing is erased, and only the seller marks a payment as received.

### Where the proofs stop
- **The page is only tested.** So are the last few lines that fetch an offer or its bids for it, or save a conversation as seen. "What they saw" above means the price, seller or bid that the page sends back with a press, and an opening is one that the page reports.
- **"Works" and "can" assume that the server has room.** A full one can refuse even a withdrawal, as when it involves someone with hundreds of offers. Nor do the proofs rule out a call that crashes, is slow or never ends, though the search for the best prices is proved to end.
- **"Who changes what" only forbids.** That a valid message, payment mark or request to be contacts is saved is only tested. Those rules also don't judge data that was saved before them.
- **Privacy is proved for one reply at a time, to one account.** It covers reading an offer, its bids, its marks, a part of a deal or a conversation, and acting on an offer or a bid. Other replies, such as which offers are on a board, are only tested, and a new one needs a proof of its own.
- **People can still work things out,** by comparing notes, by watching when a price moves or a bid lapses, or from a name that someone types in an offer's details. Someone who studies their own requests could tell, from a slower reply or a full server's refusal, that their opening made a new mark, though not for whom.
- **Stet's store and sign-in are taken on trust,** including that each call is made for the right person, and that their address was confirmed.

## What's only tested
- Which offers are on a board or in a ledger, that each is there once, which are marked and counted as having bids, the order of bids, who has a deal as news, which deals a ledger shows as unpaid, and that removing a contact finds every open offer between the two. src/model.tests plays random games against a plain model, which also shows that valid requests are accepted.
- That the page records an opening on a visit or a return to its tab, and not for a card, a closed offer or a change on the screen, even from an error. That one which can't be saved shows no error, that a visit stores nothing but its marks, and that a mark moves no button.
- That old offers open with brokers' passes paused, and accepted ones as they were.
- That a receiver learns nothing from a bid's lapsing when they send the offer to a suspect.
- That disabling an account takes back the right offers and lapses the right bids, and that staff's own boards then don't show who is in a chain. The top of this page says how they could still tell.
- That the log has no offer's id, prices, bids or messages. It does say who made each kind of change, and when.
- That someone under the limit on offers isn't refused.
- That ties can still be cut on a busy or a full server, that an offer can be opened and a bid withdrawn on a full one, and that one can be carried by 500 brokers. The scripts in test/ run the built server for these, and need Python 3.9 or later.
- That nothing else gives away a secret, such as the order of a list, a count of news, an offer's id, a list of contacts or a refused message. src/privacy.tests plays scenes twice with one secret changed, and compares the replies byte for byte.
- Races, lost replies, crashes and restarts. src/races.tests tries each of three races in many orders on the store, and holds many more through the server, in a few orders each.
- That any address that can join can be asked for, and that either spelling of its domain reaches its account. That it gets no second account is checked on every change.
- That a message or details read in the direction of their first letter, and that no name or destination changes the order of the words around it. test/reading_order.py asks Chromium where each letter is drawn.
- Accounts, and everything on the page, including the ledger's totals, the warning before a send lapses bids, and that a destination, a name and an address wrap on a phone.

## Finding your way
| Where | What |
|-|-|
| share/money.stet | Prices and commissions, for both the server and the page |
| src/paths, deal, offer*, bid, handover, tally.stet | The trade itself, as plain functions |
| src/address, spellings.stet | Which spellings are one email address, and finding its account |
| src/listing, bidding.stet | The part of an offer, and of its bids, that one person may see |
| src/bid_deals.stet | The proofs that accepting a bid leaves nobody short |
| src/privacy.stet | What one person may know, and the proofs that they're told no more |
| src/state, rules, pass_order, access.stet | What's saved, what every change must keep, and who may reach it |
| src/saving, severing.stet | Writing rows, and what removing a contact or disabling an account ends |
| src/state_specs.stet | The words in which claims speak of what's saved |
| src/contacts, offers, bids, openings, handovers, ledger.stet | The queries and mutations that the page calls |
| site/src/writing.stet | How text that people typed is shown, whichever way it runs |
| site/src/app.stet | The page, with a file for each screen |

The page uses Stet's look, data table, MultiSelect, tabs, dialog, toasts, avatars and icons. The board is cards and not a data table, since an offer is read as a whole, and mostly on a phone. An offer's bids are a list for the same reason: their order is fixed, and each opens a form. extra/tree_view isn't used, since nobody may see more than one step of a chain.

## Putting it online
Stet's pages are experimental, and `stet doc KNOWN.pages` lists their known bugs.

For a hosting service, run `stet release --verify --target x86_64-linux-gnu` and then `stet deploy docker`, which adds a Dockerfile and out/backup. Ship everything in out/, and give it these settings. `stet doc DEPLOY BACKUPS` has the rest.
- HOST=0.0.0.0 serves other machines, and PORT is 8080 by default. HOSTS lists the names that people call it by, separated by commas, such as notes.example.com or a router's nas.lan or nas.fritz.box. The server refuses any other, apart from an address or a local name such as localhost.
- STET_BEHIND_PROXY=https says that a proxy in front of it handles TLS. With no proxy, as on a local network, set it to `none`. Passwords and cookies then travel unencrypted.
- DATA is the folder that it saves in, which has to be on a disk that lasts. After the first start, set DATA_THERE=1, so that it won't start empty if that disk is missing. Back it up with `out/backup --from FOLDER --to NEW_FOLDER`, and never with cp.
- Take a backup before you upgrade, since a release from before there were bids, or marks of opening, won't start on data that has any. If you're upgrading from one whose passes had no limits, brokers then have to send their open passes again.
- STET_MEMORY is how much memory it may use. All the data is held there, and no offer is ever removed, so raise it as the wharf grows. On a nearly full server, disabling someone who has hundreds of offers may need more.
- ADMIN_EMAIL and ADMIN_PASSWORD add an admin. Use an address that's yours, since its mail can reset the password. If no admin can sign in, a new address adds another.
- SMTP is the mail relay's HOST:PORT, and SMTP_LOGIN is user:password@HOST if it needs a login. MAIL_FROM is the sender's address, and SITE_URL is where a mail's links lead.
