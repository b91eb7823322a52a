# Quayside

An offer board for a wharf of wooden trading boats. A captain offers cargo space to chosen contacts. Each of them can accept it, or pass it on with a fixed or percentage commission. A broker's pass is paused while their own price is over the one at which they sent it. Everyone sees an offer once, at the best price that reaches them, and sees only their own neighbors in its chain. A sender is shown which of their contacts have opened it, and when. Anyone who could accept it can bid less instead, to the contact who is offering it. That contact can decline the bid, accept it, or carry it up the chain by bidding less themselves. Once an offer or a bid is accepted, each person has their part of the deal in a ledger, and settles it with those neighbors.

    stet run --watch    # serves it at http://127.0.0.1:8081, and needs Node 22.15 or later
    stet test           # checks the code and runs its tests
    stet prove          # proves its claims
    stet accept         # records the stored types, after they change
    stet release        # writes a release of the server, with the page in it, to out/

It starts with no settings and no data. To try it, create three accounts in separate browser profiles, with the codes that it prints in place of mail. Make them contacts, post an offer as the first, pass it on as the second, and accept it as the third.

Anyone can join, unless share/joining.stet says otherwise. Staff invite and disable members, and admins also give roles and can demote or disable each other. Neither can see anyone's contacts or an offer that wasn't sent to them, though whoever has the server's files can. [NOTES.md](NOTES.md) has the rules.

Someone who watches an offer over time may guess that their contact is a broker, as when it comes back from a pause and keeps its place under "Newest first". That's all right, since they don't learn who else is in the chain.

Staff could still learn who is in a chain by disabling someone, since that person's offers then end. So disabling anyone also takes back every open offer that was sent to staff and lapses every bid that's waiting for them, and their own boards tell them nothing. But one of them who also trades from a member's account, or compares notes with a member, could see which offers or bids ended just then. So could an admin alone, by inviting a second admin account, which demotes the first and then disables the suspect. That's the price of never making a deal through a disabled account.

## What's proved
- **The coins add up.** In any deal, whether or not it's by a bid, the captain's price plus the commissions is exactly the trader's price. Sending an offer saves the commission that was asked for, and each broker who sells at the asking price gets theirs. A percentage is right to the nearest coin, or is one coin if it would be less. In each broker's part, what they collect is what they pay plus their commission.
- **A broker owes no more than they saw.** A broker's send is refused unless it gives their present price, which then becomes the limit of their pass to each of those contacts. In a deal, even one by a bid, what a broker is shown that they pay is never over the limit of their pass to their buyer. That the page sends the price that it showed is only tested.
- **The best price.** No path of live passes gives someone a lower price than the one in their listing, and there's a real chain at that price. A tie goes to the contact whose pass is first, and no mutation can reorder the passes. The search for prices always ends.
- **A listing is right.** It shows each of the viewer's own passes, with its fee, its price, its limit and whether it's paused. Only the captain is shown the offer as theirs to sell. Everyone in a deal is shown their part, and nobody else is shown any. Someone who has been cut off is only told that it's withdrawn.
- **A trader gets what they saw.** Accepting works just when the price and the seller are those in their listing, and the saved deal then has them pay that price to that contact.
- **A bid is what its bidder meant.** Bidding works just when the price and the seller are those in their listing and the bid is less, and it's then saved for that amount, to that contact. A bid that's shown as waiting can always be withdrawn. Declining, carrying and accepting work just when the bid, the receiver's price and their seller are what they'd be shown. Besides that, a carried bid has to be under both the bid and the broker's price, and a broker can only accept one that's over their price. Whoever accepts collects the bid that they saw, and a broker pays the price that they saw.
- **A carried bid is all or nothing.** In a deal by a bid, everyone but the captain either buys at their own price and sells for more, or buys at exactly their waiting bid. If that rests on another, they sell to that bidder at exactly that bid, and keep the difference. If it doesn't, they sell to nobody. This is proved of bids whose bidders still have the same price and seller, which the rules below see to.
- **Bids lapse.** A bid never waits on one that has ended or been made again, and none is left waiting for someone who has just sent the offer. That no other bid lapses, and that disabling someone lapses the right ones, is only tested.
- **Who sees a bid.** While an offer is open to someone, they're shown their own bid and just those that are waiting for them, and otherwise none. That, and the reply or refusal to bidding, withdrawing, declining, carrying or accepting, depends only on those bids and on what's listed under "Only neighbors". So no such reply shows whether another's bid rests on one, or whether their own is being carried.
- **Who has opened it.** Recording an opening gives a mark to just those senders whose pass to that person is live and who have none yet, and changes nothing else. It's never refused to someone who can see the offer's page. A sender is shown the saved mark of each contact in their listing and no other, and the listing counts just those. Whether they get a mark depends only on what they already know, so it can't show how else their contact has the offer. That the page records an opening just when there is one is only tested.
- **Accepted once.** No mutation can change or remove an offer that's been accepted or withdrawn, and a captain can always withdraw one that's open. A deal is only saved before the boat sails, for someone who accepts their best price or a bid that's waiting for them.
- **Only neighbors.** A listing, its marks, a part of a deal, and the reply or refusal to opening, sending, taking back, repricing, withdrawing or accepting an offer all depend only on what the caller may know. That's the space, their own price and who asks it since when, their own passes, their own purchase and sale, and whether it has ended for them. `known_to` in src/privacy.stet has the list, and the proofs add only people's profiles, the caller's own contacts, when those opened the offer, and their tally of the offers that they've sent. So none of those replies can show who the captain is, another's commission or limit, that another's pass is paused, or the length of a chain, or that an offer exists to someone who was never sent it. Passing an offer on or taking it back never moves the sender's own price.
- **Private conversations.** What someone reads depends only on their own handover with that neighbor. Apart from the rules and the indexes, only two functions can open a saved offer or a conversation, and only for someone who is in it. Marking one as seen leaves it as news if the neighbor has written more than the page says that it showed.
- **Who changes what.** These hold for every mutation, including any that's added later, and are also checked on every change:
  - Only its captain posts, prices or withdraws an offer, and its terms never change.
  - Two people become contacts only if one asked and the other agreed. A request is only answered by someone whose profile has the address that was asked. Which spellings count as one address is only tested.
  - A profile begins with its account's address, which never changes, and is only removed with the account. That the account's address was confirmed is left to Stet's sign-in.
  - An offer is only sent to a contact, by someone it has reached. Nobody can open it who wasn't sent it, and nobody who was can be shut out.
  - A pass that's new or changed has its broker's price at that time as its limit.
  - Nobody alters another's commission or limit. Another's pass can only be removed if its two people are no longer contacts, or by staff if it's from a disabled account or to staff.
  - Nobody makes, alters or withdraws another's bid, or makes one of theirs wait again, and only its receiver declines it. A bid only waits while its bidder has the price and the seller that they had.
  - Nobody marks an opening but their own, or at any time but the present, and no mark is changed or removed.
  - Each offer that someone puts on another's board is counted against them until it leaves the boards, and nobody's count goes over 2,000.
  - Each pair of neighbors in a deal gets an empty handover, and no other pair does. They only write in their own names, nothing is erased, and only the seller marks a payment.

### Where the proofs stop
- They take Stet's store and sign-in on trust, including that each call is made for the right person.
- They say nothing of a call that panics or never ends, of how long one takes, or of one that the store refuses for lack of memory or disk. That tracing a deal back to its captain ends isn't proved.
- The rules are about changes, so they don't judge rows that are already saved.
- The privacy proofs are about one reply at a time, to one account. People who compare notes can learn more, and so can anyone who knows by other means what made a price move or an offer end. They don't cover what can be worked out from when a bid lapses. And someone who studies their own requests could tell from a slower reply, or from a full server's refusal, that an opening had a new mark to save, though not for whom.

## What's only tested
- Which offers are on a board or in a ledger, that each is there once, which are marked and counted as having bids, the order of bids, who has a deal as news, and that removing a contact finds every open offer between the two. src/model.tests plays random games against a plain model, which also shows that valid requests are accepted.
- That the page records an opening on a visit or a return to its tab, and not for a card, a closed offer or a change on the screen. That one which can't be saved shows no error, that a visit stores nothing but its marks, and that a mark moves no button.
- That old offers open with brokers' passes paused, and accepted ones as they were.
- That a receiver learns nothing from a bid's lapsing when they send the offer to a suspect.
- That disabling an account takes back the right offers and lapses the right bids, and that staff's own boards then don't show who is in a chain. The top of this page says how they could still tell.
- That the log has no offer's id, prices, bids or messages. It does say who made each kind of change, and when.
- That someone under the limit on offers isn't refused.
- That ties can still be cut on a busy or a full server, that an offer can be opened and a bid withdrawn on a full one, and that one can be carried by 500 brokers. The scripts in test/ run the built server for these, and need Python 3.9 or later.
- That nothing else gives away a secret, such as the order of a list, a count of news, an offer's id, a list of contacts or a refused message. src/privacy.tests plays scenes twice with one secret changed, and compares the replies byte for byte.
- Races, lost replies, crashes and restarts. src/races.tests tries each of three races in many orders on the store, and holds many more through the server, in a few orders each.
- That any address that can join can be asked for.
- Accounts, and everything on the page, including the ledger's totals, the warning before a send lapses bids, and that a destination wraps on a phone.

## Finding your way
| Where | What |
|-|-|
| share/money.stet | Prices and commissions, for both the server and the page |
| src/paths, deal, offer, bid, handover, tally.stet | The trade itself, as plain functions |
| src/address.stet | Which spellings are one email address |
| src/listing, bidding.stet | The part of an offer, and of its bids, that one person may see |
| src/bid_deals.stet | The proofs that accepting a bid leaves nobody short |
| src/privacy.stet | What one person may know, and the proofs that they're told no more |
| src/state, rules, pass_order, access.stet | What's saved, what every change must keep, and who may reach it |
| src/contacts, offers, bids, openings, handovers, ledger.stet | The queries and mutations that the page calls |
| site/src/app.stet | The page, with a file for each screen |

The page uses Stet's look, data table, MultiSelect, tabs, dialog, toasts, avatars and icons. The board is cards and not a data table, since an offer is read as a whole, and mostly on a phone. An offer's bids are a list for the same reason: their order is fixed, and each opens a form. extra/tree_view isn't used, since nobody may see more than one step of a chain.

## Putting it online
Stet's pages are experimental, and `stet doc KNOWN.pages` lists their known bugs.

For a hosting service, run `stet release --verify --target x86_64-linux-gnu` and then `stet deploy docker`, which adds a Dockerfile and out/backup. Ship everything in out/, and give it these settings. `stet doc DEPLOY BACKUPS` has the rest.
- HOST=0.0.0.0 serves other machines, and PORT is 8080 by default. HOSTS lists the names that people call it by, separated by commas, such as notes.example.com or a router's nas.lan or nas.fritz.box. The server refuses any other, apart from an address or a local name such as localhost.
- STET_BEHIND_PROXY=https says that a proxy in front of it handles TLS. With no proxy, as on a local network, set it to `none`. Passwords and cookies then travel unencrypted.
- DATA is the folder that it saves in, which has to be on a disk that lasts. After the first start, set DATA_THERE=1, so that it won't start empty if that disk is missing. Back it up with `out/backup --from FOLDER --to NEW_FOLDER`, and never with cp.
- Take a backup before you upgrade, since a release from before there were bids, or marks of opening, won't start on data that has any. If you're upgrading from one whose passes had no limits, brokers then have to send their open passes again.
- STET_MEMORY is how much memory it may use. All the data is held there, and no offer is ever removed, so raise it as the wharf grows. On a nearly full server, disabling someone who has thousands of offers may need more.
- ADMIN_EMAIL and ADMIN_PASSWORD add an admin. Use an address that's yours, since its mail can reset the password. If no admin can sign in, a new address adds another.
- SMTP is the mail relay's HOST:PORT, and SMTP_LOGIN is user:password@HOST if it needs a login. MAIL_FROM is the sender's address, and SITE_URL is where a mail's links lead.
