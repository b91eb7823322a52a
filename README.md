# Quayside

Quayside is an offer board for a wharf of wooden trading boats. Cargo space there is sold through brokers who guard their contacts, so an offer travels from contact to contact, and everyone sees only the people next to them.

- A **captain** has space on a boat. They post an offer with a destination and a price, and send it to the contacts that they choose.
- A **broker** is sent an offer, adds a commission, and passes it on to their own contacts.
- A **trader** accepts an offer and gets the space. If it has reached them along several paths, they see it once, at the best price.

Anyone can be the captain of one offer, a broker of another and the trader of a third. A few people also manage the accounts. *Staff* invite and disable members, and *admins* also give roles and can demote or disable each other.

## Make a first deal
Start the server. It needs Node 22.15 or later, and no settings or data.

    stet run --watch

Once it prints `Open http://127.0.0.1:8081`, open that address in three separate browser profiles. Ann will be the captain, Bo the broker and Cy the trader.

1. **Each of them joins.** Ann presses **Create an account**, types `ann@example.com`, `Ann` and `a-password`, and presses **Join**. The server prints a code such as `dbgv-zt25-er64` in place of mailing it. She types that code, and presses **Join** again. Bo and Cy do the same, as `bo@example.com` and `cy@example.com`.
2. **Bo makes his contacts.** Under **Contacts**, he types `ann@example.com` and presses **Ask**, and then asks for `cy@example.com` too. Ann and Cy each open **Contacts** and press **Accept**.
3. **Ann posts an offer.** Under **Board**, she presses **Post an offer**. She types `Berbera` as the destination, a sailing time next week, `40` tonnes and a price of `12000`. She chooses Bo under **Send to**, and presses **Post and send**.
4. **Bo passes it on.** His **Board** has the offer from Ann at AED 12,000.00. He presses **Berbera** and types `2.5` as his commission, in percent. The page says that he'll earn AED 300.00. He chooses Cy under **Send to**, and presses **Pass it on**.
5. **Cy accepts.** Her **Board** has the offer from Bo at AED 12,300.00. She presses **Berbera**, then **Accept this offer**, and then **Accept**.

Each of their pages now shows their own part of the deal. Ann and Cy never see each other's name, or Bo's commission.

| Who | Pays | Keeps as commission | Collects |
|-|-|-|-|
| Ann | | | AED 12,000.00 from Bo |
| Bo | AED 12,000.00 to Ann | AED 300.00 | AED 12,300.00 from Cy |
| Cy | AED 12,300.00 to Bo | | |

Two people are *neighbors* if one sells to the other in a deal. They can write to each other on its page, and the seller presses **Mark as received** once they're paid. **Deals** has each person's ledger.

Three more things can happen before a deal, and [NOTES.md](NOTES.md) has their rules.
- Sending an offer to one contact makes a *pass*. A broker's pass is *paused* while their own price is higher than when they sent it.
- Someone can *bid* less than their price. The contact who is offering it can decline the bid, accept it, or *carry* it up the chain by bidding less themselves.
- A sender gets a *mark* that shows when each of their contacts opened the offer.

## What's proved
These are proved of the server.
- **The coins add up.** In every deal, the captain's price plus the commissions is exactly what the trader pays. A broker gets the commission that they asked for, unless they sell to a bidder.
- **Everyone gets their best price.** A real chain gives them that price, and no chain of unpaused passes gives less.
- **People get what they saw.** Accepting an open offer works if the price and the seller that they saw are still theirs, and is refused otherwise. The same goes for bidding less than that price. A bid is only answered as its receiver saw it. A broker never pays more than the price that they saw when they last passed the offer to their buyer.
- **An offer is accepted only once,** before its boat sails. Once it's been accepted or withdrawn, it never changes. While it's open, its captain can withdraw it.
- **A carried bid is all or nothing.** A broker only buys by one if the bidder under it buys from them in the same deal, each at exactly what they bid.
- **A bid doesn't wait once things have changed.** It ends if its bidder's price or seller changes, if the bid that it carries ends, or if its receiver sends the offer to anyone.
- **Everyone is shown their own side, and not the rest of a chain.** What they're told about an offer, even in a refusal, depends only on its terms, whether it has ended for them, and their own price, seller, passes, bids, marks, contacts and part of the deal. `known_to` in src/privacy.stet has the exact list for an offer. Passing it on or taking it back never moves their own price, so they can't probe the chain that way.
- **What's between two people stays there.** Only its bidder and its receiver see a bid, and only two neighbors can read what they write to each other. A mark can't show a sender how else their contact has the offer.
- **Nobody acts in another's name.** Only its captain prices or withdraws an offer, and only a broker sets their own commission. People only become contacts if both agree, and an offer is only sent to a contact. Nobody bids, writes or marks an opening for someone else, and only a seller marks a payment as received. src/rules.stet has all such rules, which hold for every kind of change.

The proofs take Stet's store and sign-in on trust, and assume that the server has room. They don't rule out a call that crashes, is slow or never ends. The rules about changes only forbid, and don't judge data that was saved before them. Privacy is proved for one reply at a time, to one account, and covers reading or acting on one offer, and reading one conversation.

## What's only tested
- **The page** is only tested, and so are the last few lines of the server that fetch an offer or its bids for it, or save a conversation as seen. Above, "what they saw" means what the page sends back with a press, and an opening is one that the page reports.
- **Lists and counts** are only tested, such as which offers are on a board or in a ledger. So is that a valid message, payment mark or request is saved, that someone under the limit on offers isn't refused, and that no bid lapses without a reason. src/model.tests plays random games of the trade against a plain model.
- **That nothing else gives away a secret** is only tested, such as a list's order, an offer's id, the log, or a bid that lapses when its receiver sends the offer to a suspect. src/privacy.tests plays scenes twice with one secret changed, and compares the replies.
- **Removing a contact and disabling an account** are only tested to end the right offers and bids, and to show no chain on staff's own boards.
- **Accounts** are only tested, including which spellings are one address. That an address gets no second account is checked on every change.
- **Races, lost replies, crashes and old data** are only tested, and many of the races in only a few orders. The scripts in test/ try the built server when it's busy or full, and with a chain of 500 brokers.

## Limits and warnings
- **Anyone can join,** unless share/joining.stet says otherwise. The limits are for each account, so someone with many accounts can fill the server, or slow it with an offer that hundreds of them pass round.
- **A nearly full server refuses new offers, bids and deals.** People can still withdraw an offer or a bid, take an offer back, remove a contact and disable an account. It may refuse even those if they involve someone with hundreds of offers.
- **People can still work things out,** by comparing notes, by watching when a price moves or a bid lapses, or from a name that someone types in an offer's details or a message. They may guess that their contact is a broker, as when an offer comes back from a pause and keeps its place under "Newest first". From a slower reply or a full server's refusal, they could tell that their opening made a new mark, though not for whom.
- **Staff could learn who is in a chain by disabling someone,** since that person's offers then end. Their own boards tell them nothing, because what was sent to staff ends too. But they could watch from a member's account, or compare notes with a member. So could an admin alone, by inviting a second admin account, which demotes the first and then disables the suspect. That's the price of never making a deal through a disabled account.
- **Whoever has the server's files can see everyone's contacts and offers.** The log says who made each kind of change, and when.
- **An invitation still works after whoever sent it is disabled,** even one to be an admin. Look on the People screen for any that you don't know, and delete them.
- **Two contacts with one name look alike on an offer's page,** in its bids and under "You've sent it to". Their addresses are under **Contacts** and **Send to**.
- **A page that the browser reloads by itself counts as an opening,** as can happen after someone follows a link while the server is down.
- **A message, or an offer's details, reads in the direction of its first letter,** in all of its lines. So an Arabic message that begins with a Latin word, such as "AED", reads from the left.
- **Stet's pages are experimental,** and `stet doc KNOWN.pages` lists their known bugs.

## Putting it online
For a hosting service, run `stet release --verify --target x86_64-linux-gnu` and then `stet deploy docker`, which adds a Dockerfile and out/backup. Ship everything in out/, and give it these settings. `stet doc DEPLOY BACKUPS` has the rest.
- HOST=0.0.0.0 serves other machines, and PORT is 8080 by default. HOSTS lists the names that people call it by, separated by commas, such as notes.example.com or a router's nas.lan or nas.fritz.box. The server refuses any other, apart from an address or a local name such as localhost.
- STET_BEHIND_PROXY=https says that a proxy in front of it handles TLS. With no proxy, as on a local network, set it to `none`. Passwords and cookies then travel unencrypted.
- DATA is the folder that it saves in, which has to be on a disk that lasts. After the first start, set DATA_THERE=1, so that it won't start empty if that disk is missing. Back it up with `out/backup --from FOLDER --to NEW_FOLDER`, and never with cp.
- Take a backup before you upgrade, since a release from before there were bids, or marks of opening, won't start on data that has any. If you're upgrading from one whose passes had no limits, brokers then have to send their open passes again.
- STET_MEMORY is how much memory it may use. All the data is held there, and no offer is ever removed, so raise it as the wharf grows. On a nearly full server, disabling someone who has hundreds of offers may need more.
- ADMIN_EMAIL and ADMIN_PASSWORD add an admin. Use an address that's yours, since its mail can reset the password. If no admin can sign in, a new address adds another.
- SMTP is the mail relay's HOST:PORT, and SMTP_LOGIN is user:password@HOST if it needs a login. MAIL_FROM is the sender's address, and SITE_URL is where a mail's links lead.

## Finding your way
    stet test             # checks the code and runs its tests
    stet test --scripts   # also runs the scripts in test/, which need Python 3.9 or later
    stet prove            # proves its claims
    stet accept           # records the stored types, after they change
    stet release          # writes a release of the server, with the page in it, to out/

| Where | What |
|-|-|
| share/money.stet | Prices and commissions, for both the server and the page |
| src/offer.stet | An offer as it's saved. Its parts are offer_passes, offer_bids, offer_deals and offer_upgrade.stet |
| src/paths, deal, bid, handover, tally.stet | The rest of the trade, as plain functions |
| src/listing, bidding.stet | What one person may see of an offer, and of its bids |
| src/state, rules, pass_order.stet | What's saved, and what every change must keep |
| src/access.stet | Who may see and do what |
| src/saving, severing.stet | Writing rows, and ending passes and bids when a contact is removed or an account is disabled |
| src/contacts, offers, bids, openings, handovers, ledger.stet | The queries and mutations that the page calls to trade |
| src/account, people, reset, roles, account_mail.stet | Joining, signing in and managing accounts |
| src/address, punycode, spellings.stet | Which spellings are one email address, and finding its account |
| src/state_specs.stet | The words in which claims speak of what's saved |
| src/bid_deals.stet | The proofs that accepting a bid leaves nobody short |
| src/privacy.stet | What one person may know, and the proofs that they're told no more |
| src/main, arrivals, wharf, browser.tests | The tests' shared helpers, which start the server, get users, trade and work a page |
| site/src/app.stet | The page, with a file for each screen |
| site/src/writing.stet | How text that people typed is shown, whichever way it runs |

The page uses Stet's look, data table, MultiSelect, tabs, dialog, toasts, avatars and icons. The board is cards and not a data table, since an offer is read as a whole, and mostly on a phone. An offer's bids are a list for the same reason: their order is fixed, and each opens a form. extra/tree_view isn't used, since nobody may see more than one step of a chain.
