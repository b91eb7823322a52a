# Quayside

An offer board for a wharf of wooden trading boats. A captain offers cargo space to chosen contacts. Each of them can accept it, or pass it on with a fixed or percentage commission. Everyone sees an offer once, at the best price that reaches them, and sees only their own neighbors in its chain. Once it's accepted, each person has their part of the deal in a ledger, and settles it with those neighbors.

    stet run --watch    # serves it at http://127.0.0.1:8081, and needs Node 22.15 or later
    stet test           # checks the code and runs its tests
    stet prove          # proves its claims
    stet accept         # records the stored types, after they change
    stet release        # writes a release of the server, with the page in it, to out/

It starts with no settings and no data. To try it, create three accounts in separate browser profiles, with the codes that it prints in place of mail. Make them contacts, post an offer as the first, pass it on as the second, and accept it as the third.

Anyone can join, unless share/joining.stet says otherwise. Staff invite and disable members, and admins also give roles and can demote or disable each other. Neither can see anyone's offers or contacts, though whoever has the server's files can. [NOTES.md](NOTES.md) has the rules, and the questions that the brief left open.

## What's proved
- **The coins add up.** In any chain, the captain's price plus the commissions is exactly the trader's price. Each broker gets the commission that they set, and a percentage is right to the nearest coin, or is one coin if it would be less. In each broker's part, what they collect is what they pay plus their commission.
- **The best price.** No path gives someone a lower price than the one in their listing, and there's a real chain at that price.
- **Accepted once.** No mutation can change or remove an offer that's been accepted or withdrawn. A deal is only saved for the person who accepts, at their best price, before the boat sails. `Offer.accept` succeeds whenever an open offer reaches someone other than its captain.
- **Only neighbors.** Each person's id in a listing, or in a part of a deal, is that of someone who sent the offer to the viewer or was sent it by them. Apart from the rules and the indexes, only two functions can open a saved offer or a conversation, and only for someone who is in it. That they're asked on behalf of the right person is tested.
- **Who changes what.** Only its captain posts, prices or withdraws an offer, and its terms never change. Two people become contacts only if one asked and the other agreed.

The proofs take Stet's store on trust, and don't show that the search for prices ends.

## What's checked on every change, and tested
An offer is only sent to a contact, by someone it has reached. Nobody alters another's commission. Neighbors only write in their own names, and only a seller marks a payment.

## What's only tested
- That the right name goes with each id, and that nothing else in a reply, such as a price, an order or a refusal, gives away the rest of a chain. src/privacy.tests plays scenes twice with one secret changed, and compares the replies byte for byte. It doesn't compare how long they take.
- That a trader is asked again if the price or the seller has changed, who wins a tie, and that the board lists each offer once.
- What happens in races, lost replies, crashes and restarts.
- Everything on the page, including the ledger's totals.

## Finding your way
| Where | What |
|-|-|
| share/money.stet | Prices and commissions, for both the server and the page |
| src/paths, deal, offer, handover.stet | The trade itself, as plain functions |
| src/listing.stet | The part of an offer that one person may see |
| src/state, rules, access.stet | What's saved, what every change must keep, and who may reach it |
| src/contacts, offers, handovers, ledger.stet | The queries and mutations that the page calls |
| site/src/app.stet | The page, with a file for each screen |

The page uses Stet's look, data table, MultiSelect, tabs, dialog, toasts, avatars and icons. The board is cards and not a data table, since an offer is read as a whole, and mostly on a phone. extra/tree_view isn't used, since nobody may see more than one step of a chain.

## Putting it online
Stet's pages are experimental, and `stet doc KNOWN.pages` lists their known bugs.

For a hosting service, run `stet release --verify --target x86_64-linux-gnu` and then `stet deploy docker`, which adds a Dockerfile and out/backup. Ship everything in out/, and give it these settings. `stet doc DEPLOY BACKUPS` has the rest.
- HOST=0.0.0.0 serves other machines, and PORT is 8080 by default. HOSTS lists the names that people call it by, separated by commas, such as notes.example.com or a router's nas.lan or nas.fritz.box. The server refuses any other, apart from an address or a local name such as localhost.
- STET_BEHIND_PROXY=https says that a proxy in front of it handles TLS. With no proxy, as on a local network, set it to `none`. Passwords and cookies then travel unencrypted.
- DATA is the folder that it saves in, which has to be on a disk that lasts. After the first start, set DATA_THERE=1, so that it won't start empty if that disk is missing. Back it up with `out/backup --from FOLDER --to NEW_FOLDER`, and never with cp.
- ADMIN_EMAIL and ADMIN_PASSWORD add an admin. Use an address that's yours, since its mail can reset the password. If no admin can sign in, a new address adds another.
- SMTP is the mail relay's HOST:PORT, and SMTP_LOGIN is user:password@HOST if it needs a login. MAIL_FROM is the sender's address, and SITE_URL is where a mail's links lead.
