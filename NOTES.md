# Notes

## Rules that always hold
Anyone who has joined can be the captain of one offer, a broker of another and the trader of a third.

**Money**
1. The captain's price plus all the commissions is exactly what the trader pays, to the coin.
2. Each broker gets the commission that they asked for, and the captain gets their own price. If they accept or carry a bid, they get what they were shown for that instead.
3. Someone who is reached along several paths sees the offer once, at the lowest price of any path.
4. A trader pays the price that they saw, or what they bid, to the contact that they saw. If the price or the contact has changed, they're asked again.
5. A broker never owes more in a deal than the price that they saw when they last passed it to their buyer.
6. A carried bid is all or nothing. A broker never buys by one unless the bidder under it buys from them in the same deal, each at exactly what they bid.

**Accepting**

7. An offer is accepted only once, and a deal never changes afterward.
8. An offer that's been withdrawn or taken back, or whose boat has sailed, can't be accepted, whatever an old screen shows. Nor can a bid that has ended, and one that has ended never waits again.
9. Only someone that an offer has reached can accept it, bid on it or pass it on, and only in their own name. A captain can't buy their own. No deal is made through a disabled account.

**Who sees what**

10. Nobody is shown anyone in a chain but the contact before them and those that they sent it to. No bid, refusal, lapse or mark of opening shows any more.
11. Nobody is shown another's commission, the length of a chain, or whether their contact is the captain. It's all right if they can guess that their contact is a broker by watching an offer over time.
12. Only its own broker is shown a limit or a pause, and a pause shows nobody another's price or commission, or who else is in the chain.
13. Only its bidder and its receiver see a bid. The receiver can't tell whether it rests on another, and the bidder isn't told that it's being carried.
14. Nobody sees another's contacts, or an offer that was never sent to them. That goes for staff and admins too, who only manage accounts.
15. Only two neighbors in a deal can read what they write to each other.

**Who changes what**

16. Two people become contacts only when both have agreed, and an offer is only sent to a contact.
17. A request to be contacts is answered only by the person whose confirmed address was asked. Nobody changes the address in a profile, not even an admin.
18. Only the captain changes an offer's price or withdraws it. Nobody changes its destination, space or sailing time.
19. Only a broker sets their own commission.
20. Only its bidder makes or withdraws a bid, and only its receiver declines, carries or accepts it.
21. Only the person who is owed a payment can mark it as received.

**Opening**

22. Nobody is marked as having opened an offer unless they did, at the time that's shown. A mark never changes, and only the sender that it's for is shown it.
23. Opening an offer changes no price, pause or bid, and never gets anyone's next press refused.

**Reading**

24. Nothing that one person types changes how the words and amounts around it read to another.

**Accounts**

25. Whoever types their own address and password is signed in to their own account, and never to another's.
26. An address that has an account gets no second one, however its domain is spelled.

## Other rules
- Anyone may join, unless share/joining.stet makes it by invitation only. The limits are for each account, so someone with many accounts can still fill the server, or slow it with an offer that hundreds of them pass round.
- Staff may trade like anyone else.
- Prices are in dirhams, and the coin is the fils, of which there are 100. The currency is named once, in share/money.stet.
- A percentage is of the broker's own price. It's rounded to the nearest coin, a half goes up, and it's never less than one coin.
- A tie for the best price goes to the contact who sent the offer to that person first.
- An offer is taken whole. A captain who wants to split a hold posts several.
- An offer has no boat's name. Neighbors in a deal write to each other, and pass on what they choose to. The app can't stop someone from typing a name in a description or a message.
- Text is saved as it was typed. A name or a destination is shown in the direction of its first letter, without any invisible characters that would override that.
- A contact is asked for by email address, and any address that can join can be asked for, in any script. Case makes no difference, nor how an accent or an international domain is encoded. Someone who joined under an earlier release with a capital İ or a kelvin sign in their address is asked for by the lower-case spelling that their contacts see.
- Signing in, resetting a password, joining and inviting compare addresses in the same way, and ignore spaces around one. So mu@müller.de is mu@xn--mller-kva.de, but a@straße.de isn't a@strasse.de. If an earlier release made an account under each spelling, both stay, and each is reached by typing its own. ADMIN_EMAIL adds no admin at an address that has an account, under either spelling.
- Wherever an address is shown, all of it can be read without scrolling sideways, even on a phone.
- Whoever asks for an address isn't told whether it has an account, and someone who joins later finds the request waiting. A request that's declined just disappears. Each person can have 50 requests waiting.
- Each of a broker's passes has a limit: their own price when they last sent it to that contact. A captain's passes have none.
- At or under its limit, a pass is live, and follows the broker's best price with the same commission on top. While their price is over it, for any reason, the pass is paused and gives nobody a path. People further down see their next best price, or else "Withdrawn", and aren't told why.
- Sending an offer to the same contact again replaces the commission, sets the limit to the broker's present price even if that's lower, and keeps its place in a tie.
- A broker's board marks an offer that has a paused pass of theirs. Its page gives each limit, and lets them send a paused pass again at the same commission, or take it back. One that couldn't be sent, because it's to their own seller or would cost too much, can only be taken back. Someone whose own price is gone sees only "Withdrawn".
- If a broker's price isn't the one that their screen showed, higher or lower, nothing is sent, and they're shown the new price. If it changes on a screen that they have open, their next press is stopped once, in case they missed it.
- An offer that comes back from a pause keeps its place in a tie and under "Newest first".
- A broker's pass that was saved before there were limits is paused until it's sent again. An offer that had been accepted by then looks just as it did, to everyone.
- An offer can't be passed back to the contact who is offering it to you. Passing it to anyone else who has it, even the captain, looks like any other pass, since a refusal would give them away.
- Someone whose last path is taken back sees "Withdrawn", just as if the captain had withdrawn it. If it reaches them again, what they had passed on is live again too, within its limits.
- Removing a contact takes back the open offers between the two, both ways. Their deals stay. Disabling an account takes back all that it has sent, and every open offer that was sent to staff or an admin, whoever was disabled. Those can be sent again.
- No price can be over 999,999,999.99, and a path that would cost more isn't offered. A commission is at least one coin, and a percentage at most 100.
- A boat has to sail within a year. An offer stays listed until a week after its sailing time, and a deal for good.
- Each person can have posted or passed on 2,000 offers at a time. An offer counts once, until a week after its sailing time, even if it's been withdrawn, taken back or accepted.
- When the server is nearly full, it refuses new offers, bids and deals, but still lets people withdraw an offer or a bid, take back, remove a contact and disable an account. It may refuse even those if they involve someone with hundreds of offers.
- Each person can write 200 messages to a neighbor in one deal.
- Anyone who could accept an offer can instead bid, to the contact who is offering it. A bid is at least 0.01 and under the bidder's own price, and no other price limits it. It's firm, and reserves nothing.
- Each person has one bid on an offer. A new one ends the last, even if it's for the same amount. A bid that's withdrawn disappears, and one that's declined or has lapsed is shown to its bidder until they bid again.
- A receiver sees only waiting bids, highest first and then oldest. Nobody sees any once the offer has closed for them.
- The board marks each offer that has bids waiting for the viewer. The Board tab counts those offers, and so does the tab of each shelf.
- A captain can accept any bid, which becomes the captain's price in the deal. A broker can accept one that's over their own price, buys at that price, and keeps the difference.
- A broker can carry any waiting bid, by making their own that's at least a coin less and rests on it. The difference is their commission. If theirs ends without a deal, the one under it goes on waiting.
- Bidding, carrying, accepting or declining is refused if the bid being answered, or the person's own price or seller, isn't what their screen showed. A bid from the same contact for the same amount counts as the same one.
- A waiting bid lapses when its bidder's price or seller changes or they're cut off, when the bid that it rests on ends without a deal, when its receiver sends the offer to anyone, even again, or when its bidder is disabled. Disabling anyone also lapses every bid that's waiting for staff or an admin.
- Someone whose screen shows waiting bids is asked before they send the offer. A bid that arrives just as they send lapses too.
- A deal is news to everyone in it but whoever accepted.
- "You've sent it to" marks each contact as "Not opened yet", or as "Opened" with the time. A board card that says how many it was sent to also says how many of those have opened it. No marks are shown once the offer has closed for the viewer, and offers that were saved before there were marks begin with none.
- Someone opens an offer by going to its page, or back to a tab that has it, while it's open to them. Seeing its card doesn't count, nor does a page that changes while it's on the screen, even from "Withdrawn" or an error. A page that's merely slow counts, and so does following a link and signing in. A return to a tab may go unmarked if they have to sign in again.
- An opening counts for each sender whose pass to that person is live just then, whoever has the best price. It doesn't count for one who hasn't sent it yet, has taken it back, or whose pass is paused. A sender is shown the first that counted for them, through any change of price, pause, taking back or sending again.
- A captain who has been passed their own offer is marked like anyone else. So every open offer's page says that a sender can see that it's been opened, even a captain's.
- A mark has the time at which the server heard of the opening, which the page tries to tell it three times within half a minute. If those are lost, or the server is nearly full, the offer opens with no error and goes unmarked until the next time.
