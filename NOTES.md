# Notes

## Open questions
- **Is it all right that a pause can be guessed afterward?** While it lasts, it looks just like a withdrawal. But an offer that comes back from a pause keeps its place in a tie and under "Newest first", where one that's taken back and sent again doesn't. Someone who watches for that can tell that their contact is a broker, though not who else is in the chain, or at what price. The same was already so when an offer returned to a broker who had been cut off.

## Rules that always hold
Anyone who has joined can be the captain of one offer, a broker of another and the trader of a third.

**Money**
1. The captain's price plus all the commissions is exactly what the trader pays, to the coin.
2. Each broker gets the commission that they asked for, and the captain gets their own price.
3. Someone who is reached along several paths sees the offer once, at the lowest price of any path.
4. A trader pays the price that they saw, to the contact that they saw. If either has changed, they're asked again.
5. A broker never owes more in a deal than the price that they saw when they last passed it to their buyer.

**Accepting**

6. An offer is accepted only once, and a deal never changes afterward.
7. An offer that's been withdrawn or taken back, or whose boat has sailed, can't be accepted, whatever an old screen shows.
8. Only someone that an offer has reached can accept it or pass it on, and only in their own name. A captain can't accept their own. No deal is made through a disabled account.

**Who sees what**

9. Nobody is shown anyone in a chain but the contact before them and those that they sent it to.
10. Nobody is shown another's commission, the length of a chain, or whether their contact is the captain.
11. Only its own broker is shown a limit or a pause, and a pause shows nobody another's price or commission, or who else is in the chain.
12. Nobody sees another's contacts, or an offer that was never sent to them. That goes for staff and admins too, who only manage accounts.
13. Only two neighbors in a deal can read what they write to each other.

**Who changes what**

14. Two people become contacts only when both have agreed, and an offer is only sent to a contact.
15. A request to be contacts is answered only by the person whose confirmed address was asked. Nobody changes the address in a profile, not even an admin.
16. Only the captain changes an offer's price or withdraws it. Nobody changes its destination, space or sailing time.
17. Only a broker sets their own commission.
18. Only the person who is owed a payment can mark it as received.

## Other rules
- Anyone may join, unless share/joining.stet makes it by invitation only. The limits are for each account, so someone with many accounts can still fill the server, or slow it with an offer that hundreds of them pass round.
- Staff may trade like anyone else.
- Prices are in dirhams, and the coin is the fils, of which there are 100. The currency is named once, in share/money.stet.
- A percentage is of the broker's own price. It's rounded to the nearest coin, a half goes up, and it's never less than one coin.
- A tie for the best price goes to the contact who sent the offer to that person first.
- An offer is taken whole. A captain who wants to split a hold posts several.
- An offer has no boat's name. Neighbors in a deal write to each other, and pass on what they choose to. The app can't stop someone from typing a name in a description or a message.
- A contact is asked for by email address, and any address that can join can be asked for, in any script. Case makes no difference, nor how an accent or an international domain is encoded. Someone who joined under an earlier release with a capital İ or a kelvin sign in their address is asked for by the lower-case spelling that their contacts see.
- Whoever asks for an address isn't told whether it has an account, and someone who joins later finds the request waiting. A request that's declined just disappears. Each person can have 50 requests waiting.
- Each of a broker's passes has a limit: their own price when they last sent it to that contact. A captain's passes have none.
- At or under its limit, a pass is live, and follows the broker's best price with the same commission on top. While their price is over it, for any reason, the pass is paused and gives nobody a path. People further down see their next best price, or else "Withdrawn", and aren't told why.
- Sending an offer to the same contact again replaces the commission, sets the limit to the broker's present price even if that's lower, and keeps its place in a tie.
- A broker's board marks an offer that has a paused pass of theirs. Its page gives each limit, and lets them send a paused pass again at the same commission, or take it back. One that couldn't be sent, because it's to their own seller or would cost too much, can only be taken back. Someone whose own price is gone sees only "Withdrawn".
- If a broker's price isn't the one that their screen showed, higher or lower, nothing is sent, and they're shown the new price. If it changes on a screen that they have open, their next press is stopped once, in case they missed it.
- A broker's pass that was saved before there were limits is paused until it's sent again. An offer that had been accepted by then looks just as it did, to everyone.
- An offer can't be passed back to the contact who is offering it to you. Passing it to anyone else who has it, even the captain, looks like any other pass, since a refusal would give them away.
- Someone whose last path is taken back sees "Withdrawn", just as if the captain had withdrawn it. If it reaches them again, what they had passed on is live again too, within its limits.
- Removing a contact takes back the open offers between the two, both ways. Their deals stay. Disabling an account takes back all that it has sent, and every open offer that was sent to staff or an admin, whoever was disabled. Those can be sent again.
- No price can be over 999,999,999.99, and a path that would cost more isn't offered. A commission is at least one coin, and a percentage at most 100.
- A boat has to sail within a year. An offer stays listed until a week after its sailing time, and a deal for good.
- Each person can have posted or passed on 2,000 offers at a time. An offer counts once, until a week after its sailing time, even if it's been withdrawn, taken back or accepted.
- When the server is nearly full, it refuses new offers and deals, but still lets people withdraw, take back, remove a contact and disable an account.
- Each person can write 200 messages to a neighbor in one deal.
