# Notes

## Rules that always hold
**Money**
1. The captain's price plus all the commissions is exactly what the trader pays, to the coin.
2. Each broker gets the commission that they asked for, and the captain gets their own price. If they accept or carry a bid, they get what they were shown for that instead.
3. Someone who is reached along several paths sees the offer once, at the lowest price of any path.
4. A trader pays the price that they saw, or what they bid, to the contact that they saw. If the price or the contact has changed, they're asked again.
5. A broker never owes more in a deal than the price that they saw when they last passed it to their buyer.
6. A carried bid is all or nothing. A broker never buys by one unless the bidder under it buys from them in the same deal, each at exactly what they bid.

**Accepting**

7. An offer is accepted only once, and a deal never changes afterward.
8. An offer that's been withdrawn or taken back, or whose boat has sailed, can't be accepted, whatever an old screen shows. Nor can a bid that has ended, and one that has ended never waits again.
9. Only someone that an offer has reached can accept it, bid on it or pass it on, and only in their own name. A captain can't buy their own. No deal is made through a disabled account.

**Who sees what**

10. Nobody is shown anyone in a chain but the contact before them and those that they sent it to. Nor are they shown its length, whether their contact is the captain, or another's commission, limit or pause. No bid, refusal, lapse, pause or mark shows any more.
11. Only its bidder and its receiver see a bid. The receiver can't tell whether it rests on another, and the bidder isn't told that it's being carried.
12. Nobody sees another's contacts, or an offer that was never sent to them. That goes for staff and admins too, who trade like anyone else.
13. Only two neighbors in a deal can read what they write to each other.
14. Nothing that one person types changes how the words and amounts around it read to another.

**Who changes what**

15. Two people become contacts only when both have agreed, and an offer is only sent to a contact. A request is answered only by the person whose confirmed address was asked, and nobody changes an address, not even an admin.
16. Only the captain changes an offer's price or withdraws it. Nobody changes its destination, space, details or sailing time.
17. Only a broker sets their own commission. Only its sender takes a pass back, unless a contact is removed or an account is disabled.
18. Only its bidder makes or withdraws a bid, and only its receiver declines, carries or accepts it.
19. Neighbors only write in their own names, and nothing is erased. Only the one who is owed a payment can mark it as received.

**Opening**

20. Nobody is marked as having opened an offer unless they did, at the time that's shown. A mark never changes, and only the sender that it's for is shown it.
21. Opening an offer changes no price, pause or bid, and never gets anyone's next press refused.

**Accounts**

22. Whoever types their own address and password is signed in to their own account, and never to another's.
23. An address that has an account gets no second one, however its domain is spelled.

## Other rules
**Prices and offers**
- Prices are in dirhams, and the coin is the fils, of which there are 100. No price is over 999,999,999.99, and a path that would cost more isn't offered.
- A commission is at least one coin. A percentage is at most 100, is of the broker's own price, and is rounded to the nearest coin, with a half going up.
- A tie for the best price goes to the contact who sent the offer to that person first.
- An offer is taken whole, and has no boat's name.
- A boat has to sail within a year. An offer stays listed until a week after its sailing time, and a deal for good.
- Each person can have posted or passed on 2,000 offers at a time. Each counts once for as long as it's listed, whatever becomes of it.

**Passes**
- An offer can't be passed back to the contact who is offering it to you. Passing it to anyone else who has it, even the captain, looks like any other pass.
- A broker can only send at the price that their screen showed, and is otherwise shown the new one. If it changes on a screen that they have open, their next press is stopped once.
- A broker's pass has a limit, which is their own price when they last sent it to that contact. At or under that, it's live, and follows their best price with the same commission on top. Over it, for any reason, it's paused and gives nobody a path. Sending it again replaces the commission and the limit, even with a lower one. Through all this, it keeps its place in a tie and under "Newest first".
- A broker's board marks an offer that has a paused pass of theirs. Its page gives each limit, and lets them take a paused pass back, or send it again at the same commission if it could be sent.
- Someone whose path is paused or taken back sees their next best price, and isn't told why. If they have none, they see only "Withdrawn", whatever becomes of the offer. If it reaches them again, what they had passed on is live again too, within its limits.

**Bids**
- Anyone who could accept an offer can instead bid, to the contact who is offering it. A bid is from one coin to a coin under their own price. It's firm, and reserves nothing.
- Each person has one bid on an offer. A new one ends the last, even if it's for the same amount. A bid that's withdrawn disappears, and one that's declined or has lapsed is shown to its bidder until they bid again.
- A receiver sees only waiting bids, highest first and then oldest. Their board marks each offer that has some, and its tabs count those offers. Nobody sees any bids once the offer has closed for them.
- A captain can accept any bid, which becomes the captain's price in the deal. A broker can accept one that's over their own price, buys at that price, and keeps the difference.
- A broker can carry any waiting bid, by making their own that's at least a coin less and rests on it. The difference is their commission. If theirs ends without a deal, the one under it goes on waiting.
- Answering a bid is refused if it, or the receiver's own price or seller, isn't what their screen showed. A bid from the same contact for the same amount counts as the same one.
- A waiting bid lapses when its bidder's price or seller changes or they're cut off, or when the bid that it rests on ends without a deal. It also lapses when its receiver sends the offer to anyone, even again, so they're asked first if their screen shows any.

**Deals**
- A deal is news to everyone in it but whoever accepted. A message stays new until the page has shown it.
- Each person can write 200 messages to a neighbor in one deal.

**Openings**
- Someone opens an offer by going to its page, or back to a tab that has it, while it's open to them. Seeing its card doesn't count, nor does a page that changes while it's on the screen, even from "Withdrawn" or an error. A page that's merely slow counts, and so does following a link and signing in. A return to a tab may go unmarked if they have to sign in again.
- An opening counts for each sender whose pass to that person is live just then, whoever has the best price. That goes for a captain who is passed their own offer too, so every open offer's page says that a sender can see that it's been opened.
- "You've sent it to" marks each contact as "Not opened yet", or as "Opened" with the first time that counted, through any pause, taking back or sending again. A card that says how many it was sent to also says how many of those have opened it. No marks are shown once the offer has closed for the viewer.
- A mark has the time at which the server heard of the opening, which the page tries to tell it three times within half a minute. If those are lost, or the server is nearly full, the offer opens with no error and goes unmarked until the next time.

**Contacts and accounts**
- A contact is asked for by email address, and any that could join can be asked for, in any script. The asker isn't told whether it has an account, and someone who joins later finds the request waiting. One that's declined just disappears. Each person can have 50 waiting.
- Removing a contact takes back the open offers between the two, both ways, and leaves their deals.
- Disabling someone takes back every open offer that they've sent, and lapses their bids. It does the same to every pass and bid that was sent to staff or an admin. Enabling them brings none of it back, but an offer can be sent again.
- Wherever an address is typed, spaces around it make no difference, nor does case, nor how an accent or an international domain is encoded. So mu@müller.de is mu@xn--mller-kva.de, but a@straße.de isn't a@strasse.de. ADMIN_EMAIL adds no admin at an address that has an account, under either spelling.
- If an earlier release made an account under each spelling, both stay, and each is reached by typing its own. Someone who joined then with a capital İ or a kelvin sign in their address is asked for by the lower-case spelling that their contacts see.

**Text**
- A name or a destination is shown in the direction of its first letter, without any invisible characters that would override that.
- Wherever an address is shown, all of it can be read without scrolling sideways, even on a phone.
