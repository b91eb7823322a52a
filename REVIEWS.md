# Reviews

## 2027-01-09, at 10d41e2
Five bugs were found. None loses data, miscounts a coin or shows a chain.

**Tried on the page,** in scenes and in Chromium: a price that moves under each dialog, or with the answer to a slow save; lost and repeated requests; a hidden tab, an ended session and a restart; a boat that sails on the screen; amounts typed in English, German and Arabic; unsent messages after a reload; the ledger's totals, sorting and search; and long, Arabic and identical names on a phone.

**Tried on the built server:** strangers and visitors, odd text and addresses, invitations, the log, a board of 24,000 offers, 100 offers passed round 150 brokers and then a restart, and full servers of 64 and 256 MB.

### Bugs
In 1 and 2, the server was filled as in test/full_store.py: 60 other accounts each post the largest offers until they're refused.

1. **On a full server, someone who has been busy can't withdraw an offer or a bid, or take an offer back.**
   - Input: with STET_MEMORY=256M, Ann posts 1,000 offers to Bo (to "Aden", with no details), and bids on one of his. The server is filled. She withdraws an offer, takes another back, and withdraws her bid.
   - Right: all three work. NOTES.md says that a nearly full server "still lets people withdraw an offer or a bid, take back", and she's at half her limit.
   - Got: 507, "This site has no room to save that", for each. In four more runs, with the largest offers, withdrawing was still refused after 75 seconds of trying. So the offer and the firm bid stand, and can be accepted once there's room. Captains who had posted 700 or fewer weren't refused, and nor was anyone at 64M.
2. **On a full server, removing a contact or disabling an account fails with only hundreds of offers.**
   - Input: with STET_MEMORY=64M, Ann posts 500 of the largest offers to Bo, and Cy posts as many to Di. The server is filled. Di removes Cy, and the admin disables Ann.
   - Right: both work, by the same line of NOTES.md. README.md only excepts disabling someone who has "thousands of offers".
   - Got: 503 for both, at each of three tries, in both runs. Cy stays a contact, and Ann stays enabled. Removing also failed with 700 short offers at 64M, and in some runs got a 507 with 1,000 large ones at 256M.
3. **A contact's name can turn the amounts in someone else's confirmation backwards.**
   - Input: Ann and Cy each join with U+202E, the right-to-left override, at the end of their name. It's invisible. Ann posts at 12,000.00, Bo passes it to Cy for a fixed 345.67, and she bids 12,100.00. Bo presses Accept, and confirms.
   - Right: Bo can read what he's agreeing to and what he owes, whatever others call themselves: "Cy will owe you AED 12,100.00", and then "You owe Ann AED 12,000.00".
   - Got: in Chromium the dialog's text is all backwards, with the amounts as "00.001,21 DEA" and "00.000,21 DEA". The deal's page then says "You owe Ann00.000,21 DEA". The saved amounts are right, and ordinary Arabic names are fine.
4. **Coming back to an offer's tab isn't marked if the person has to sign in again.**
   - Input: Cy has an offer from Ed open in a hidden tab. Bo then sends it to her too, and her session ends, as when she changes her password on another device. She goes back to the tab, signs in at its dialog, and reads the offer at Bo's price for a minute.
   - Right: Bo sees her as "Opened". NOTES.md counts going back to the tab, and only excepts lost requests and a full server.
   - Got: she has no mark, though her page says that whoever sent it can see that she's opened it.
5. **A long name with no spaces makes a deal's page wider than a phone.**
   - Input: a neighbor in a deal is called "Venkatanarasimharajuvaripeta.Exports/Imports". The deal is opened 390 pixels wide.
   - Right: the name wraps, as it does in the list of bids and under "You've sent it to".
   - Got: the heading "With …" runs out of its card and off the screen, and the page scrolls sideways.

### For the owner to decide
Each of these was seen. README.md or NOTES.md allows the first four.
- **Should a broker who sees "Withdrawn" still be bound by their passes?** Bo passed an offer to Cy, and Ann then took it back from him. He was refused when he tried to take his own pass back. A day later it reached him through Ed, Cy accepted, and Bo owed Ed 1,000.00 without having touched it again.
- **May an admin find out who is in a chain?** With a second admin account, the first was demoted, and members were disabled in turn. Its offer ended just when the captain was, whom it had never been shown.
- **Should a few accounts be able to fill the server?** Anyone can join, and about 5 accounts filled 64 MB, or 27 filled 256 MB, within their limits. All deals then stopped, and a board of 1,000 large offers wouldn't load. At 64 MB nobody could sign in either.
- **Should bidding count as opening?** Cy's page changed from "Withdrawn" to a price as she watched, and she bid from it. Bo then had her bid, and still had her as "Not opened yet".
- **Should two contacts with one name be told apart on an offer's page?** Two called Ali had identical rows under "Bids waiting for you" and "You've sent it to", so a captain can't tell whose bid she's accepting. Only the list of contacts and the picker show an address.

## 2027-01-09, at f9199b6
A second review of the same program, which looked where the first didn't. Five more bugs were found. None loses data, miscounts a coin or shows a chain.

**Tried in Chromium, against the built server:** joining, signing in and changing a password; international addresses; the contacts and people screens on a phone; double clicks and double taps; two people sharing a browser; Back and an ended session under a dialog; an offer opened in an outage, or before it's sent; background tabs; sailing times as the clocks change; plain http under a LAN name; Arabic messages; sending to 400 contacts; a ledger of 20,000 deals; and opening a deal on a full server.

**Tried on the server alone:** invitations that meet joining, resets and disabling; upgrading data from before limits, and from before marks; a restart when full, and with its data cut short; and 240 boards following 300 offers at once. That took about three cores, and a new offer still showed within two seconds.

### Bugs
In 3 and 4, "as it's typed" means a call to `account/join` with that spelling. src/address.stet says that some browsers send it so. Only Chromium was at hand.

1. **Someone is marked as having opened an offer when its page turns from an error into the offer, with nobody there.**
   - Input: while the server is down, Bo clicks Ann's offer, gets "The server can't be reached", and touches nothing more. The server is back two and a half minutes later. Or Cy follows a link to an offer that she hasn't been sent, and leaves "There's no such offer on your board" on her screen. Bo then sends it to her.
   - Right: both stay "Not opened yet". Nobody is marked "unless they did, at the time that's shown" (the ticket, and rule 22), and NOTES.md says that a page that changes while it's on the screen doesn't count.
   - Got: each page changed to the offer by itself, and made a mark for good. Bo clicked at 11:16:39, and is marked at 11:19:13, just after the server came back. Cy was marked within seconds of Bo's sending it.
2. **On a phone, a request to be contacts hides the end of the asker's address, so an impostor looks the same as the real person.**
   - Input: two people called Mohammed Al Mansoori ask Ann, from mohammed.almansoori@creekshipping.ae and mohammed.almansoori@creekshipping.example. She opens Contacts, 390 pixels wide.
   - Right: she can read each address in full. Anyone can join under any name, so it's all that tells her whom she's agreeing to trade with.
   - Got: two identical rows, each with "mohammed.almansoori@cre…" and an Accept button. Tapping the address shows no more. Her list of contacts cuts it off in the same way.
3. **Someone whose address has an international domain can be locked out of their account in Chromium.**
   - Input: start the server with ADMIN_EMAIL=admin@müller.de, and sign in with that. Or Mu joins as mu@müller.de, as it's typed, and then signs in from Chromium.
   - Right: they're signed in, since they gave their own address and password.
   - Got: "Those details don't match an account." For Mu, "Forgot your password?" sent no mail, and joining again made a second account, mu@xn--mller-kva.de, with none of Mu's contacts.
4. **A request to be contacts can go to another address than the one that was typed.**
   - Input: two people join as a@straße.de and a@strasse.de, each as it's typed. In Chromium, Ann asks for a@straße.de.
   - Right: the first gets it. NOTES.md says that any address that can join can be asked for, and that only the person whose address was asked answers (rule 17).
   - Got: the second got it, and the first didn't. Ann's list showed it as waiting for a@strasse.de. The same request made by a call reached the right person.
5. **An Arabic message or description with a Latin word in it, such as "AED", is shown with its phrases in reverse order.**
   - Input: in a deal, Bo writes this, which means "I'll pay 600 AED today and 400 AED tomorrow":

         سأدفع 600 AED اليوم و 400 AED غدا.

   - Right: it reads from the right in the order that he wrote it, since this is where neighbors agree how to pay.
   - Got: from the right it reads "tomorrow AED today and 400 AED I'll pay 600". An offer's Arabic details with "FCL" in the middle had their two halves swapped too.

### For the owner to decide
Each of these was seen, and no rule forbids it.
- **Should a disabled admin's invitations still work?** Ann invited a spare address as an admin, and was then disabled. The link still worked, and the spare account disabled the admin who had disabled her.
- **Should Disable ask first?** One tap on the People screen took back all that a broker had sent, with no question, and Enable brought none of it back. Removing a contact does ask.
- **Should a sender be told that a contact is disabled?** Bo could still send Cy an offer, which she couldn't sign in to see. She looked like any contact who hadn't opened it yet, so he would chase her.
- **Should there be a way to be rid of someone?** After Bo removed Ann, her 1,990 junk offers stayed on his board as closed, with sailing times nearly a year off. She could still write to him in a deal, and asked again each of the 20 times that he declined.
- **Should a deal stop being new in a tab that nobody has looked at?** Ann opened one in a background tab, and its unread message no longer counted as new. An opening waits until its tab is shown.
- **Should the board's search find contacts on every shelf?** It says "Port or contact" on all three. But a buyer's, a seller's or a recipient's name finds nothing under "Closed" or "Your offers".
