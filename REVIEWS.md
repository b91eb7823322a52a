# Reviews

## 2027-01-09, at 10d41e2
Five bugs were found. None loses data, miscounts a coin or shows a chain.

**Tried on the page,** in scenes and in Chromium: a price that moves under each dialog, or with the answer to a slow save; lost and repeated requests; a hidden tab, an ended session and a restart; a boat that sails on the screen; amounts typed in English, German and Arabic; unsent messages after a reload; the ledger's totals, sorting and search; and long, Arabic and identical names on a phone.

**Tried on the built server:** strangers and visitors, odd text and addresses, invitations, the log, a board of 24,000 offers, 100 offers passed round 150 brokers and then a restart, and full servers of 64 and 256 MB.

### Bugs
In 1 and 2, the server was filled as in test/full_store.py: 60 other accounts each post the largest offers until they're refused.

1. **On a full server, someone who has been busy can't withdraw an offer or a bid, or take an offer back.**
   - Input: with STET_MEMORY=256M, Ann posts 1,000 offers to Bo (to "Aden", with no details), and bids on one of his. The server is filled. She withdraws an offer, takes another back, and withdraws her bid.
   - Right: all three work. NOTES.md says that a nearly full server "still lets people withdraw an offer or a bid, take back", and she's at half her limit.
   - Got: 507, "This site has no room to save that", for each. In four more runs, with the largest offers, withdrawing was still refused after 75 seconds of trying. So the offer and the firm bid stand, and can be accepted once there's room. Captains who had posted 700 or fewer weren't refused, and nor was anyone at 64M.
2. **On a full server, removing a contact or disabling an account fails with only hundreds of offers.**
   - Input: with STET_MEMORY=64M, Ann posts 500 of the largest offers to Bo, and Cy posts as many to Di. The server is filled. Di removes Cy, and the admin disables Ann.
   - Right: both work, by the same line of NOTES.md. README.md only excepts disabling someone who has "thousands of offers".
   - Got: 503 for both, at each of three tries, in both runs. Cy stays a contact, and Ann stays enabled. Removing also failed with 700 short offers at 64M, and in some runs got a 507 with 1,000 large ones at 256M.
3. **A contact's name can turn the amounts in someone else's confirmation backwards.**
   - Input: Ann and Cy each join with U+202E, the right-to-left override, at the end of their name. It's invisible. Ann posts at 12,000.00, Bo passes it to Cy for a fixed 345.67, and she bids 12,100.00. Bo presses Accept, and confirms.
   - Right: Bo can read what he's agreeing to and what he owes, whatever others call themselves: "Cy will owe you AED 12,100.00", and then "You owe Ann AED 12,000.00".
   - Got: in Chromium the dialog's text is all backwards, with the amounts as "00.001,21 DEA" and "00.000,21 DEA". The deal's page then says "You owe Ann00.000,21 DEA". The saved amounts are right, and ordinary Arabic names are fine.
4. **Coming back to an offer's tab isn't marked if the person has to sign in again.**
   - Input: Cy has an offer from Ed open in a hidden tab. Bo then sends it to her too, and her session ends, as when she changes her password on another device. She goes back to the tab, signs in at its dialog, and reads the offer at Bo's price for a minute.
   - Right: Bo sees her as "Opened". NOTES.md counts going back to the tab, and only excepts lost requests and a full server.
   - Got: she has no mark, though her page says that whoever sent it can see that she's opened it.
5. **A long name with no spaces makes a deal's page wider than a phone.**
   - Input: a neighbor in a deal is called "Venkatanarasimharajuvaripeta.Exports/Imports". The deal is opened 390 pixels wide.
   - Right: the name wraps, as it does in the list of bids and under "You've sent it to".
   - Got: the heading "With …" runs out of its card and off the screen, and the page scrolls sideways.

### For the owner to decide
Each of these was seen. README.md or NOTES.md allows the first four.
- **Should a broker who sees "Withdrawn" still be bound by their passes?** Bo passed an offer to Cy, and Ann then took it back from him. He was refused when he tried to take his own pass back. A day later it reached him through Ed, Cy accepted, and Bo owed Ed 1,000.00 without having touched it again.
- **May an admin find out who is in a chain?** With a second admin account, the first was demoted, and members were disabled in turn. Its offer ended just when the captain was, whom it had never been shown.
- **Should a few accounts be able to fill the server?** Anyone can join, and about 5 accounts filled 64 MB, or 27 filled 256 MB, within their limits. All deals then stopped, and a board of 1,000 large offers wouldn't load. At 64 MB nobody could sign in either.
- **Should bidding count as opening?** Cy's page changed from "Withdrawn" to a price as she watched, and she bid from it. Bo then had her bid, and still had her as "Not opened yet".
- **Should two contacts with one name be told apart on an offer's page?** Two called Ali had identical rows under "Bids waiting for you" and "You've sent it to", so a captain can't tell whose bid she's accepting. Only the list of contacts and the picker show an address.
