#!/usr/bin/env python3
# A captain has as many offers as anyone may, each sent to 400 contacts. That's more than one change
# to the store may write by default, and ties with someone still have to be cut in one.
from wharf import admin, arrives, introduce, server

with server(STET_MEMORY="4G"):
    captain, *contacts = arrives(["captain"] + [f"contact{i}" for i in range(400)])
    for contact in contacts:
        introduce(captain, contact)
    offer_ids = [captain.posts(contacts) for _ in range(2000)]

    leaver, bystander = contacts[:2]
    leaver.call("contacts/remove", contact_id=captain.id)
    assert (leaver.open_offers(), bystander.open_offers()) == (0, 2000)
