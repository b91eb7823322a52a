#!/usr/bin/env python3
# A captain has as many offers as anyone may, each sent to 400 contacts. That's more than one change
# to the store may write by default, and ties with someone still have to be cut in one.
from wharf import admin, arrives, introduce, server

with server(STET_MEMORY="4G"):
    captain, *contacts = arrives(["captain"] + [f"contact{i}" for i in range(400)])
    for contact in contacts:
        introduce(captain, contact)
    offer_ids = [captain.posts(contacts) for _ in range(2000)]

    # Everyone opens one offer, and one contact opens them all.
    for contact in contacts:
        contact.call("openings/record", id=offer_ids[0])
    for offer_id in offer_ids:
        contacts[0].call("openings/record", id=offer_id)
    assert len(captain.call("openings/on_offer", id=offer_ids[0])) == 400
    assert sorted(listing["opened_count"] for listing in captain.call("offers/board")) == [1] * 1999 + [400]

    leaver, clerk, broker, bystander = contacts[:4]
    leaver.call("contacts/remove", contact_id=captain.id)
    assert (leaver.open_offers(), bystander.open_offers()) == (0, 2000)

    # Disabling a broker changes each offer, and so does disabling anyone if staff have them.
    introduce(broker, leaver)
    for offer_id in offer_ids:
        broker.passes(offer_id, [leaver])
        broker.bids(offer_id, "900")
    assert (leaver.open_offers(), len(captain.call("bids/waiting"))) == (2000, 2000)
    admin().call("people/set_disabled", member_id=broker.id, is_disabled=True)
    assert (leaver.open_offers(), bystander.open_offers()) == (0, 2000)
    assert captain.call("bids/waiting") == []

    admin().call("people/set_role", member_id=clerk.id, role="staff")
    admin().call("people/set_disabled", member_id=leaver.id, is_disabled=True)
    assert (clerk.open_offers(), bystander.open_offers()) == (0, 2000)

    admin().call("people/set_disabled", member_id=captain.id, is_disabled=True)
    assert bystander.open_offers() == 0
