#!/usr/bin/env python3
# When the server has no room for more offers, people can still open offers, and end their own offers and bids.
from wharf import admin, arrives, introduce, server, space


# Returns how many offers were saved, and the status of the refusal.
def post_until_refused(captain, contact):
    saved = 0
    while (status := captain.try_call("offers/post", space=space(), price="1", to=[contact.id])[0]) == 200:
        saved += 1
    return saved, status


with server(STET_MEMORY="64M"):
    ann, bo, cy, sink, *fillers = arrives(["ann", "bo", "cy", "sink"] + [f"filler{i}" for i in range(40)])
    office = admin()
    for one, other in [(ann, bo), (bo, cy)] + [(filler, sink) for filler in fillers]:
        introduce(one, other)
    sunk_ids = [fillers[0].posts([sink]) for _ in range(500)]
    offer_ids = [ann.posts([bo]) for _ in range(3)]
    for offer_id in offer_ids:
        bo.passes(offer_id, [cy])
        cy.bids(offer_id, "950")
        bo.call("bids/carry", seen=bo.bids_received(offer_id)[0], amount="920")

    # The store refuses its busiest callers first, and finds a little room now and then. So it's only
    # full once it has refused many who have posted nothing.
    endings = [post_until_refused(filler, sink) for filler in fillers]
    assert endings.count((0, 507)) >= 10, endings

    # There's no room for most of these marks, and they take none of what's kept for the calls below.
    assert {sink.try_call("openings/record", id=offer_id)[0] for offer_id in sunk_ids} - {200} == {507}
    for offer_id in offer_ids:
        assert cy.try_call("openings/record", id=offer_id)[0] in (200, 507)
        assert "offered" in cy.call("offers/one", id=offer_id)["standing"]
        assert cy.call("openings/on_offer", id=offer_id) == []

    cy.call("bids/withdraw", id=offer_ids[0])
    assert set(ann.call("bids/waiting")) == set(offer_ids[1:])
    ann.call("offers/withdraw", id=offer_ids[0])
    assert cy.open_offers() == 2
    bo.call("offers/take_back", id=offer_ids[1], contact_id=cy.id)
    assert cy.open_offers() == 1
    cy.call("contacts/remove", contact_id=bo.id)
    assert (cy.open_offers(), bo.open_offers()) == (0, 2)
    assert ann.call("bids/waiting") == []
    office.call("people/set_disabled", member_id=ann.id, is_disabled=True)
    assert bo.open_offers() == 0
