#!/usr/bin/env python3
# A bid is carried up a chain of 500 brokers, lapses all the way up, and is carried again and accepted.
from wharf import arrives, introduce, server

with server():
    chain = arrives([f"hand{i}" for i in range(502)])
    captain, *brokers, trader = chain
    for seller, buyer in zip(chain, chain[1:]):
        introduce(seller, buyer)
    offer_id = captain.posts([brokers[0]])
    for i, broker in enumerate(brokers):
        broker.passes(offer_id, [chain[i + 2]], seen=str(1000 + 5 * i))

    def carry_to_captain():
        trader.bids(offer_id, "1001")
        for i, broker in reversed(list(enumerate(brokers))):
            broker.call("bids/carry", seen=broker.bids_received(offer_id)[0], amount=str(501 + i))
        return captain.bids_received(offer_id)[0]

    seen = carry_to_captain()
    trader.call("bids/withdraw", id=offer_id)
    assert all(broker.call("bids/on_offer", id=offer_id)["own"]["status"] == "lapsed" for broker in brokers)
    assert captain.try_call("bids/accept", seen=seen)[0] == 400

    captain.call("bids/accept", seen=carry_to_captain())
    parts = [person.call("offers/one", id=offer_id)["standing"]["dealt"] for person in chain]
    assert (parts[0]["sold"]["price"], parts[-1]["bought"]["price"]) == (501, 1001)
    assert all(part["commission"] == 1 for part in parts[1:-1])
