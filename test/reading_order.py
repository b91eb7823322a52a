#!/usr/bin/env python3
# What people write is read in the order that they wrote it, going by where Chromium draws each letter.
from chromium import open_tab
from wharf import arrives, introduce, server, space


# The letters of these words from left to right. Those of an Arabic word run the other way.
def drawn(words):
    return "".join(word[::-1] if "ء" <= word[0] <= "ي" else word for word in words.split())


def from_right(words):
    return "".join(drawn(word) for word in reversed(words.split()))


def expect(found, wanted):
    assert found == wanted, f"found {found}, and wanted {wanted}"


def posts(captain, broker, **terms):
    return captain.call("offers/post", space=space() | dict(destination="Berbera") | terms, price="12000", to=[broker.id])


def accepts(trader, offer_id):
    trader.call("offers/accept", seen=trader.call("offers/one", id=offer_id)["standing"]["offered"])


def arabic_is_read_from_the_right(tab, ann, bo):
    details = "شحنة كاملة FCL إلى بربرة"
    offer_id = posts(ann, bo, details=details)
    accepts(bo, offer_id)
    for text in ["سأدفع 600 AED اليوم و 400 AED غدا.", "I'll pay 600 AED today", "AED 600 سأدفع"]:
        bo.call("handovers/write", id=offer_id, neighbor_id=ann.id, text=text)
    for reader in [ann, bo]:
        tab.visit(reader, f"/offers/{offer_id}")
        payment = from_right("سأدفع 600 AED اليوم و 400 AED غدا .")
        expect(tab.from_left(".message p"), [payment, drawn("I'll pay 600 AED today"), drawn("AED 600 سأدفع")])
        expect(tab.from_left(".details"), [from_right(details)])


with server(), open_tab() as tab:
    ann, bo = arrives(["ann", "bo"])
    introduce(ann, bo)
    arabic_is_read_from_the_right(tab, ann, bo)
