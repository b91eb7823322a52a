#!/usr/bin/env python3
# What people write is read in the order that they wrote it, going by where Chromium draws each letter.
import itertools
from chromium import open_tab
from wharf import arrives, introduce, server, space


# The letters of these words from left to right. Those of an Arabic word run the other way.
def drawn(words):
    return "".join(word[::-1] if "ء" <= word[0] <= "ي" else word for word in words.split())


def from_right(words):
    return "".join(drawn(word) for word in reversed(words.split()))


def expect(found, wanted):
    assert found == wanted, f"found {found}, and wanted {wanted}"


def posts(captain, broker, **terms):
    return captain.call("offers/post", space=space() | dict(destination="Berbera") | terms, price="12000", to=[broker.id])


def accepts(trader, offer_id):
    trader.call("offers/accept", seen=trader.call("offers/one", id=offer_id)["standing"]["offered"])


def arabic_is_read_from_the_right(tab, ann, bo):
    details = "شحنة كاملة FCL إلى بربرة"
    offer_id = posts(ann, bo, details=details)
    accepts(bo, offer_id)
    for text in ["سأدفع 600 AED اليوم و 400 AED غدا.", "I'll pay 600 AED today", "AED 600 سأدفع"]:
        bo.call("handovers/write", id=offer_id, neighbor_id=ann.id, text=text)
    for reader in [ann, bo]:
        tab.visit(reader, f"/offers/{offer_id}")
        payment = from_right("سأدفع 600 AED اليوم و 400 AED غدا .")
        expect(tab.from_left(".message p"), [payment, drawn("I'll pay 600 AED today"), drawn("AED 600 سأدفع")])
        expect(tab.from_left(".details"), [from_right(details)])


# Unicode gives a direction to some things that aren't letters, such as a flag, and they mustn't decide.
def the_first_letter_decides(tab, ann, bo):
    openers = ["", "600 ", "٦٠٠ ", "(", "🚢 ", "🇦🇪 ", "؟ ", "\u200e", "\u200f", "\n"]
    pairs = itertools.cycle(zip("عשپދߒ", "aЖ海éλ"))
    for opener, is_from_right in itertools.product(openers, [True, False]):
        first, second = next(pairs)[:: 1 if is_from_right else -1]
        text = f"{opener}{first} {second}"
        offer_id = posts(ann, bo, details=text)
        accepts(bo, offer_id)
        ann.call("handovers/write", id=offer_id, neighbor_id=bo.id, text=text)
        tab.visit(bo, f"/offers/{offer_id}")
        for letters in tab.from_left(".details") + tab.from_left(".message p"):
            assert (letters.index(first) > letters.index(second)) == is_from_right, f"{text!r} is drawn as {letters!r}"


with server(), open_tab() as tab:
    ann, bo = arrives(["ann", "bo"])
    introduce(ann, bo)
    arabic_is_read_from_the_right(tab, ann, bo)
    the_first_letter_decides(tab, ann, bo)
