#!/usr/bin/env python3
# What people write is read in the order that they wrote it, going by where Chromium draws each letter.
import itertools, re
from chromium import open_tab
from wharf import admin, arrives, introduce, server, space


# The letters of these words from left to right. Those of an Arabic word run the other way.
def drawn(words):
    return "".join(word[::-1] if "ء" <= word[0] <= "ي" else word for word in words.split())


def from_right(words):
    return "".join(drawn(word) for word in reversed(words.split()))


def expect(found, wanted):
    assert found == wanted, f"found {found}, and wanted {wanted}"


def posts(captain, broker, **terms):
    return captain.call("offers/post", space=space() | dict(destination="Berbera") | terms, price="12000", to=[broker.id])


def accepts(trader, offer_id):
    trader.call("offers/accept", seen=trader.call("offers/one", id=offer_id)["standing"]["offered"])


def arabic_is_read_from_the_right(tab, ann, bo):
    details = "شحنة كاملة FCL إلى بربرة"
    offer_id = posts(ann, bo, details=details)
    accepts(bo, offer_id)
    for text in ["سأدفع 600 AED اليوم و 400 AED غدا.", "I'll pay 600 AED today", "AED 600 سأدفع"]:
        bo.call("handovers/write", id=offer_id, neighbor_id=ann.id, text=text)
    for reader in [ann, bo]:
        tab.visit(reader, f"/offers/{offer_id}")
        payment = from_right("سأدفع 600 AED اليوم و 400 AED غدا .")
        expect(tab.from_left(".message p"), [payment, drawn("I'll pay 600 AED today"), drawn("AED 600 سأدفع")])
        expect(tab.from_left(".details"), [from_right(details)])


# Unicode gives a direction to some things that aren't letters, such as a flag, and they mustn't decide.
def the_first_letter_decides(tab, ann, bo):
    openers = ["", "600 ", "٦٠٠ ", "(", "🚢 ", "🇦🇪 ", "؟ ", "\u200e", "\u200f", "\n"]
    pairs = itertools.cycle(zip("عשپދߒ", "aЖ海éλ"))
    for opener, is_from_right in itertools.product(openers, [True, False]):
        first, second = next(pairs)[:: 1 if is_from_right else -1]
        text = f"{opener}{first} {second}"
        offer_id = posts(ann, bo, details=text)
        accepts(bo, offer_id)
        ann.call("handovers/write", id=offer_id, neighbor_id=bo.id, text=text)
        tab.visit(bo, f"/offers/{offer_id}")
        for letters in tab.from_left(".details") + tab.from_left(".message p"):
            assert (letters.index(first) > letters.index(second)) == is_from_right, f"{text!r} is drawn as {letters!r}"


mailboxes = ("".join(letters) for letters in itertools.product("بتثجحخ", repeat=3))


def contacts(*names):
    people = arrives(names, [next(mailboxes) for _ in names])
    for one, other in zip(people, people[1:]):
        introduce(one, other)
    return people


def names_leave_amounts_alone(tab, cy_name, cy_shown, destination):
    ann, bo, cy = contacts("Ann\u202e", "Bo", cy_name)
    offer_id = posts(ann, bo, destination=destination)
    bo.call("offers/send", id=offer_id, seen="12000", commission={"fixed": "345.67"}, to=[cy.id])
    cy.bids(offer_id, "12100")
    tab.visit(bo, f"/offers/{offer_id}")
    tab.press(f"Accept {cy_name}'s bid", shown="dialog[open]")
    terms = "will owe you AED 12,100.00. You'll owe Ann AED 12,000.00, and earn AED 100.00. This can't be undone."
    expect(tab.from_left("dialog p"), [drawn(f"{cy_shown} {terms}")])

    bo.call("bids/accept", seen=bo.bids_received(offer_id)[0])
    tab.visit(bo, f"/offers/{offer_id}")
    tab.paragraphs(".handover + .handover .settlement")
    expect(tab.from_left("h1"), [drawn("40 tonnes to Berbera")])
    expect(tab.from_left(".settlement .status"), [drawn("You owe Ann AED 12,000.00"), drawn(f"{cy_shown} owes you AED 12,100.00")])
    tab.visit(bo, "/deals")
    expect(tab.from_left("tbody .amount"), ["AED12,000.00", "AED12,100.00", "AED100.00"])


# Each of these reaches beyond itself in some way: by its own direction, by starting an override, an
# embedding or an isolate, or by first ending an isolate or a paragraph that it has been put in.
UNRULY = ["ع ٦٠٠", "λ\u200f", "λ\u202e", "λ\u202b", "λ\u2067", "λ\u2069\u202c\u202e", "\u2066\u2068ע\u202e"]
UNRULY += [f"λ{end}\u202eע" for end in "\n\x1c\x85\u2029"]


# All that's typed here is in scripts that the page doesn't use. So with each run of those as a blank,
# every paragraph has to be drawn from the left just as it's written.
def expect_in_order(tab):
    for paragraph in tab.paragraphs("body"):
        written, shown = (re.sub("[\u0370-\u06ff]+", "_", letters) for letters in paragraph)
        expect(shown, written)


# Has `typed` as every name, destination and message, on each screen and dialog that shows one.
def nothing_typed_moves_other_words(tab, typed):
    ann, bo, cy, stranger = *contacts(typed, typed, typed), *contacts(typed)
    stranger.call("contacts/ask", email=bo.email)
    bo.call("contacts/ask", email=f"{next(mailboxes)}@example.com")
    offer_id = posts(ann, bo, destination=typed, details=typed)
    offer = f"/offers/{offer_id}"
    bo.passes(offer_id, [cy], seen="12000")
    cy.bids(offer_id, "12001")
    bo.call("bids/carry", seen=bo.bids_received(offer_id)[0], amount="11000")

    def look(person, path, *presses, loaded="h1"):
        tab.visit(person, path)
        tab.paragraphs(loaded)
        for label, shown in presses:
            tab.press(label, shown)
        expect_in_order(tab)

    look(bo, "/")
    look(bo, "/contacts", ("Remove", "dialog[open]"))
    look(bo, "/post", ("Choose all", ".chip"))
    look(bo, offer, ("Carry", ".carry"), ("Accept this offer", "dialog[open]"))
    look(bo, offer, (f"Accept {typed[0]}", "dialog[open]"))
    look(bo, offer, ("Take back", "dialog[open]"))
    bo.call("bids/accept", seen=bo.bids_received(offer_id)[0])
    look(cy, "/deals")
    look(bo, offer, loaded=".handover + .handover .settlement")
    ann.call("handovers/write", id=offer_id, neighbor_id=bo.id, text=typed)
    ann.call("handovers/set_paid", id=offer_id, buyer_id=bo.id, is_paid=True)
    look(bo, offer, loaded=".message")
    look(admin(), "/people")


with server(), open_tab() as tab:
    ann, bo = arrives(["ann", "bo"])
    introduce(ann, bo)
    arabic_is_read_from_the_right(tab, ann, bo)
    the_first_letter_decides(tab, ann, bo)
    names_leave_amounts_alone(tab, "Cy\u202e", "Cy", "Berbera")
    names_leave_amounts_alone(tab, "Cy\u202e", "Cy", "Berbera\u202e")
    names_leave_amounts_alone(tab, "علي", "علي", "Berbera")
    for typed in UNRULY:
        nothing_typed_moves_other_words(tab, typed)
