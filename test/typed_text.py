#!/usr/bin/env python3
"""What one person types stays in its own space, and runs in its own direction. Stet's page tests
can't see ink, or where a word is, so this opens the built page in Chromium.
typed_text.js does the looking."""
import pathlib

from built_server import (
    Client, becomes_true, joined, post_proposal, serving, signed_in, staff, wait_until,
)
from chromium import open_browser

# Letters whose accents go up, and down, and one that no line break can part from a long row of signs.
STACKED = "i" + "\u0304" * 40
SUNKEN = "q" + "\u0316" * 40
WIDE = "\u0915" + "\u093e" * 900
ORDINARY = "Nguyễn Thị Hồng"

ARABIC = "أنا لا أؤيد اقتراح Lincoln لأن الحافلات تتأخر."
ENGLISH = "I meant sports."
ARABIC_PIECES = [*ARABIC[:-1].split(), "."]

# The way that each of these has to run, wherever it's shown.
RUNS = [
    (ARABIC_PIECES, "rtl"),
    (["withheld: abuse", *ARABIC_PIECES[1:]], "rtl"),
    (["I", "meant", "sports", "."], "ltr"),
]

# Each has a name, a comment and a note. They're listed in this order.
RESIDENTS = {
    "ann": ("Ann", "Our bus already comes at 6:10.", ""),
    "cy": ("Cy", STACKED * 120, "Sports."),
    "di": (f"{ORDINARY} ỄẨỴ", f"{ORDINARY} ỄẨỴ", f"{ORDINARY} ỄẨỴ"),
    "ed": (STACKED + SUNKEN, "Ask Al first.", "Jobs."),
    "flo": ("Flo", "Ask Al too.", f"{STACKED}{SUNKEN} " + (SUNKEN + STACKED) * 11),
    "gus": (WIDE[:100], f"Al {WIDE}", WIDE),
    "dana": ("Dana", ARABIC, ENGLISH),
    "hal": (ARABIC, f"{ARABIC}\n{ENGLISH}\n\n{ARABIC}", f"{ARABIC}\n{ENGLISH}\n{ARABIC}"),
    "ivy": ("Ivy", ARABIC, ""),
}
SUMMARY = f"{ARABIC} {STACKED}{SUNKEN}"
WITHHELD = {"ed": "Al", "flo": STACKED + SUNKEN, "gus": "Al", "dana": "أنا", "ivy": ARABIC}

# Whose own pages are opened.
AUTHORS = ["cy", "ed", "flo", "gus", "dana", "hal", "ivy"]

faults = []


def ink_faults(browser):
    whole = browser.picture()
    uncut = browser.picture() if browser.call("uncut", ORDINARY) else whole
    if uncut != whole and browser.call("differ", whole, uncut):
        yield "ordinary accents are cut off"
    browser.call("undo")

    if not browser.call("hideStacked"):
        yield "it has no stacked accents to check"
    unstacked = browser.picture()
    browser.call("undo")
    if covered := browser.call("drawnOver", whole, unstacked):
        yield f"accents are drawn over {covered}"


def check_direction(browser, where):
    for pieces, direction in RUNS:
        if not all(browser.call("areInOrder", pieces, direction)):
            faults.append(f"{where}: {' '.join(pieces)} doesn't run {direction}")
    if fields := browser.call("fieldsWithFixedDirection"):
        faults.append(f"{where}: {fields} can't run right to left")


def check(browser, where, medium="screen", width=1280):
    where = f"{where} ({medium}, {width} wide)"
    browser.set_medium(medium, width, 800)
    browser.call("settle")
    too_wide, too_tall = browser.call("excess")
    if too_wide:
        faults.append(f"{where}: it's {too_wide} px too wide")

    check_direction(browser, where)

    # The picture has to take in all of it, and a dialog's height is a share of the window's.
    browser.set_medium(medium, width, 2400 if browser.call("isCovered") else 800 + too_tall)

    # Pictures also differ if a button is enabled between them, as its code arrives. A fault lasts.
    for _ in range(3):
        browser.call("settle")
        if not (found := list(ink_faults(browser))):
            break
    faults.extend(f"{where}: {fault}" for fault in found)


# Presses each label, and waits for `count` matches of the selector. On a busy machine, a page that
# has only just been drawn can lose a press, so this starts over if they don't come.
def visit_and_press(browser, client, address, labels, selector, count=1):
    def press(label):
        browser.call("settle")
        return becomes_true(10, lambda: browser.call("press", label))

    def has_opened():
        browser.visit(client, address)
        return all(map(press, labels)) and becomes_true(10, lambda: browser.count(selector) == count)

    wait_until(f"{selector} after {labels[-1]}", has_opened)


# Says whether the page has stored it. Typing can be lost in the same way, so this may repeat it.
def type_draft(browser, text):
    if browser.call("selectField") != text:
        browser.send("Input.insertText", text=text)
        return False
    return browser.call("isStored", ENGLISH)


def check_each_medium(browser, where):
    for medium, width in [("screen", 1280), ("screen", 390), ("print", 720)]:
        check(browser, where, medium, width)


# List here each new place that shows a name, a comment, a note or a summary.
def run(browser):
    admin = signed_in("admin")
    clerk = staff(admin, "clerk", "clerk", f"{ARABIC} {STACKED}")
    olga = staff(admin, "olga", "board_member")
    on = post_proposal(clerk)
    page = f"/proposals/{on['proposal_id']}"
    clients = {who: joined(who, name) for who, (name, _, _) in RESIDENTS.items()}
    for who, (_, comment, _) in RESIDENTS.items():
        clients[who].call("comments/send", text=comment, **on)

    picks = [it["pick"] for it in clerk.call("desk/get", **on)["comments"]]
    wording = clerk.call("summaries/add", picks=picks, text="Buses.", **on)

    def reword(text):
        typed = {"was": wording["text"], "now": text}
        clerk.call("summaries/reword", id=wording["summary_id"], typed=typed, **on)
        return clerk.call("desk/get", **on)["summaries"][0]["wording"]

    # Ivy last rated an English summary, so her page shows it being changed to an Arabic one.
    clients["ivy"].call("ratings/give", seen=wording, verdict="wrong", note="", **on)
    wording = reword(SUMMARY)
    for who, (_, _, note) in RESIDENTS.items():
        if who != "ivy":
            clients[who].call("ratings/give", seen=wording, verdict="wrong", note=note, **on)

    authors = dict(zip(RESIDENTS, [it["author_id"] for it in picks]))
    for who, passage in WITHHELD.items():
        clerk.call("redactions/add", author_id=authors[who], passage=passage, reason="abuse", **on)

    kept_page = f"{page}/kept/{clerk.call('minutes/keep', **on)}"
    for where, address in [("today's record", page), ("a kept record", kept_page)]:
        browser.visit(Client(), address)
        assert all(browser.call("areInOrder", *run) for run in RUNS), f"{where} lacks a sample"
        check_each_medium(browser, where)

    visit_and_press(browser, olga, page, ["Read it in full"] * len(WITHHELD), ".in-full", len(WITHHELD))
    check(browser, "a board member's record")

    for who in AUTHORS:
        browser.visit(clients[who], f"{page}/my-comment")
        check(browser, f"{who}'s page")

    browser.visit(admin, "/people")
    check_each_medium(browser, "the people")

    desk, summaries = f"{page}/desk", f"{page}/desk?show=summaries"
    for where, address in [("the desk's comments", desk), ("the desk's summaries", summaries)]:
        browser.visit(clerk, address)
        check_each_medium(browser, where)

    select_all = [f"Select {name}" for name, _, _ in RESIDENTS.values()]
    for address, labels in [
        (desk, select_all + ["Write a summary"]),
        (desk, select_all + ["Put under"]),
        (desk, ["Withhold words from Cy"]),
        (summaries, ["Reword"]),
        (summaries, ["Split"]),
    ]:
        visit_and_press(browser, clerk, address, labels, "dialog[open] form, .summary-menu [role=menuitem]")
        check(browser, labels[-1])

    # Every objection is now an earlier one.
    reword(f"{SUMMARY} again")
    visit_and_press(browser, Client(), page, ["Reworded"], "details[open]")
    check(browser, "the reworded record")
    for who in AUTHORS:
        visit_and_press(browser, clients[who], f"{page}/my-comment", ["This has changed"], "[open] .prose-diff")
        check(browser, f"{who}'s page after a rewording")

    for client, address, labels in [
        (clients["hal"], f"{page}/my-comment", ["Change my comment", "Wrong"]),
        (Client(), "/sign-in", ["Create an account"]),
        (admin, "/people", ["Invite someone"]),
    ]:
        visit_and_press(browser, client, address, labels, "textarea, [name=name]", len(labels))
        check_direction(browser, labels[0])

    # A draft is shown apart from its form once a comment has been sent from somewhere else.
    other = post_proposal(clerk)
    address = f"/proposals/{other['proposal_id']}/my-comment"
    browser.visit(clients["ann"], address)
    check_direction(browser, "a new comment")
    wait_until("a stored draft", lambda: type_draft(browser, f"{ARABIC}\n{ENGLISH} {STACKED}{SUNKEN}"))
    browser.visit(clients["ann"], "/")
    clients["ann"].call("comments/send", text="Yes.", **other)
    browser.visit(clients["ann"], address)
    wait_until("the draft", lambda: browser.count(".draft dd"))
    check(browser, "an unsent draft")


script = pathlib.Path(__file__).with_suffix(".js").read_text()
with open_browser(script) as browser, serving():
    run(browser)
assert not faults, "\n" + "\n".join(faults)
