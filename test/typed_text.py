#!/usr/bin/env python3
"""What one person types stays in its own space, and runs in its own direction. Stet's page tests
can't see ink, or where a word is, so this opens the built page in Chromium.
typed_text.js does the looking."""
import pathlib

from built_server import (
    Client, becomes_true, joined, post_proposal, serving, signed_in, staff, wait_until,
)
from chromium import open_browser

# Letters whose accents go up, and down, and one that no line break can part from a long row of signs.
STACKED = "i" + "\u0304" * 40
SUNKEN = "q" + "\u0316" * 40
WIDE = "\u0915" + "\u093e" * 900
ORDINARY = "Nguyễn Thị Hồng"

ARABIC = "أنا لا أؤيد اقتراح Lincoln لأن الحافلات تتأخر."
ENGLISH = "I meant sports."
ARABIC_PIECES = [*ARABIC[:-1].split(), "."]

# The way that each of these has to run, wherever it's shown.
RUNS = [
    (ARABIC_PIECES, "rtl"),
    (["withheld: abuse", *ARABIC_PIECES[1:]], "rtl"),
    (["I", "meant", "sports", "."], "ltr"),
]

# Each has a name, a comment and a note. They're listed in this order.
RESIDENTS = {
    "ann": ("Ann", "Our bus already comes at 6:10.", ""),
    "cy": ("Cy", STACKED * 120, "Sports."),
    "di": (f"{ORDINARY} ỄẨỴ", f"{ORDINARY} ỄẨỴ", f"{ORDINARY} ỄẨỴ"),
    "ed": (STACKED + SUNKEN, "Ask Al first.", "Jobs."),
    "flo": ("Flo", "Ask Al too.", f"{STACKED}{SUNKEN} " + (SUNKEN + STACKED) * 11),
    "gus": (WIDE[:100], f"Al {WIDE}", WIDE),
    "dana": ("Dana", ARABIC, ENGLISH),
    "hal": (ARABIC, f"{ARABIC}\n{ENGLISH}\n\n{ARABIC}", f"{ARABIC}\n{ENGLISH}\n{ARABIC}"),
    "ivy": ("Ivy", ARABIC, ""),
}
SUMMARY = f"{ARABIC} {STACKED}{SUNKEN}"
WITHHELD = {"ed": "Al", "flo": STACKED + SUNKEN, "gus": "Al", "dana": "أنا", "ivy": ARABIC}

# Whose own pages are opened.
AUTHORS = ["cy", "ed", "flo", "gus", "dana", "hal", "ivy"]

faults = []


def ink_faults(browser):
    whole = browser.picture()
    uncut = browser.picture() if browser.call("uncut", ORDINARY) else whole
    if uncut != whole and browser.call("differ", whole, uncut):
        yield "ordinary accents are cut off"
    browser.call("undo")

    if not browser.call("hideStacked"):
        yield "it has no stacked accents to check"
    unstacked = browser.picture()
    browser.call("undo")
    if covered := browser.call("drawnOver", whole, unstacked):
        yield f"accents are drawn over {covered}"


def check_direction(browser, where):
    for pieces, direction in RUNS:
        if not all(browser.call("areInOrder", pieces, direction)):
            faults.append(f"{where}: {' '.join(pieces)} doesn't run {direction}")
    if fields := browser.call("fieldsWithFixedDirection"):
        faults.append(f"{where}: {fields} can't run right to left")


def check(browser, where, medium="screen", width=1280):
    where = f"{where} ({medium}, {width} wide)"
    browser.set_medium(medium, width, 800)
    browser.call("settle")
    too_wide, too_tall = browser.call("excess")
    if too_wide:
        faults.append(f"{where}: it's {too_wide} px too wide")

    check_direction(browser, where)

    # The picture has to take in all of it, and a dialog's height is a share of the window's.
    browser.set_medium(medium, width, 2400 if browser.call("isCovered") else 800 + too_tall)

    # Pictures also differ if a button is enabled between them, as its code arrives. A fault lasts.
    for _ in range(3):
        browser.call("settle")
        if not (found := list(ink_faults(browser))):
            break
    faults.extend(f"{where}: {fault}" for fault in found)


# Presses each label, and waits for `count` matches of the selector. On a busy machine, a page that
# has only just been drawn can lose a press, so this starts over if they don't come.
def visit_and_press(browser, client, address, labels, selector, count=1):
    def press(label):
        browser.call("settle")
        return becomes_true(10, lambda: browser.call("press", label))

    def has_opened():
        browser.visit(client, address)
        return all(map(press, labels)) and becomes_true(10, lambda: browser.count(selector) == count)

    wait_until(f"{selector} after {labels[-1]}", has_opened)


# Says whether the page has stored it. Typing can be lost in the same way, so this may repeat it.
def type_draft(browser, text):
    if browser.call("selectField") != text:
        browser.send("Input.insertText", text=text)
        return False
    return browser.call("isStored", ENGLISH)


def check_each_medium(browser, where):
    for medium, width in [("screen", 1280), ("screen", 390), ("print", 720)]:
        check(browser, where, medium, width)


# One proposal, on which each of RESIDENTS objects to SUMMARY, or did to its earlier wording.
class Hearing:
    def __init__(self):
        self.admin = signed_in("admin")
        self.clerk = staff(self.admin, "clerk", "clerk", f"{ARABIC} {STACKED}")
        self.board_member = staff(self.admin, "olga", "board_member")
        self.on = post_proposal(self.clerk)
        self.page = f"/proposals/{self.on['proposal_id']}"
        self.residents = {who: joined(who, name) for who, (name, _, _) in RESIDENTS.items()}
        for who, (_, comment, _) in RESIDENTS.items():
            self.residents[who].call("comments/send", text=comment, **self.on)

        picks = [it["pick"] for it in self.clerk.call("desk/get", **self.on)["comments"]]
        self.clerk.call("summaries/add", picks=picks, text="Buses.", **self.on)

        # Ivy last rated an English summary, so her page shows it being changed to an Arabic one.
        self.call_it_wrong("ivy")
        self.reword(SUMMARY)
        for who in RESIDENTS:
            if who != "ivy":
                self.call_it_wrong(who)

        authors = dict(zip(RESIDENTS, [it["author_id"] for it in picks]))
        for who, passage in WITHHELD.items():
            redaction = {"author_id": authors[who], "passage": passage, "reason": "abuse"}
            self.clerk.call("redactions/add", **redaction, **self.on)

        self.kept_page = f"{self.page}/kept/{self.clerk.call('minutes/keep', **self.on)}"

    def wording(self):
        return self.clerk.call("desk/get", **self.on)["summaries"][0]["wording"]

    def call_it_wrong(self, who):
        answer = {"seen": self.wording(), "verdict": "wrong", "note": RESIDENTS[who][2]}
        self.residents[who].call("ratings/give", **answer, **self.on)

    def reword(self, text):
        was = self.wording()
        typed = {"was": was["text"], "now": text}
        self.clerk.call("summaries/reword", id=was["summary_id"], typed=typed, **self.on)


def tour_records(browser, hearing):
    for where, address in [("today's record", hearing.page), ("a kept record", hearing.kept_page)]:
        browser.visit(Client(), address)
        assert all(browser.call("areInOrder", *run) for run in RUNS), f"{where} lacks a sample"
        check_each_medium(browser, where)

    labels = ["Read it in full"] * len(WITHHELD)
    visit_and_press(browser, hearing.board_member, hearing.page, labels, ".in-full", len(labels))
    check(browser, "a board member's record")


def tour_own_pages(browser, hearing):
    for who in AUTHORS:
        browser.visit(hearing.residents[who], f"{hearing.page}/my-comment")
        check(browser, f"{who}'s page")


def tour_people(browser, hearing):
    browser.visit(hearing.admin, "/people")
    check_each_medium(browser, "the people")


def tour_desk(browser, hearing):
    desk, summaries = f"{hearing.page}/desk", f"{hearing.page}/desk?show=summaries"
    for where, address in [("the desk's comments", desk), ("the desk's summaries", summaries)]:
        browser.visit(hearing.clerk, address)
        check_each_medium(browser, where)

    select_all = [f"Select {name}" for name, _, _ in RESIDENTS.values()]
    opened = "dialog[open] form, .summary-menu [role=menuitem]"
    for address, labels in [
        (desk, select_all + ["Write a summary"]),
        (desk, select_all + ["Put under"]),
        (desk, ["Withhold words from Cy"]),
        (summaries, ["Reword"]),
        (summaries, ["Split"]),
    ]:
        visit_and_press(browser, hearing.clerk, address, labels, opened)
        check(browser, labels[-1])


def tour_earlier_objections(browser, hearing):
    visit_and_press(browser, Client(), hearing.page, ["Reworded"], "details[open]")
    check(browser, "the reworded record")
    for who in AUTHORS:
        author, address = hearing.residents[who], f"{hearing.page}/my-comment"
        visit_and_press(browser, author, address, ["This has changed"], "[open] .prose-diff")
        check(browser, f"{who}'s page after a rewording")


# Hal has to be unanswered, for his page to ask the question.
def tour_forms(browser, hearing):
    for client, address, labels in [
        (hearing.residents["hal"], f"{hearing.page}/my-comment", ["Change my comment", "Wrong"]),
        (Client(), "/sign-in", ["Create an account"]),
        (hearing.admin, "/people", ["Invite someone"]),
    ]:
        visit_and_press(browser, client, address, labels, "textarea, [name=name]", len(labels))
        check_direction(browser, labels[0])


# A draft is shown apart from its form once a comment has been sent from somewhere else.
def tour_draft(browser, hearing):
    ann, other = hearing.residents["ann"], post_proposal(hearing.clerk)
    address = f"/proposals/{other['proposal_id']}/my-comment"
    browser.visit(ann, address)
    check_direction(browser, "a new comment")
    draft = f"{ARABIC}\n{ENGLISH} {STACKED}{SUNKEN}"
    wait_until("a stored draft", lambda: type_draft(browser, draft))
    browser.visit(ann, "/")
    ann.call("comments/send", text="Yes.", **other)
    browser.visit(ann, address)
    wait_until("the draft", lambda: browser.count(".draft dd"))
    check(browser, "an unsent draft")


# Add each new place that shows a name, a comment, a note or a summary to one of these tours.
def tour(browser, hearing):
    tour_records(browser, hearing)
    tour_own_pages(browser, hearing)
    tour_people(browser, hearing)
    tour_desk(browser, hearing)

    hearing.reword(f"{SUMMARY} again")  # Every objection is now an earlier one.
    tour_earlier_objections(browser, hearing)
    tour_forms(browser, hearing)
    tour_draft(browser, hearing)


if __name__ == "__main__":
    script = pathlib.Path(__file__).with_suffix(".js").read_text()
    with open_browser(script) as browser, serving():
        tour(browser, Hearing())
    assert not faults, "\n" + "\n".join(faults)
