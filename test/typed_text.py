#!/usr/bin/env python3
"""What one person types stays in its own space. Stet's page tests can't see ink, so this compares
pictures of the built page in Chromium. typed_text.js does the looking."""
import pathlib

from built_server import Client, joined, post_proposal, serving, signed_in
from chromium import open_browser

STACKED = ("i" + "\u0304" * 40) * 120
ORDINARY = "Nguyễn Thị Hồng"

# Each has a name, a comment and a note. They're listed in this order.
RESIDENTS = {
    "ann": ("Ann", "Our bus already comes at 6:10.", ""),
    "cy": ("Cy", STACKED, ""),
    "di": ("Di", ORDINARY, ""),
}

faults = []


def ink_faults(browser):
    whole = browser.picture()
    browser.call("uncut", ORDINARY)
    if browser.picture() != whole:
        yield "ordinary accents are cut off"
    browser.call("undo")

    assert browser.call("hideStacked") > 0, "it has no stacked accents to check"
    unstacked = browser.picture()
    browser.call("undo")
    if covered := browser.call("drawnOver", whole, unstacked):
        yield f"accents are drawn over {covered}"


def check(browser, where, medium="screen", width=1280):
    where = f"{where} ({medium}, {width} wide)"
    browser.set_medium(medium, width, 800)
    browser.call("settle")
    too_wide, too_tall = browser.call("excess")
    if too_wide:
        faults.append(f"{where}: it's {too_wide} px too wide")

    browser.set_medium(medium, width, 800 + too_tall)

    # Pictures also differ if a button is enabled between them, as its code arrives. A fault lasts.
    for _ in range(3):
        browser.call("settle")
        if not (found := list(ink_faults(browser))):
            break
    faults.extend(f"{where}: {fault}" for fault in found)


def check_record(browser, where, address):
    browser.visit(Client(), address)
    for medium, width in [("screen", 1280), ("print", 720)]:
        check(browser, where, medium, width)


def run(browser):
    clerk = signed_in("admin")
    on = post_proposal(clerk)
    page = f"/proposals/{on['proposal_id']}"
    clients = {who: joined(who, name) for who, (name, _, _) in RESIDENTS.items()}
    for who, (_, comment, _) in RESIDENTS.items():
        clients[who].call("comments/send", text=comment, **on)

    picks = [it["pick"] for it in clerk.call("desk/get", **on)["comments"]]
    wording = clerk.call("summaries/add", picks=picks, text="Buses.", **on)
    for who, (_, _, note) in RESIDENTS.items():
        clients[who].call("ratings/give", seen=wording, verdict="wrong", note=note, **on)

    check_record(browser, "today's record", page)
    check_record(browser, "a kept record", f"{page}/kept/{clerk.call('minutes/keep', **on)}")
    browser.visit(clerk, f"{page}/desk?show=summaries")
    check(browser, "the desk's summaries")
    browser.visit(clerk, f"{page}/desk")
    check(browser, "the desk's comments")


script = pathlib.Path(__file__).with_suffix(".js").read_text()
with open_browser(script) as browser, serving():
    run(browser)
assert not faults, "\n" + "\n".join(faults)
