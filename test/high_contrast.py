#!/usr/bin/env python3
"""In dark and light high contrast, all that the page marks is plain to see."""
from support.browser import Browser, link_to_g
from support.marks import force_colors, is_plain

SPACES = [row + column for row in "ABCD" for column in "123456"]
unseen = []


def expect_plain(what, selector, unmark):
    if not is_plain(tab, selector, unmark):
        unseen.append(f"{scheme}: {what}")


def expect_dots_on(names):
    for name in SPACES:
        is_dotted = is_plain(tab, f".space[aria-label^={name}]", "it.ariaDisabled = true")
        if is_dotted != (name in names):
            unseen.append(f"{scheme}: the dots of {name}")


def expect_nine_outlines():
    for number in range(1, 10):
        expect_plain(f"the outlines of tile {number}", f".tile[aria-keyshortcuts='{number}']",
                     "it.querySelector('svg g:last-child').remove()")


for scheme in ["dark", "light"]:
    with Browser() as browser:
        tab = browser.open_tab("/")
        force_colors(tab, scheme)
        expect_dots_on(SPACES[:6] + ["B6"] + SPACES[18:])
        expect_nine_outlines()

        tab.visit(link_to_g(21))
        expect_plain("the latest tile", ".latest[aria-label^=D3]", "it.classList.remove('latest')")
        expect_plain("the player to move", ".player[aria-label=Anatomist]", "it.ariaCurrent = false")

assert not unseen, "these can't be seen plainly:\n  " + "\n  ".join(unseen)
