#!/usr/bin/env python3
"""In dark and light high contrast, all that the page marks is plain to see."""
from support.browser import Browser, seesaw_link, wait_until
from support.marks import force_colors, is_plain

SPACES = [row + column for row in "ABCD" for column in "123456"]

# Each mark that the page makes, and a script that takes it off.
MARKS = {
    "an open space": (".space[aria-disabled=false]:not(.tried, [aria-pressed=true])",
                      "it.ariaDisabled = true"),
    "the latest tile": (".latest", "it.classList.remove('latest')"),
    "the player to move": (".player[aria-current=true]", "it.ariaCurrent = false"),
    "a tile that fits": (".tile[aria-disabled=false]", "it.ariaDisabled = true"),
    "a picked space": (".space[aria-pressed=true]:not(.tried)", "it.ariaPressed = false"),
    "a picked tile": (".tile[aria-pressed=true]:not(.tried)", "it.ariaPressed = false"),
    "a tried space": (".space.tried", "it.classList.remove('tried'); it.ariaPressed = false"),
    "a tried tile": (".tile.tried", "it.classList.remove('tried', 'hinted'); it.ariaPressed = false"),
    "a hinted tile": (".tile.hinted:not(.tried)", "it.classList.remove('hinted')"),
    "a hinted space": (".space.hinted", "it.classList.remove('hinted')"),
}

unseen = []


def expect_plain(what, selector, unmark):
    if not is_plain(tab, selector, unmark):
        unseen.append(f"{scheme}: {what}")


def expect_dots_on(names):
    for name in SPACES:
        is_dotted = is_plain(tab, f".space[aria-label^={name}]", "it.ariaDisabled = true")
        if is_dotted != (name in names):
            unseen.append(f"{scheme}: the dots of {name}")


def expect_nine_outlines():
    for number in range(1, 10):
        expect_plain(f"the outlines of tile {number}", f".tile[aria-keyshortcuts='{number}']",
                     "it.querySelector('svg g:last-child').remove()")


def expect_all_marks():
    for name, (selector, unmark) in MARKS.items():
        if tab.count(selector):
            expect_plain(name, selector, unmark)
            untried.discard(name)


def point_at(selector):
    tab.evaluate(f"document.querySelector('{selector}').dispatchEvent(new PointerEvent('pointerenter'))")


def go_through_a_turn(tile_count):
    tab.visit(seesaw_link(tile_count))
    tab.click("C6")
    expect_all_marks()
    expect_nine_outlines()
    tab.click("C6", "Continue on the left")
    expect_all_marks()
    expect_nine_outlines()
    point_at(".space[aria-disabled=false]")
    expect_all_marks()
    tab.click("Hint")
    wait_until("a hint", lambda: tab.count(".hinted"))
    expect_all_marks()
    point_at(".tile:not(.hinted)")
    expect_all_marks()

    tab.visit(seesaw_link(24))
    tab.click("Look back", *["Back"] * (24 - tile_count), "Hint")
    wait_until("a hint", lambda: tab.count(".space.hinted"))
    expect_all_marks()


# Each scheme gets a turn in each player's color.
for scheme in ["dark", "light"]:
    with Browser() as browser:
        tab = browser.open_tab("/")
        force_colors(tab, scheme)
        expect_dots_on(SPACES[:6] + ["B6"] + SPACES[18:])
        expect_nine_outlines()

        tab.visit(seesaw_link(21))
        expect_plain("D3 as the latest", ".latest[aria-label^=D3]", "it.classList.remove('latest')")
        expect_plain("the Anatomist's turn", "[aria-label=Anatomist]", "it.ariaCurrent = false")

        for tile_count in [15, 16]:
            untried = set(MARKS)
            go_through_a_turn(tile_count)
            assert not untried, f"the page never showed {untried}"

assert not unseen, "these can't be seen plainly:\n  " + "\n  ".join(dict.fromkeys(unseen))
