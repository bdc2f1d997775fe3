#!/usr/bin/env python3
"""The page carries on when the worker's script is held open, empty or late."""
import concurrent.futures
import time

from support.browser import Browser, seesaw_link, wait_until
from support.workers import site_whose_worker, stalls


def await_answer(tab, tile_count, seconds):
    wait_until("the opponent", lambda: tab.tiles_placed() == tile_count, seconds)


def place_the_hint(tab):
    tab.click("Hint")
    wait_until("a hint", lambda: tab.count(".tile.hinted"), 60)
    tab.evaluate("document.querySelector('.tile.hinted').click()")


def carries_on(get_script):
    with Browser(site_whose_worker(get_script)) as browser:
        tab = browser.open_tab("/")
        tab.click("A1", "Bend right")
        await_answer(tab, 2, seconds=10)
        place_the_hint(tab)
        await_answer(tab, 4, seconds=3)

        tab.visit(seesaw_link(18))
        settled = "The score is settled: the Anatomist will win, 6 to 4."
        wait_until("the settled score", lambda: tab.text(".settled p") == settled)

        tab.visit(seesaw_link(24))
        tab.click("Look back", *["Back"] * 8)
        verdict = "With best play, the Illusionist wins."
        wait_until("the verdict", lambda: tab.text(".verdict") == verdict)


def moves_once(get_script):
    with Browser(site_whose_worker(get_script)) as browser:
        tab = browser.open_tab("/")
        tab.click("A1", "Bend right")
        await_answer(tab, 2, seconds=10)
        answered = tab.saved()
        time.sleep(14)
        assert tab.saved() == answered, "the late script changed the game"


with concurrent.futures.ThreadPoolExecutor() as pool:
    for run in [pool.submit(carries_on, stalls), pool.submit(carries_on, lambda: ""),
                pool.submit(moves_once, lambda: stalls(seconds=15))]:
        run.result()
