#!/usr/bin/env python3
"""Once one worker has started, another that stalls holds up no job, and a slow one isn't dropped."""
import concurrent.futures
import time

from support.browser import Browser, seesaw_link, wait_until
from support.workers import real_script, site_whose_worker, stalls

# A worker's first job only shows that it has started, so that one stays quick.
SEVEN_SECONDS_A_JOB = """addEventListener("message", event => {
  const job = JSON.stringify(event.data)
  self.firstJob ??= job
  if (job != self.firstJob) for (const end = Date.now() + 7000; Date.now() < end;);
});"""


def serving_one_worker():
    scripts = [real_script()]
    return site_whose_worker(lambda: scripts.pop() if scripts else stalls())


def replacing_a_stopped_worker():
    with Browser(serving_one_worker()) as browser:
        tab = browser.open_tab("/")
        tab.click("A1", "Bend right")
        wait_until("the first answer", lambda: tab.tiles_placed() == 2)

        # Dropping a hint stops the worker that has it.
        tab.click("Hint")
        time.sleep(0.2)
        tab.click("Undo", "A1", "Bend right")
        wait_until("the second answer", lambda: tab.tiles_placed() == 2, 10)


def beside_a_busy_worker():
    with Browser(serving_one_worker()) as browser:
        tab = browser.open_tab(seesaw_link(24))
        tab.click("Look back", "First", "Hint")
        wait_until("the hint", lambda: tab.count(".space.hinted"))
        tab.click(*["Forward"] * 10)
        wait_until("the last verdict", lambda: tab.text(".verdict").startswith("With best play"))


def behind_a_slow_job(cores):
    with Browser(site_whose_worker(lambda: SEVEN_SECONDS_A_JOB + real_script())) as browser:
        tab = browser.open_tab("/")
        tab.call("Emulation.setHardwareConcurrencyOverride", hardwareConcurrency=cores)
        began = time.monotonic()
        tab.visit(seesaw_link(18))
        tab.click("Hint")
        wait_until("the answers", lambda: tab.count(".settled, .tile.hinted") == 2, 40)

        # The page itself would have been quicker. With one core, the hint waits for the score.
        assert time.monotonic() - began > 14 / cores, "the page did a job that a worker had"


with concurrent.futures.ThreadPoolExecutor(2) as pool:
    for run in [pool.submit(behind_a_slow_job, 1), pool.submit(behind_a_slow_job, 2),
                pool.submit(replacing_a_stopped_worker), pool.submit(beside_a_busy_worker)]:
        run.result()
