"""Serves the built site, but has something go wrong with the worker's script."""
import os
import pathlib
import time

from support.browser import Site

[WORKER] = pathlib.Path(os.environ["SITE"]).glob("assets/worker-*.js")


def site_whose_worker(get_script):
    """Answers each request for the worker's script with what `get_script` returns."""

    class OddWorker(Site):
        def do_GET(self):
            if self.path.endswith(WORKER.name):
                self.reply("text/javascript", get_script())
            else:
                super().do_GET()

    return OddWorker


def real_script():
    return WORKER.read_text()


def stalls(seconds=600):
    """Holds the request open, by default for longer than any test lasts."""
    time.sleep(seconds)
    return real_script()
