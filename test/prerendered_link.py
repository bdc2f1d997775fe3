#!/usr/bin/env python3
"""A link that Chromium prerenders changes nothing until it's followed."""
import queue
import time

from support.browser import Browser, Site, wait_until

LINK = "/?game=3-D64"

# Chromium won't prerender for a tab that's being driven, so this one asks the server when to go.
HELPER = f"""<script type="speculationrules">{{"prerender": [{{"urls": ["{LINK}"]}}]}}</script>
<script>fetch("/when-to-go").then(() => location.href = "{LINK}")</script>"""


class WithHelper(Site):
    link_loads = []
    go = queue.Queue()

    def do_GET(self):
        if self.path == "/helper":
            self.reply("text/html", HELPER)
        elif self.path == "/when-to-go":
            self.go.get()
            self.reply("text/plain", "now")
        else:
            if self.path == LINK:
                self.link_loads.append(self.headers["Sec-Purpose"])
            super().do_GET()


for is_followed in [True, False]:
    WithHelper.link_loads.clear()
    with Browser(WithHelper) as browser:
        tab = browser.open_tab("/")
        tab.click("A1", "Bend right")
        wait_until("the answer", lambda: tab.tiles_placed() == 2)
        tab.click("New game", "A friend", "Start", "A1", "Bend right")
        before = tab.saved()

        helper = browser.new_target("/helper")
        wait_until("the prerender", lambda: WithHelper.link_loads)
        time.sleep(3)
        assert tab.saved() == before, "a link that was only prerendered changed the games"

        if is_followed:
            tab.click("A2", "Continue both")
            before = tab.saved()
            WithHelper.go.put("now")
            wait_until("the link's game", lambda: tab.saved()["setup"]["plate"] == "three_feet")
            wait_until("its tile", lambda: tab.tiles_placed() == 1)
            tab.click("Undo")
            time.sleep(1)
            assert len(before["moves"]) == 2 and tab.saved()["moves"] == before["moves"]
        else:
            browser.call("Target.closeTarget", targetId=helper)
            time.sleep(1)
            assert tab.saved() == before, "closing the other tab changed the games"

        assert WithHelper.link_loads == ["prefetch;prerender"], WithHelper.link_loads
