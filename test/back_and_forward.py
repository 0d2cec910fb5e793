#!/usr/bin/env python3
"""Presses Back and Forward in Chromium, which freezes a page that's left and later brings it back.

Stet's page tests always load the page afresh there, so this drives the built site by itself.
"""
import fcntl
import functools
import http.server
import json
import os
import random
import shutil
import signal
import subprocess
import tempfile
import threading
import time


class Site(http.server.SimpleHTTPRequestHandler):
    def __init__(self, *args):
        super().__init__(*args, directory=os.environ["SITE"])

    def log_message(self, *_):
        pass


SERVER = http.server.ThreadingHTTPServer(("127.0.0.1", 0), Site)
ORIGIN = f"http://127.0.0.1:{SERVER.server_port}"


class Chromium:
    """Speaks the DevTools protocol, which Chromium reads from file 3 and answers on file 4."""

    def __init__(self, profile):
        its_input, self.requests = os.pipe()
        answers, its_output = os.pipe()
        ends = [fcntl.fcntl(end, fcntl.F_DUPFD, 5) for end in (its_input, its_output)]
        self.process = subprocess.Popen(
            [
                os.environ.get("CHROME_PATH") or shutil.which("chromium") or "google-chrome",
                "--headless",
                "--no-sandbox",
                "--remote-debugging-pipe",
                "--force-prefers-reduced-motion",
                f"--user-data-dir={profile}",
            ],
            preexec_fn=lambda: (os.dup2(ends[0], 3), os.dup2(ends[1], 4)),
            close_fds=False,
            stderr=subprocess.DEVNULL,
        )
        for end in [its_input, its_output, *ends]:
            os.close(end)
        self.answers = os.fdopen(answers, "rb")
        self.last_id = 0

    def call(self, method, session=None, **params):
        """Gives none if Chromium refuses, as it may while one page is replacing another."""
        self.last_id += 1
        request = {"id": self.last_id, "method": method, "params": params}
        if session:
            request["sessionId"] = session
        os.write(self.requests, json.dumps(request).encode() + b"\0")
        while True:
            message = bytearray()
            while (byte := self.answers.read(1)) != b"\0":
                assert byte, "Chromium has gone"
                message += byte
            answer = json.loads(message)
            if answer.get("id") == self.last_id:
                return answer.get("result")


class Tab:
    """The only tab of a new browser."""

    def __init__(self, chromium, address):
        context = chromium.call("Target.createBrowserContext")
        target = chromium.call("Target.createTarget", url="about:blank", **context)
        session = chromium.call("Target.attachToTarget", flatten=True, **target)["sessionId"]
        self.call = functools.partial(chromium.call, session=session)
        self.call("Page.enable")
        self.call(
            "Page.addScriptToEvaluateOnNewDocument",
            source="""
                for (const name of ["pageshow", "popstate"]) addEventListener(name, event => {
                    window.arrival = event.persisted ? "thawed" : window.arrival ?? name
                })""",
        )
        self.visit(address)

    def ask(self, expression):
        answer = self.call(
            "Runtime.evaluate", expression=expression, returnByValue=True, awaitPromise=True
        )
        return answer and answer["result"].get("value")

    def settle(self):
        self.ask("new Promise(done => requestAnimationFrame(() => setTimeout(done)))")

    def go(self, method, **params):
        """Gives "thawed" if it came to a page that had been frozen."""
        self.ask("window.arrival = null")
        self.call(method, **params)
        while not (arrival := self.ask("document.querySelector('#exchanges') && window.arrival")):
            time.sleep(0.01)
        self.settle()
        return arrival

    def visit(self, address):
        self.go("Page.navigate", url=ORIGIN + address)

    def reload(self):
        self.go("Page.reload")

    def travel(self, steps):
        """Goes back, or forward if it's positive, unless the site has no page there."""
        history = self.call("Page.getNavigationHistory")
        to = history["currentIndex"] + steps
        if 0 <= to < len(history["entries"]) and history["entries"][to]["url"].startswith(ORIGIN):
            return self.go("Page.navigateToHistoryEntry", entryId=history["entries"][to]["id"])

    def press(self, keys):
        for key in keys:
            for kind in ["keyDown", "keyUp"]:
                self.call("Input.dispatchKeyEvent", type=kind, key=key)
        self.settle()

    def button(self, label):
        return f"[...document.querySelectorAll('button')].find(it => it.innerText == '{label}')"

    def click(self, label):
        self.ask(f"{self.button(label)}.click()")
        self.settle()

    def game(self):
        """The count of exchanges, and whether there's one to redo."""
        count = self.ask("document.querySelector('#exchanges').textContent")
        return int(count), not self.ask(f"{self.button('Redo')}.disabled")

    def stars(self):
        return self.ask("document.querySelector('.coach svg[role=img]').ariaLabel")

    def gifts(self):
        return self.ask("""[...document.querySelectorAll(".place .mat")].map(mat =>
            document.querySelector(`.present[transform="${mat.getAttribute("transform")}"]`)
                .dataset.gift)""")


def expect(found, wanted, steps=()):
    assert found == wanted, f"found {found}, and not {wanted}. {' '.join(steps)}"


def back_and_forward_show_the_latest_game(chromium):
    tab = Tab(chromium, "/?party=1")
    tab.press("abl")
    tab.visit("/")
    tab.press("abl" * 3)
    expect(tab.travel(-1), "thawed")
    expect(tab.game(), (4, False))
    tab.press("abl")
    tab.reload()
    expect(tab.game(), (5, False))
    tab.click("Undo")
    tab.travel(1)
    expect(tab.game(), (4, True))


def back_shows_what_was_played_on_from_a_friends_game(chromium):
    tab = Tab(chromium, "/?party=16")
    tab.press("adl")
    tab.visit("/?party=shared-16#ad-ab")
    tab.press("abl" * 2)
    expect(tab.travel(-1), "thawed")
    expect(tab.game(), (4, False))
    expect(tab.gifts(), ["racer", "puppy", "robot", "kitten", "duckling", "mouse"])
    tab.press("t")
    tab.reload()
    expect(tab.game(), (4, False))


def wander(chromium, seed):
    """At party 4, Ada then Bo never wins. From the start, Ada then Cleo, and Cleo then Dev, does."""
    rng = random.Random(seed)
    tab = Tab(chromium, "/?party=4")
    made, undone, was_hinted = 0, 0, False
    is_shared, thaws, steps = False, 0, []
    for turn in range(80):
        step = rng.choice(["exchange", "visit", "travel"] * 3 + ["undo", "redo", "hint", "win"])
        steps.append(step)
        if is_shared and step in ["exchange", "undo", "win"]:
            made, undone = 1, 0
        if step == "visit":
            rest = rng.choice([f"4&turn={turn}", f"4#{turn}", f"shared-4&turn={turn}#ab"])
            tab.visit(f"/?party={rest}")
        elif step == "travel":
            thaws += tab.travel(rng.choice([-2, -1, -1, 1])) == "thawed"
        elif step == "exchange":
            tab.press("abl")
            made, undone = made + 1, 0
        elif step == "undo" and made > 0:
            tab.click("Undo")
            made, undone = made - 1, undone + 1
        elif step == "redo" and undone > 0 and not is_shared:
            tab.click("Redo")
            made, undone = made + 1, undone - 1
        elif step == "hint":
            tab.press(["t", "Escape"])
            was_hinted = True
        elif step == "win":
            tab.click("Restart")
            tab.press("aclcdl")
            expect(tab.stars(), f"{2 if was_hinted else 3} of 3 stars", steps)
            tab.click("Restart")
            made, undone, was_hinted = 0, 0, False
        is_shared = "shared" in tab.ask("location.search")
        expect(tab.game(), (1, False) if is_shared else (made, undone > 0), steps)
        has_offer = tab.ask(f"Boolean({tab.button('Open my game')})")
        expect(has_offer, is_shared and made + undone > 0, steps)
    assert thaws > 0


def an_own_address_always_shows_the_game_as_it_was_left(chromium):
    for seed in range(3):
        wander(chromium, seed)


TESTS = [
    an_own_address_always_shows_the_game_as_it_was_left,
    back_and_forward_show_the_latest_game,
    back_shows_what_was_played_on_from_a_friends_game,
]


def give_up(*_):
    raise TimeoutError("Chromium took too long")


def main():
    signal.signal(signal.SIGALRM, give_up)
    signal.alarm(300)
    with tempfile.TemporaryDirectory(ignore_cleanup_errors=True) as profile:
        chromium = Chromium(profile)
        try:
            threading.Thread(target=SERVER.serve_forever, daemon=True).start()
            for test in TESTS:
                test(chromium)
        finally:
            chromium.process.terminate()
            chromium.process.wait()


if __name__ == "__main__":
    main()
