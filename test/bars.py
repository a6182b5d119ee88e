#!/usr/bin/env python3
"""Checks that the bars of the built page fit the window, clear of the path and of each other.

It's a script because a page test can't choose the browser's default font.
This file drives Chromium, and bars.js does the measuring in it.
"""
import functools
import http.server
import json
import os
import pathlib
import re
import shutil
import subprocess
import sys
import tempfile
import threading

HERE = pathlib.Path(__file__).parent
BUTTON_WINDOWS = [(960, 1000), (901, 625), (820, 1106), (667, 375), (320, 568)]

# Common screens, and windows where the bars once didn't fit.
CHOSEN_WINDOWS = [
    (320, 320), (320, 400), (320, 480), (320, 568), (320, 800), (390, 664), (536, 400), (568, 320),
    (601, 320), (641, 320), (641, 360), (844, 390), (801, 621), (810, 900), (810, 930), (810, 630),
    (1280, 720), (400, 320), (480, 320), (533, 320), (533, 360), (533, 375),
]

# Layout is rounded to a 64th of a pixel, so the tightest windows need this much slack.
ROUNDING = 0.02

# The parts that have to show in every window.
HEADER = [".progress", ".inspector button"]
WHILE_PLAYING = [*HEADER, ".tools button:first-child", ".advice[role=status]"]
WITH_HINT_AND_LEGEND = [*WHILE_PLAYING, "#keys", ".legend"]
WITH_VERDICT = [*HEADER, ".legend", ".verdict > div", ".verdict button"]

# For a closer search, pass the number of sizes from 320 to 2560 px, and then the fonts.
STEPS, *FONTS = map(int, sys.argv[1:] or [12, 16, 20, 24])


class Site(http.server.SimpleHTTPRequestHandler):
    def do_GET(self):
        if self.path != "/blank":
            return super().do_GET()
        self.send_response(200)
        self.send_header("Content-Type", "text/html")
        self.end_headers()

    def log_message(self, *_):
        pass


class Browser:
    """One tab of a headless Chromium, spoken to by its DevTools protocol."""

    def __init__(self, profile):
        chromium = os.environ.get("CHROME_PATH") or shutil.which("chromium") or "google-chrome"
        flags = [
            # It needs no screen or port, and leaves no settings behind.
            "--headless", "--remote-debugging-pipe", f"--user-data-dir={profile}",
            # Its sandbox won't start as root, as in a container. It only opens this page.
            "--no-sandbox",
            # The page has no bars without WebGPU, so that's turned on, with a GPU in software.
            "--enable-unsafe-webgpu", "--use-webgpu-adapter=swiftshader",
            # Chromium has to show the canvas with that same software, or the page loses its GPU.
            "--enable-features=Vulkan", "--use-vulkan=swiftshader", "--use-angle=swiftshader",
            # A click only lands inside the window, so this holds each of BUTTON_WINDOWS.
            "--window-size=1000,1300",
        ]

        # Chromium reads its commands from descriptor 3, and answers on 4.
        self.process = subprocess.Popen(
            ["sh", "-c", 'exec "$@" 3<&0 4>&1 >/dev/null 2>&1', "sh", chromium, *flags],
            stdin=subprocess.PIPE, stdout=subprocess.PIPE,
        )
        self.unread, self.session = b"", {}
        tab = self.call("Target.createTarget", url="about:blank")
        self.session = self.call("Target.attachToTarget", **tab, flatten=True)

    def call(self, method, **params):
        command = {"id": 1, "method": method, "params": params, **self.session}
        self.process.stdin.write(json.dumps(command).encode() + b"\0")
        self.process.stdin.flush()
        while True:
            while b"\0" not in self.unread:
                self.unread += self.process.stdout.read1() or sys.exit("Chromium has gone")
            message, self.unread = self.unread.split(b"\0", 1)
            reply = json.loads(message)
            if "id" in reply:
                return reply["result"] if "result" in reply else sys.exit(f"{method}: {reply}")

    def evaluate(self, code):
        reply = self.call("Runtime.evaluate", expression=code, awaitPromise=True, returnByValue=True)
        if "exceptionDetails" in reply:
            sys.exit(str(reply["exceptionDetails"]))
        return reply["result"].get("value")

    def run(self, function, *arguments):
        return self.evaluate(f"{function}(...{json.dumps(arguments)})")

    def set_font(self, pixels):
        self.call("Page.setFontSizes", fontSizes={"standard": pixels})

    def set_touch(self, has_touch):
        self.call("Emulation.setTouchEmulationEnabled", enabled=has_touch)

    def click(self, x, y):
        for kind in ["mousePressed", "mouseReleased"]:
            self.call("Input.dispatchMouseEvent", type=kind, x=x, y=y, button="left", clickCount=1)
        self.run("play", 0.6)

    def click_button(self, label):
        self.click(*self.run("middleOf", label))

    def press(self, key):
        for kind in ["keyDown", "keyUp"]:
            self.call("Input.dispatchKeyEvent", type=kind, key=key)
        self.run("play", 0.6)

    def close(self):
        self.process.stdin.close()  # Chromium quits when its pipe closes.
        self.process.wait()


def check_buttons(browser):
    """With a larger font every button is in view, Undo works, and the words grow if they can."""
    for font in [20, 24]:
        browser.set_font(font)
        for width, height in BUTTON_WINDOWS:
            faults = browser.run("misfitsIn", [[width, height]], WHILE_PLAYING, ROUNDING)
            browser.click_button("Hand")
            browser.click(width / 2, height / 2)
            refusals = []
            for _ in range(2):
                browser.click_button("Undo")
                refusals.append(browser.run("advice") == "There's nothing to undo.")
            if refusals != [False, True]:
                faults.append(f"{width} by {height}: Undo doesn't take back a handprint")
            yield from (f"font {font}, {fault}" for fault in faults)

    for width, height in [*BUTTON_WINDOWS, (320, 320), (390, 844), (844, 390), (1920, 1080)]:
        sizes = []
        for font in [16, 24]:
            browser.set_font(font)
            sizes.append(browser.run("wordSizes", width, height))
        growth = min(large / small for small, large in zip(*sizes))
        least = {1920: 1.49, 320: 1}.get(width, 1.05)  # The narrowest have no room to spare.
        if growth < least:
            yield f"{width} by {height}: a font of 24 px makes the words {growth} times as large"


def allowed_windows():
    """Windows of every shape that README.md allows, and those on each side of a media query."""
    queries = re.findall(r"@media (.*)\{", (HERE / "../site/style.css").read_text())
    limits = {int(limit) for query in queries for limit in re.findall(r"(\d+)px", query)} | {400}
    sides = {round(320 * 8 ** (step / STEPS)) for step in range(STEPS + 1)}
    sides = sorted(sides | limits | {limit + nudge for limit in limits for nudge in [-1, 1]})
    return [
        (width, height) for width in sides for height in [*sides, width + 1]
        if height <= width or height >= 400
    ]


def sentences_in(code):
    """The strings that begin with a capital, apart from attributes' values and those with holes."""
    return re.findall(r'(?<!=)"([A-Z][^"{\n]*)"', code)


def whole_program():
    return "\n".join(file.read_text() for file in sorted((HERE / "../site/src").rglob("*.stet")))


def possible_advice():
    """Any sentence in any file is taken for advice. Only the widest is tried, so others do no harm."""
    return sentences_in(whole_program())


def possible_remarks():
    """The verdict's headings, from whichever file has their table."""
    table = re.search(r"table remark\(.*?\n}", whole_program(), re.DOTALL) or sys.exit("no table of remarks")
    remarks = sentences_in(table[0])
    assert len(remarks) == table[0].count("=>"), "a remark isn't written out in its table"
    return remarks


def check_chosen_windows(browser, needed):
    """The bars fit as they stand, with a mouse and the usual font, and without any slack."""
    browser.set_touch(False)
    browser.set_font(16)
    yield from browser.run("misfitsIn", CHOSEN_WINDOWS, needed, 0)


def check_every_window(browser, needed, words):
    """The bars fit with their longest words, with a mouse and with a touch screen's larger buttons."""
    windows = allowed_windows() + CHOSEN_WINDOWS
    for has_touch in [False, True]:
        browser.set_touch(has_touch)
        for font in FONTS:
            browser.set_font(font)
            faults = browser.run("misfitsSaying", words, windows, needed, ROUNDING)
            yield from (f"font {font}{', touch' * has_touch}, {fault}" for fault in faults)


def check_bars(browser):
    yield from check_chosen_windows(browser, WHILE_PLAYING)
    yield from check_buttons(browser)

    gauges = {".clock": ["6:55 pm"], ".progress b": ["100%"]}
    for key in ["i", "2", "ArrowLeft"]:
        browser.press(key)
    assert browser.run("countShown", "#keys, .legend li") == 6
    assert browser.run("advice") in possible_advice(), "the advice isn't found in the source"
    yield from check_chosen_windows(browser, WITH_HINT_AND_LEGEND)
    yield from check_every_window(browser, WITH_HINT_AND_LEGEND, {
        **gauges,
        ".advice[role=status]": possible_advice(),
    })

    browser.run("playToVerdict")
    yield from check_chosen_windows(browser, WITH_VERDICT)
    yield from check_every_window(browser, WITH_VERDICT, {
        **gauges,
        ".verdict h2": possible_remarks(),
        ".verdict b": ["100"],
        ".verdict dt:last-of-type": ["999 puddles, holding less than 0.1 liters of rain."],
        ".verdict dd": ["−999"],
    })


def main():
    site = functools.partial(Site, directory=os.environ["SITE"])
    server = http.server.ThreadingHTTPServer(("127.0.0.1", 0), site)
    threading.Thread(target=server.serve_forever, daemon=True).start()
    with tempfile.TemporaryDirectory(ignore_cleanup_errors=True) as profile:
        browser = Browser(profile)
        try:
            browser.call("Page.enable")
            browser.call("Emulation.setFocusEmulationEnabled", enabled=True)
            browser.call("Page.addScriptToEvaluateOnNewDocument", source=(HERE / "bars.js").read_text())
            browser.call("Page.navigate", url=f"http://127.0.0.1:{server.server_port}/blank")
            browser.run("openGame")
            faults = list(check_bars(browser))
        finally:
            browser.close()

    print(*faults, f"{len(faults)} faults", sep="\n")
    return 1 if faults else 0


if __name__ == "__main__":
    sys.exit(main())
