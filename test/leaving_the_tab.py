#!/usr/bin/env python3
"""An entry in any field comes out the same, whether or not I look at another tab on the way.

The page tests' tabs never lose the window's focus, so this drives real ones in Chromium.
"""
import functools
import http.server
import json
import os
import shutil
import subprocess
import sys
import tempfile
import threading
import time


def labeled(text):
    return f"[...document.querySelectorAll('label')].find(it => it.innerText.startsWith('{text}')).control"


def matching(selector):
    return f"document.querySelector('{selector}')"


# Each field of the example, and an entry for it in two parts. The 7x is refused.
ENTRIES = [
    (matching("#cell-0-1"), "-", "72"),
    (matching("#cell-0-1"), "5", "10"),
    (labeled("Monthly price"), "2", "5"),
    (labeled("Gross margin"), "7", "5"),
    (labeled("Gross margin"), "7", "x"),
    (labeled("Ads per sign-up"), "9.", "5"),
    (labeled("Usual sign-ups"), "1200", "0"),
    (matching('[aria-label^="Planned sign-ups"]'), "1,2", "00"),
    (matching('[aria-label^="Planned ad spend"]'), "9500", "00"),
    (matching('[aria-label^="Ad spend for"]'), "9500", "00"),
]

SAVED = "localStorage.getItem('workbook')"
KEY_CODES = {"Enter": 13, "Tab": 9}


class Chromium:
    def __init__(self, program, profile):
        flags = ["--headless", "--no-sandbox", "--remote-debugging-pipe", "--window-size=1400,1000"]
        self.process = subprocess.Popen(
            ["sh", "-c", 'exec "$@" 3<&0 4>&1 </dev/null >/dev/null 2>&1', "sh", program, *flags,
             f"--user-data-dir={profile}", "about:blank"],
            stdin=subprocess.PIPE, stdout=subprocess.PIPE)
        self.calls = 0

    def call(self, method, session=None, **params):
        self.calls += 1
        request = {"id": self.calls, "method": method, "params": params}
        if session:
            request["sessionId"] = session
        self.process.stdin.write(json.dumps(request).encode() + b"\0")
        self.process.stdin.flush()
        while True:
            reply = json.loads(b"".join(iter(self.next_byte, b"\0")))
            if reply.get("id") == self.calls:
                assert "error" not in reply, reply
                return reply["result"]

    def next_byte(self):
        return self.process.stdout.read(1) or sys.exit("Chromium has ended.")


class Tab:
    def __init__(self, chromium):
        target = chromium.call("Target.createTarget", url="about:blank")["targetId"]
        session = chromium.call("Target.attachToTarget", targetId=target, flatten=True)["sessionId"]
        self.call = functools.partial(chromium.call, session=session)

    def value(self, code):
        reply = self.call("Runtime.evaluate", expression=code, returnByValue=True, awaitPromise=True)
        assert "exceptionDetails" not in reply, reply
        return reply["result"].get("value")

    def wait_until(self, code):
        deadline = time.monotonic() + 30
        while not self.value(code):
            assert time.monotonic() < deadline, f"{code} never came true"
            time.sleep(0.02)

    def wait_for_drawing(self):
        self.value("new Promise(done => requestAnimationFrame(() => setTimeout(done)))")

    def open_afresh(self, address):
        self.call("Storage.clearDataForOrigin", origin=address, storageTypes="local_storage")
        self.call("Page.navigate", url=address)
        self.wait_until(f"!!{matching('#triangle')} && document.hasFocus()")

    def click(self, element, times=1):
        self.value(f"{element}.scrollIntoView({{block: 'center', behavior: 'instant'}})")
        self.wait_for_drawing()
        box = self.value(f"{element}.getBoundingClientRect().toJSON()")
        x, y = box["x"] + box["width"] / 2, box["y"] + box["height"] / 2
        for kind in ["mousePressed", "mouseReleased"]:
            self.call("Input.dispatchMouseEvent", type=kind, x=x, y=y, button="left", clickCount=times)
        self.wait_for_drawing()

    def press(self, keys):
        for key in keys:
            text = {"Enter": "\r", "Tab": ""}.get(key, key)
            code = KEY_CODES.get(key, 0)
            self.call("Input.dispatchKeyEvent", type="keyDown", key=key, text=text, windowsVirtualKeyCode=code)
            self.call("Input.dispatchKeyEvent", type="keyUp", key=key, windowsVirtualKeyCode=code)
            self.wait_for_drawing()


def check_entries(page, other, address):
    """Yields what went wrong."""

    def enter(field, before, after=None, ending="Enter"):
        page.open_afresh(address)
        page.click(field, times=3)
        page.press(before)
        if after is not None:
            other.call("Page.bringToFront")
            page.wait_until("document.hidden")
            page.call("Page.bringToFront")
            page.wait_until("document.hasFocus()")
            page.wait_for_drawing()
            if page.value(SAVED) is not None:
                return {"saved while away": page.value(SAVED)}
            page.press(after)
        if ending == "click":
            page.click(matching("h1"))
        else:
            page.press([ending])
        shown = page.value(f"[document.body.innerText, {field}.value]")
        saved = page.value(SAVED)
        page.click(matching('[aria-label="Undo"]'))
        return {"shown": shown, "saved": saved, "saved after one Undo": page.value(SAVED)}

    for field, first, rest in ENTRIES:
        whole = first + rest
        for before, after, ending in [(first, rest, "Enter"), (whole, "", "Enter"), (whole, "", "click")]:
            expected, found = enter(field, whole, ending=ending), enter(field, before, after, ending)
            assert (expected["saved"] is None) == (whole == "7x"), f"{whole} in {field}"
            if wrong := [what for what in found if found[what] != expected.get(what)]:
                yield f"{field}: {before}, another tab, {after}, {ending}: wrong in what is {wrong}"


class Files(http.server.SimpleHTTPRequestHandler):
    def log_message(self, *_):
        pass


def main():
    names = [os.environ.get("CHROME"), os.environ.get("CHROME_PATH"), "chromium", "google-chrome"]
    program = next(filter(None, map(shutil.which, filter(None, names))), None)
    if program is None:
        with open(os.environ["SKIP_FILE"], "w") as reason:
            reason.write("This needs Chromium.")
        return

    files = functools.partial(Files, directory=os.environ["SITE"])
    server = http.server.ThreadingHTTPServer(("127.0.0.1", 0), files)
    threading.Thread(target=server.serve_forever, daemon=True).start()
    with tempfile.TemporaryDirectory(ignore_cleanup_errors=True) as profile:
        chromium = Chromium(program, profile)
        try:
            other, page = Tab(chromium), Tab(chromium)
            faults = list(check_entries(page, other, f"http://127.0.0.1:{server.server_port}"))
        finally:
            chromium.process.terminate()
            chromium.process.wait()

    if faults:
        sys.exit("\n".join(faults))


main()
