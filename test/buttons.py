#!/usr/bin/env python3
"""Holds two of the mouse's buttons at once on the built page, which a page test can't do."""
import fcntl
import functools
import http.server
import itertools
import json
import os
import shutil
import subprocess
import tempfile
import threading
import time

BUTTON_BITS = {"left": 1, "right": 2, "middle": 4}
FULL_BARROW = "Barrow: 300 m³"

# The GPU is drawn in software, and nothing here looks at the picture.
NO_DRAWING = "GPURenderPassEncoder.prototype.draw = () => {}"

LEAVE_WINDOW = "window.dispatchEvent(new Event('blur'))"


class Files(http.server.SimpleHTTPRequestHandler):
    def log_message(self, *_):
        pass


class Page:
    """A tab in Chromium, which takes its orders on descriptor 3 and answers on 4."""

    def __init__(self, profile):
        (their_in, our_out), (our_in, their_out) = os.pipe(), os.pipe()

        def connect():
            ends = [fcntl.fcntl(end, fcntl.F_DUPFD_CLOEXEC, 10) for end in (their_in, their_out)]
            os.dup2(ends[0], 3)
            os.dup2(ends[1], 4)

        command = [
            os.environ.get("CHROME_PATH") or shutil.which("chromium") or "google-chrome",
            "--headless",
            "--remote-debugging-pipe",
            f"--user-data-dir={profile}",
            "--enable-unsafe-webgpu",
            "--enable-features=Vulkan",
            "--use-vulkan=swiftshader",
            "--use-angle=swiftshader",
            "--use-webgpu-adapter=swiftshader",
        ]
        if os.environ.get("STET_NO_BROWSER_SANDBOX") == "1":
            command.append("--no-sandbox")
        self.browser = subprocess.Popen(
            command, preexec_fn=connect, close_fds=False, stderr=subprocess.DEVNULL
        )
        os.close(their_in)
        os.close(their_out)
        self.orders, self.answers, self.unread = our_out, our_in, b""
        self.session, self.count = {}, 0
        self.held, self.x, self.y = [], 0, 0
        target = self.send("Target.createTarget", url="about:blank")
        self.session = self.send("Target.attachToTarget", flatten=True, **target)

    def send(self, method, **params):
        self.count += 1
        order = {"id": self.count, "method": method, "params": params, **self.session}
        os.write(self.orders, json.dumps(order).encode() + b"\0")
        while True:
            while b"\0" not in self.unread:
                more = os.read(self.answers, 1 << 20)
                assert more, "Chromium has stopped"
                self.unread += more
            text, self.unread = self.unread.split(b"\0", 1)
            answer = json.loads(text)
            if answer.get("id") == self.count:
                assert "result" in answer, answer
                return answer["result"]

    def read(self, script):
        answer = self.send("Runtime.evaluate", expression=script, awaitPromise=True)
        assert "exceptionDetails" not in answer, answer
        return answer["result"].get("value")

    def wait_until(self, condition, what):
        deadline = time.monotonic() + 240
        while not condition():
            assert time.monotonic() < deadline, f"gave up waiting until {what}"
            time.sleep(0.05)

    def let_time_pass(self):
        """Waits for several of the game's ticks, however slow the machine is."""
        for _ in range(4):
            self.read("new Promise(done => setTimeout(() => requestAnimationFrame(done), 50))")

    def mouse(self, kind, button="none", **more):
        buttons = sum(BUTTON_BITS[held] for held in self.held)
        place = {"x": self.x, "y": self.y}
        self.send(
            "Input.dispatchMouseEvent", type=kind, button=button, buttons=buttons, **place, **more
        )

    def move(self, x, y):
        self.x, self.y = x, y
        self.mouse("mouseMoved", self.held[0] if self.held else "none")

    def down(self, button):
        self.held.append(button)
        self.mouse("mousePressed", button, clickCount=1)

    def up(self, button):
        self.held.remove(button)
        self.mouse("mouseReleased", button, clickCount=1)

    def click(self, selector):
        self.read(f"document.querySelector({selector!r}).click()")

    def barrow(self):
        return self.read("document.querySelector('.barrow').textContent")

    def work(self):
        return self.barrow(), self.read("localStorage.map")

    def view(self):
        """How far across the window the sea's name is, which follows any pan."""
        return self.read("document.querySelector('.labels span').getBoundingClientRect().x")


def open_knoll(page, address):
    """Pauses, chooses Dig, and zooms in on (20, 41)."""
    size = {"width": 1366, "height": 768, "deviceScaleFactor": 1, "mobile": False}
    page.send("Emulation.setDeviceMetricsOverride", **size)
    page.send("Page.enable")
    page.send("Page.addScriptToEvaluateOnNewDocument", source=NO_DRAWING)
    page.send("Page.navigate", url=address)
    page.wait_until(lambda: page.read("!!document.querySelector('.labels span')"), "it's drawn")
    page.click("[aria-label=Pause]")
    page.click(".tool[data-tip-keys='2']")
    page.let_time_pass()
    width, height = (page.read(f"map.client{side}") for side in ("Width", "Height"))
    scale = min(width / 120, height / 80)
    page.move(width / 2 + (20 - 60) * scale, height / 2 + (41 - 40) * scale)
    page.mouse("mouseWheel", deltaX=0, deltaY=-300)
    page.wait_until(lambda: page.read("!!document.querySelector('.zoom-out')"), "it zooms")


def drag_by(page, pixels):
    for _ in range(10):
        page.move(page.x + pixels / 10, page.y)
    page.let_time_pass()


def check_left_up_under_right(page):
    page.down("left")
    page.wait_until(lambda: page.barrow() != FULL_BARROW, "it digs")
    page.down("right")
    page.up("left")
    work, view = page.work(), page.view()
    drag_by(page, -200)
    page.up("right")
    page.let_time_pass()
    assert page.work() == work, f"it dug on after the left was up: {work[0]}, then {page.barrow()}"
    assert abs(page.view() - (view - 200)) < 2, "the drag that was left didn't pan"

    page.click("[aria-label=Undo]")
    assert page.barrow() == FULL_BARROW, "one Undo didn't take back the whole stroke"
    assert page.read("document.querySelector('[aria-label=Undo]').disabled")


def check_every_order(page):
    """Only a left button that's pressed by itself digs, and just for as long as it's down."""
    for other in ("right", "middle"):
        orders = list(itertools.permutations(("left", other)))
        for downs, ups in itertools.product(orders, orders):
            for at, button in enumerate(downs + ups):
                (page.up if button in page.held else page.down)(button)
                work, view = page.work(), page.view()
                drag_by(page, 20)
                digs = downs[0] == "left" and "left" in page.held
                pans = bool(page.held) and not digs
                seen = page.work() != work, page.view() != view
                assert seen == (digs, pans), f"down {downs}, up {ups}, step {at}: {seen}"
                drag_by(page, -20)  # Or the view would reach the map's edge.
            page.click("[aria-label=Undo]")


def check_unheard_lift(page):
    """A button may come up where the page can't hear it, as in another window."""
    for notice in (lambda: page.move(page.x, page.y), lambda: page.read(LEAVE_WINDOW)):
        page.down("left")
        page.wait_until(lambda: page.barrow() != FULL_BARROW, "it digs")
        page.held.clear()
        notice()
        work, view = page.work(), page.view()
        page.let_time_pass()
        drag_by(page, 20)
        assert (page.work(), page.view()) == (work, view), "it went on with no button down"
        page.click("[aria-label=Undo]")


def main():
    files = functools.partial(Files, directory=os.environ["SITE"])
    server = http.server.ThreadingHTTPServer(("127.0.0.1", 0), files)
    with tempfile.TemporaryDirectory(ignore_cleanup_errors=True) as profile:
        page = Page(profile)
        threading.Thread(target=server.serve_forever, daemon=True).start()
        try:
            open_knoll(page, f"http://127.0.0.1:{server.server_port}/")
            check_left_up_under_right(page)
            check_every_order(page)
            check_unheard_lift(page)
        finally:
            page.browser.terminate()
            page.browser.wait()


if __name__ == "__main__":
    main()
