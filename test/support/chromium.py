"""Drives the built site in Chromium, for what test_tabs can't set up.

This talks to DevTools through a pipe, and needs only Python's own library.
"""
import base64
import contextlib
import functools
import http.server
import json
import os
import select
import shutil
import subprocess
import tempfile
import threading
import time

patience = 30  # This is in seconds, and only a test that fails uses it up.


class Files(http.server.SimpleHTTPRequestHandler):
    def log_message(self, *_):
        pass


@contextlib.contextmanager
def open_browser(*flags):
    files = functools.partial(Files, directory=os.environ["SITE"])
    with http.server.ThreadingHTTPServer(("127.0.0.1", 0), files) as server:
        threading.Thread(target=server.serve_forever, daemon=True).start()
        with tempfile.TemporaryDirectory(ignore_cleanup_errors=True) as profile:
            browser = Browser(f"http://127.0.0.1:{server.server_port}", profile, flags)
            try:
                yield browser
            finally:
                browser.process.terminate()
                browser.process.wait()
                server.shutdown()


class Browser:
    def __init__(self, origin, profile, flags):
        self.origin, self.unread, self.last_id = origin, b"", 0
        program = os.environ.get("CHROME_PATH") or shutil.which("chromium") or "google-chrome"
        sandbox = ["--no-sandbox"] if os.environ.get("STET_NO_BROWSER_SANDBOX") == "1" else []
        command = [program, "--headless", "--remote-debugging-pipe", f"--user-data-dir={profile}"]
        self.process = subprocess.Popen(
            ["sh", "-c", 'exec "$@" 3<&0 4>&1 </dev/null >/dev/null 2>&1', "sh"]
            + [*command, *sandbox, *flags],
            stdin=subprocess.PIPE,
            stdout=subprocess.PIPE,
            bufsize=0,
        )

    def call(self, method, session=None, **params):
        self.last_id += 1
        request = {"id": self.last_id, "method": method, "params": params}
        if session:
            request["sessionId"] = session
        self.process.stdin.write(json.dumps(request).encode() + b"\0")
        while (reply := self.receive()).get("id") != self.last_id:
            assert reply.get("method") != "Runtime.exceptionThrown", reply
        assert "error" not in reply, (method, reply)
        return reply["result"]

    def receive(self):
        while b"\0" not in self.unread:
            assert select.select([self.process.stdout], [], [], patience)[0], "Chromium has hung"
            chunk = self.process.stdout.read(1 << 20)
            assert chunk, "Chromium has stopped"
            self.unread += chunk
        message, self.unread = self.unread.split(b"\0", 1)
        return json.loads(message)

    @contextlib.contextmanager
    def open_page(self, at="/", size=(1280, 800), is_animated=False, forced=None):
        """Each page has storage of its own. `forced` is a high-contrast theme, "light" or "dark"."""
        context = self.call("Target.createBrowserContext")
        target = self.call("Target.createTarget", url="about:blank", **context)
        page = Page(self, self.call("Target.attachToTarget", flatten=True, **target)["sessionId"])
        features = {"prefers-reduced-motion": "no-preference" if is_animated else "reduce"}
        if forced:
            features |= {"forced-colors": "active", "prefers-color-scheme": forced}
        page.call("Runtime.enable")
        page.call(
            "Emulation.setEmulatedMedia",
            features=[{"name": name, "value": value} for name, value in features.items()],
        )
        page.resize(*size)
        page.visit(at)
        yield page
        self.call("Target.disposeBrowserContext", **context)


class Page:
    def __init__(self, browser, session):
        self.browser, self.session = browser, session

    def call(self, method, **params):
        return self.browser.call(method, self.session, **params)

    def run(self, function, *arguments):
        """Calls a JavaScript function in the page, and waits for its answer."""
        code = f"({function})(...{json.dumps(arguments)})"
        reply = self.call("Runtime.evaluate", expression=code, awaitPromise=True, returnByValue=True)
        assert "exceptionDetails" not in reply, reply
        return reply["result"].get("value")

    def visit(self, at):
        self.call("Page.navigate", url=self.browser.origin + at)
        wait_until(lambda: self.run("() => !location.hash && !!document.querySelector('main')"))
        self.settle()

    def resize(self, width, height):
        self.call(
            "Emulation.setDeviceMetricsOverride",
            width=width, height=height, deviceScaleFactor=1, mobile=False,
        )

    def set_font_size(self, pixels):
        self.call("Page.setFontSizes", fontSizes={"standard": pixels})

    def settle(self):
        """Waits for two frames, and for any transition to end."""
        self.run("""async () => {
            for (const _ of [1, 2]) await new Promise(requestAnimationFrame)
            const ending = document.getAnimations().filter(it => it instanceof CSSTransition)
            await Promise.allSettled(ending.map(it => it.finished))
        }""")

    def texts(self, selector):
        return self.run("it => [...document.querySelectorAll(it)].map(e => e.textContent)", selector)

    def click(self, *labels):
        """Scrolls to each button and clicks its middle, which hits whatever lies on top there."""
        for label in labels:
            x, y = self.run("""label => {
                const top = [...document.querySelectorAll('dialog[open]')].at(-1) ?? document
                const button = [...top.querySelectorAll('button')]
                    .find(it => (it.ariaLabel ?? it.textContent) == label)
                button.scrollIntoView({block: 'center', behavior: 'instant'})
                const box = button.getBoundingClientRect()
                return [box.x + box.width / 2, box.y + box.height / 2]
            }""", label)
            for kind in ["mousePressed", "mouseReleased"]:
                self.call("Input.dispatchMouseEvent", type=kind, x=x, y=y, button="left", clickCount=1)
            self.settle()

    def press(self, key):
        """Presses a key, such as "ArrowRight", wherever the focus is."""
        for kind in ["keyDown", "keyUp"]:
            self.call("Input.dispatchKeyEvent", type=kind, key=key)
        self.settle()

    def draw(self, joins):
        """Draws joins such as "R top-F left, R left~F top" on a bare map or board."""
        for number, join in enumerate(joins.split(", "), 1):
            self.click(*join.replace("~", "-").split("-"))
            if "~" in join:
                self.click(f"Twist join {number}")

    def picture(self, selector):
        [only] = self.pictures(selector)
        return only

    def pictures(self, selector):
        """What the screen shows where each match is, as rows of (red, green, blue)."""
        boxes = self.run("""selector => {
            const elements = [...document.querySelectorAll(selector)]
            elements[0].scrollIntoView({block: 'nearest', behavior: 'instant'})
            return elements.map(element => {
                const {x, y, width, height} = element.getBoundingClientRect()
                return [x, y, width, height].map(Math.round)
            })
        }""", selector)
        cuttings = self.run("""async (png, boxes) => {
            const screen = await createImageBitmap(new Blob([Uint8Array.fromBase64(png)]))
            const pen = new OffscreenCanvas(screen.width, screen.height)
                .getContext('2d', {willReadFrequently: true})
            pen.drawImage(screen, 0, 0)
            return boxes.map(box => new Uint8Array(pen.getImageData(...box).data).toBase64())
        }""", self.call("Page.captureScreenshot")["data"], boxes)
        return [rows_of(base64.b64decode(it), box[2]) for it, box in zip(cuttings, boxes)]


def rows_of(pixels, width):
    assert all(pixels[3::4]), "some of it is outside the window"
    colors = list(zip(pixels[0::4], pixels[1::4], pixels[2::4]))
    return [colors[at : at + width] for at in range(0, len(colors), width)]


def wait_until(condition, why="the page never got there"):
    deadline = time.monotonic() + patience
    while not condition():
        assert time.monotonic() < deadline, why
        time.sleep(0.05)
