"""Opens the built site in Chromium, for what a page test can't do or see."""
import contextlib
import fcntl
import functools
import http.server
import json
import os
import shutil
import subprocess
import tempfile
import threading
import time

CTRL = 2

# The GPU is software, and slow, so nothing is drawn on the canvas.
NO_DRAWING = "GPURenderPassEncoder.prototype.draw = GPURenderPassEncoder.prototype.drawIndexed = () => {}"


class Tab:
    """Speaks the DevTools protocol over a pair of pipes."""

    def __init__(self, requests, replies):
        self.requests, self.replies, self.last_id, self.session = requests, replies, 0, {}
        target = self.send("Target.createTarget", url="about:blank")
        self.session = self.send("Target.attachToTarget", flatten=True, **target)

    def send(self, method, **params):
        self.last_id += 1
        request = {"id": self.last_id, "method": method, "params": params, **self.session}
        self.requests.write(json.dumps(request).encode() + b"\0")
        while (reply := self.read()).get("id") != self.last_id:
            pass
        assert "result" in reply, reply
        return reply["result"]

    def read(self):
        message = bytearray()
        while (byte := self.replies.read(1)) != b"\0":
            assert byte, "Chromium has gone"
            message += byte
        return json.loads(message)

    def ask(self, script):
        answer = self.send("Runtime.evaluate", expression=script, returnByValue=True, awaitPromise=True)
        assert "exceptionDetails" not in answer, (script, answer)
        return answer["result"].get("value")

    def has(self, selector):
        return self.ask(f"document.querySelector({selector!r}) != null")

    def text(self, selector):
        return self.ask(f"document.querySelector({selector!r})?.textContent")

    def wait_for(self, selector):
        deadline = time.monotonic() + 120
        while not self.has(selector):
            assert time.monotonic() < deadline, f"nothing matches {selector}"
            time.sleep(0.05)

    def next_frame(self):
        self.ask("new Promise(done => requestAnimationFrame(() => requestAnimationFrame(done)))")

    def points(self, selector, across=0.5):
        """A point in each visible match, half way down it."""
        boxes = self.ask(f"[...document.querySelectorAll({selector!r})].map(e => e.getBoundingClientRect().toJSON())")
        points = [(box["x"] + box["width"] * across, box["y"] + box["height"] / 2) for box in boxes if box["width"]]
        assert points, f"nothing matches {selector}"
        return points

    def mouse(self, kind, point, **more):
        self.send("Input.dispatchMouseEvent", type=kind, x=point[0], y=point[1], **more)

    def click(self, point, times=1, button="left"):
        for count in range(1, times + 1):
            for kind in ["mousePressed", "mouseReleased"]:
                self.mouse(kind, point, button=button, clickCount=count)

    def drag(self, start, end):
        self.mouse("mousePressed", start, button="left", clickCount=1)
        for part in [0.1, 0.5, 1]:
            self.mouse("mouseMoved", [a + (b - a) * part for a, b in zip(start, end)], button="left", buttons=1)
        self.mouse("mouseReleased", end, button="left", clickCount=1)

    def press(self, key, code, modifiers=0):
        for kind in ["rawKeyDown", "keyUp"]:
            self.send("Input.dispatchKeyEvent", type=kind, key=key, windowsVirtualKeyCode=code, modifiers=modifiers)


class QuietFiles(http.server.SimpleHTTPRequestHandler):
    def log_message(self, *_):
        pass


def find_chromium():
    names = [os.environ.get("CHROME_PATH", ""), "chromium", "chromium-browser", "google-chrome"]
    found = [path for name in names if (path := shutil.which(name))]
    assert found, "Chromium isn't on the PATH"
    return found[0]


@contextlib.contextmanager
def start_chromium():
    (its_input, requests), (replies, its_output) = os.pipe(), os.pipe()

    # Chromium reads descriptor 3 and writes 4, either of which a pipe may have been given.
    def connect():
        for number, end in enumerate([fcntl.fcntl(end, fcntl.F_DUPFD, 5) for end in [its_input, its_output]], 3):
            os.dup2(end, number)

    with tempfile.TemporaryDirectory(ignore_cleanup_errors=True) as profile:
        flags = ["--headless", "--remote-debugging-pipe", f"--user-data-dir={profile}"]
        flags += ["--disable-background-networking", "--enable-unsafe-webgpu", "--enable-features=Vulkan"]
        flags += ["--use-vulkan=swiftshader", "--use-angle=swiftshader", "--use-webgpu-adapter=swiftshader"]
        if os.geteuid() == 0:
            flags.append("--no-sandbox")  # Root can't have one, as in the page tests.
        browser = subprocess.Popen([find_chromium(), *flags], preexec_fn=connect, close_fds=False, stderr=subprocess.DEVNULL)
        os.close(its_input)
        os.close(its_output)
        try:
            yield Tab(open(requests, "wb", buffering=0), open(replies, "rb"))
        finally:
            browser.terminate()
            browser.wait()


@contextlib.contextmanager
def open_paused_valley(width=1024, height=768):
    files = functools.partial(QuietFiles, directory=os.environ["SITE"])
    with http.server.ThreadingHTTPServer(("127.0.0.1", 0), files) as server, start_chromium() as tab:
        threading.Thread(target=server.serve_forever, daemon=True).start()
        tab.send("Emulation.setDeviceMetricsOverride", width=width, height=height, deviceScaleFactor=1, mobile=False)
        tab.send("Page.enable")
        tab.send("Page.addScriptToEvaluateOnNewDocument", source=NO_DRAWING)
        tab.send("Page.navigate", url=f"http://127.0.0.1:{server.server_port}/")
        tab.wait_for(".panel")
        tab.click(*tab.points("[aria-label=Pause]"))
        tab.wait_for("[aria-label=Resume]")
        yield tab
