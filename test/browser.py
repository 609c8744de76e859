"""Opens the built site in Chromium, for the scripts beside this file.

They try what a page test can't: the folder that the site is served from, the browser's own
settings, and what's on top at a point of the window.
"""
import contextlib
import http.server
import json
import os
import select
import shutil
import subprocess
import sys
import tempfile
import threading
import time

faults = []


def expect(holds, fault):
    if not holds:
        faults.append(fault)


def finish():
    for fault in faults:
        print(fault)
    sys.exit(f"{len(faults)} faults" if faults else 0)


class Refused(Exception):
    pass


class Tab:
    """Talks to one tab by Chromium's DevTools protocol."""

    def __init__(self, chromium):
        self.chromium, self.session, self.calls, self.unread = chromium, {}, 0, b""
        target = self.call("Target.createTarget", url="about:blank")
        self.session = self.call("Target.attachToTarget", flatten=True, **target)

    def call(self, method, **params):
        self.calls += 1
        request = {"id": self.calls, "method": method, "params": params, **self.session}
        self.chromium.stdin.write(json.dumps(request).encode() + b"\0")
        self.chromium.stdin.flush()
        while True:
            reply = self.next_message()
            if reply.get("id") != self.calls:
                continue
            if "error" in reply:
                raise Refused(method, reply["error"])
            return reply["result"]

    def next_message(self):
        while b"\0" not in self.unread:
            if not select.select([self.chromium.stdout], [], [], 120)[0]:
                sys.exit("Chromium hasn't answered for two minutes")
            self.unread += self.chromium.stdout.read1() or sys.exit("Chromium has stopped")
        message, self.unread = self.unread.split(b"\0", 1)
        return json.loads(message)

    def run(self, function, *arguments):
        """Calls a JavaScript function in the page, and returns its answer."""
        expression = f"({function})(...{json.dumps(arguments)})"
        reply = self.call(
            "Runtime.evaluate", expression=expression, awaitPromise=True, returnByValue=True
        )
        if "exceptionDetails" in reply:
            sys.exit(f"{expression}: {reply['result']}")
        return reply["result"].get("value")

    def settle(self):
        self.run("() => new Promise(done => requestAnimationFrame(() => setTimeout(done)))")

    def visit(self, address, media={}):
        """Opens the page with its clock stopped, and says whether it has drawn anything."""
        features = {"prefers-reduced-motion": "reduce", **media}
        self.call(
            "Emulation.setEmulatedMedia",
            features=[{"name": name, "value": value} for name, value in features.items()],
        )
        self.call("Page.navigate", url=address)
        for _ in range(100):
            # A page whose script is missing reloads itself, which cuts a question short.
            with contextlib.suppress(Refused):
                if self.texts("h1"):
                    return True
            time.sleep(0.1)
        return False

    def resize(self, width, height, pixel_ratio=1):
        self.call(
            "Emulation.setDeviceMetricsOverride",
            width=width, height=height, deviceScaleFactor=pixel_ratio, mobile=False,
        )
        self.settle()

    def set_font_size(self, pixels):
        """Sets the size that a reader chooses in the browser's settings, which is usually 16."""
        self.call("Page.setFontSizes", fontSizes={"standard": pixels})
        self.settle()

    def texts(self, selector):
        return self.run("s => [...document.querySelectorAll(s)].map(e => e.textContent)", selector)

    def click_at(self, x, y):
        for kind in ["mousePressed", "mouseReleased"]:
            self.call("Input.dispatchMouseEvent", type=kind, x=x, y=y, button="left", clickCount=1)
        self.settle()

    def click(self, selector, text=""):
        self.run("""(selector, text) => [...document.querySelectorAll(selector)]
          .find(element => element.textContent.startsWith(text)).click()""", selector, text)
        self.settle()

    def slide(self, label, value):
        self.run("""(label, value) => {
          const slider = document.querySelector(`input[aria-label="${label}"]`)
          slider.value = value
          for (const name of ["input", "change"]) {
            slider.dispatchEvent(new Event(name, {bubbles: true}))
          }
        }""", label, value)
        self.settle()


@contextlib.contextmanager
def new_tab():
    program = os.environ.get("CHROME_PATH") or shutil.which("chromium") or "google-chrome"
    with tempfile.TemporaryDirectory(ignore_cleanup_errors=True) as profile:
        flags = ["--headless", "--remote-debugging-pipe", f"--user-data-dir={profile}"]

        # Nobody is watching this tab, and it has to go on drawing all the same.
        flags += ["--disable-gpu", "--disable-renderer-backgrounding", "--disable-hang-monitor"]
        flags += ["--disable-backgrounding-occluded-windows", "--disable-background-timer-throttling"]
        if os.geteuid() == 0:
            flags.append("--no-sandbox")  # Chromium won't start as root with one.

        # The protocol goes in by descriptor 3, and comes out by 4.
        command = ["sh", "-c", 'exec "$@" 3<&0 4>&1 <&- >&2', "sh", program, *flags]
        pipe = subprocess.PIPE
        with subprocess.Popen(command, stdin=pipe, stdout=pipe, stderr=subprocess.DEVNULL) as chromium:
            yield Tab(chromium)  # Chromium ends when its pipe is closed.


@contextlib.contextmanager
def serving(folder="/"):
    """Serves the built site from one folder, with nothing outside it, and gives its address."""

    class Handler(http.server.SimpleHTTPRequestHandler):
        def translate_path(self, path):
            inside = path.startswith(folder)
            self.directory = os.environ["SITE"]
            return super().translate_path(path.removeprefix(folder)) if inside else ""

        def log_message(self, *_):
            pass

    with http.server.ThreadingHTTPServer(("127.0.0.1", 0), Handler) as server:
        threading.Thread(target=server.serve_forever, daemon=True).start()
        yield f"http://127.0.0.1:{server.server_port}{folder}"
        server.shutdown()
