"""Drives the built site in Chromium, for what a page test can't ask of a browser."""
import base64
import contextlib
import functools
import http.server
import json
import os
import shutil
import subprocess
import sys
import tempfile
import threading
import time

FLAGS = [
    "--headless", "--no-sandbox", "--remote-debugging-pipe", "--no-first-run", "--mute-audio",
    "--disable-background-networking", "--disable-component-update",
]


# The game takes all its time from its frames, so while `window.frozen` is set, nothing in it moves.
FREEZER = """{
    const request = window.requestAnimationFrame;
    let shown = 0;
    window.requestAnimationFrame = draw => request(now => draw(shown = window.frozen ? shown : now));
}"""

DIFFER = """async (pictures, by) => {
    const [first, second] = await Promise.all(pictures.map(async encoded => {
        const bytes = Uint8Array.from(atob(encoded), char => char.charCodeAt(0));
        const bitmap = await createImageBitmap(new Blob([bytes]));
        const pen = new OffscreenCanvas(bitmap.width, bitmap.height)
            .getContext('2d', {willReadFrequently: true});
        pen.drawImage(bitmap, 0, 0);
        return pen.getImageData(0, 0, bitmap.width, bitmap.height);
    }));
    const changed = [];
    for (let at = 0; at < first.data.length; at += 4) {
        if ([0, 1, 2].some(part => Math.abs(first.data[at + part] - second.data[at + part]) > by)) {
            changed.push([at / 4 % first.width, Math.floor(at / 4 / first.width)]);
        }
    }
    return changed;
}"""


class QuietHandler(http.server.SimpleHTTPRequestHandler):
    def log_message(self, *_):
        pass


@contextlib.contextmanager
def open_game(flags=()):
    """A 1280 by 800 window on the game, in a browser with nothing saved."""
    program = os.environ.get("CHROME_PATH") or shutil.which("chromium")
    if not program:
        sys.exit("This needs Chromium, on PATH or named by CHROME_PATH.")

    handler = functools.partial(QuietHandler, directory=os.environ["SITE"])
    server = http.server.ThreadingHTTPServer(("127.0.0.1", 0), handler)
    threading.Thread(target=server.serve_forever, daemon=True).start()
    with tempfile.TemporaryDirectory(ignore_cleanup_errors=True) as profile:
        # Chromium takes commands on descriptor 3, and answers on 4.
        process = subprocess.Popen(
            ["sh", "-c", 'exec "$@" 3<&0 4>&1 >/dev/null', "sh", program, *FLAGS, *flags,
             f"--user-data-dir={profile}"],
            stdin=subprocess.PIPE, stdout=subprocess.PIPE, stderr=subprocess.DEVNULL,
        )
        try:
            yield Tab(process, f"http://127.0.0.1:{server.server_port}/")
        finally:
            process.terminate()
            process.wait()


class Tab:
    def __init__(self, process, address):
        self.process, self.unread, self.calls = process, b"", 0
        target = self.ask_browser("Target.createTarget", url="about:blank")
        self.session = self.ask_browser("Target.attachToTarget", flatten=True, **target)
        self.ask("Emulation.setDeviceMetricsOverride",
                 width=1280, height=800, deviceScaleFactor=1, mobile=False)
        self.ask("Page.enable")
        self.ask("Page.addScriptToEvaluateOnNewDocument", source=FREEZER)
        self.ask("Page.navigate", url=address)
        self.wait_until("document.querySelector('#fling')")

    def ask_browser(self, method, **params):
        return self.send({"method": method, "params": params})

    def ask(self, method, **params):
        return self.send({"method": method, "params": params, **self.session})

    def send(self, command):
        self.calls += 1
        self.process.stdin.write(json.dumps({"id": self.calls, **command}).encode() + b"\0")
        self.process.stdin.flush()
        while True:
            while b"\0" not in self.unread:
                more = self.process.stdout.read1()
                assert more, "Chromium has gone"
                self.unread += more
            message, self.unread = self.unread.split(b"\0", 1)
            reply = json.loads(message)
            if reply.get("id") == self.calls:
                assert "error" not in reply, (command, reply)
                return reply["result"]

    def run(self, script):
        answer = self.ask("Runtime.evaluate",
                          expression=script, returnByValue=True, awaitPromise=True)
        assert "exceptionDetails" not in answer, (script, answer)
        return answer["result"].get("value")

    def wait_until(self, condition):
        deadline = time.monotonic() + 60
        while not self.run(f"Boolean({condition})"):
            assert time.monotonic() < deadline, f"never true: {condition}"
            time.sleep(0.05)

    def text(self, selector):
        return self.run(f"document.querySelector({json.dumps(selector)}).textContent")

    def click(self, label):
        """Clicks the button that has this id, label or text."""
        self.run(f"""[...document.querySelectorAll('button')]
            .findLast(it => [it.id, it.ariaLabel, it.textContent].includes({json.dumps(label)}))
            .click()""")

    def set_field(self, selector, value):
        self.run(f"""{{
            const field = document.querySelector({json.dumps(selector)});
            field.value = {json.dumps(value)};
            field.dispatchEvent(new Event('input', {{bubbles: true}}));
        }}""")

    def build(self, name, strokes):
        self.click("Build")
        self.set_field(".name input", name)
        for brush, place in strokes:
            self.click(brush)
            self.click(f"bay-{place}")
        self.wait_until("!document.querySelector('.builder .primary').disabled")
        self.click("Save")

    def build_home(self):
        self.build("Home", [("Filth 9", 0), ("Wall", 6)])

    def wait_for_landing(self):
        self.wait_until("/Picked up|the end/.test(document.querySelector('.news').textContent)")

    def fling(self):
        self.click("fling")
        self.wait_for_landing()

    @contextlib.contextmanager
    def frozen(self):
        self.run("window.frozen = true")
        yield
        self.run("window.frozen = false")

    def picture(self):
        """The window as a PNG, once the page has drawn a frame and its transitions are over."""
        self.run("new Promise(done => requestAnimationFrame(() => requestAnimationFrame(done)))")
        self.run("document.getAnimations().forEach(it => it.finish())")
        return base64.b64decode(self.ask("Page.captureScreenshot")["data"])

    def pixels_changed(self, first, second, by):
        """Where two pictures differ by more than `by`, out of 255, in red, green or blue."""
        encoded = [base64.b64encode(picture).decode() for picture in (first, second)]
        return self.run(f"({DIFFER})({json.dumps(encoded)}, {by})")
