"""A tab in Chromium that shows the built site, for what Stet's own page tests can't set up."""
import base64
import collections
import contextlib
import functools
import http.server
import json
import os
import subprocess
import tempfile
import threading
import time


class QuietHandler(http.server.SimpleHTTPRequestHandler):
    def log_message(self, *_):
        pass


@contextlib.contextmanager
def open_tab(site):
    handler = functools.partial(QuietHandler, directory=site)
    server = http.server.ThreadingHTTPServer(("127.0.0.1", 0), handler)
    threading.Thread(target=server.serve_forever, daemon=True).start()
    program = os.environ.get("CHROME") or os.environ.get("CHROME_PATH") or "chromium"
    with tempfile.TemporaryDirectory(ignore_cleanup_errors=True) as profile:
        # Chromium takes commands on descriptor 3 and answers on 4. Its sandbox won't start as root.
        command = ["sh", "-c", 'exec "$@" 3<&0 4>&1 >/dev/null 2>&1', "sh", program, "--headless"]
        command += ["--remote-debugging-pipe", "--hide-scrollbars", f"--user-data-dir={profile}"]
        command += ["--no-sandbox"] if os.geteuid() == 0 else []

        # It quits when its pipe is closed.
        with subprocess.Popen(command, stdin=subprocess.PIPE, stdout=subprocess.PIPE) as process:
            yield Tab(process, f"http://127.0.0.1:{server.server_port}/")


class Tab:
    def __init__(self, process, address):
        self.process, self.address = process, address
        self.unread, self.last_id, self.session = b"", 0, {}
        target = self.send("Target.createTarget", url="about:blank")
        self.session = self.send("Target.attachToTarget", flatten=True, **target)
        self.load()

    def send(self, method, **params):
        self.last_id += 1
        message = {"id": self.last_id, "method": method, "params": params, **self.session}
        self.process.stdin.write(json.dumps(message).encode() + b"\0")
        self.process.stdin.flush()
        while True:
            while b"\0" not in self.unread:
                more = self.process.stdout.read1(1 << 20)
                assert more, "Chromium has quit, or isn't installed"
                self.unread += more
            text, self.unread = self.unread.split(b"\0", 1)
            reply = json.loads(text)
            if reply.get("id") == self.last_id:
                assert "result" in reply, reply
                return reply["result"]

    def run(self, function, *arguments):
        call = f"({function})(...{json.dumps(arguments)})"
        reply = self.send("Runtime.evaluate", expression=call, returnByValue=True, awaitPromise=True)
        assert "exceptionDetails" not in reply, reply
        return reply["result"].get("value")

    def load(self):
        self.send("Page.navigate", url=self.address)
        deadline = time.monotonic() + 60
        while not self.run("() => document.querySelector('#hillside[width]') !== null"):
            assert time.monotonic() < deadline, "the page didn't start"
            time.sleep(0.05)

    def press(self, *labels):
        for label in labels:
            self.run(
                """label => [...document.querySelectorAll('button, input')]
                    .find(it => (it.ariaLabel ?? it.textContent).trim() == label).click()""",
                label,
            )

    def resize(self, width, height):
        size = {"width": width, "height": height, "deviceScaleFactor": 1, "mobile": False}
        self.send("Emulation.setDeviceMetricsOverride", **size)

    def set_colors(self, scheme, is_forced):
        media = {"prefers-color-scheme": scheme, "forced-colors": "active" if is_forced else "none"}
        features = [{"name": name, "value": value} for name, value in media.items()]
        self.send("Emulation.setEmulatedMedia", features=features)

    def find(self, selector):
        """Each match's box, with its text or else its label as `name`."""
        return self.run(
            """selector => [...document.querySelectorAll(selector)].map(it => ({
                ...it.getBoundingClientRect().toJSON(), name: it.textContent.trim() || it.ariaLabel
            }))""",
            selector,
        )

    def screenshot(self):
        self.run("() => document.getAnimations().forEach(it => it.finish())")
        png = self.send("Page.captureScreenshot", optimizeForSpeed=True)["data"]
        width, pixels = self.run(
            """async png => {
                const picture = await createImageBitmap(new Blob([Uint8Array.fromBase64(png)]))
                const { width, height } = picture
                const pen = new OffscreenCanvas(width, height).getContext('2d')
                pen.drawImage(picture, 0, 0)
                return [width, new Uint8Array(pen.getImageData(0, 0, width, height).data).toBase64()]
            }""",
            png,
        )
        return Screenshot(width, base64.b64decode(pixels))


class Screenshot:
    def __init__(self, width, pixels):
        self.width, self.pixels = width, pixels

    def at(self, x, y):
        start = 4 * (int(y) * self.width + int(x))
        return tuple(self.pixels[start : start + 3])

    def middle(self, box):
        return self.at(box["x"] + box["width"] / 2, box["y"] + box["height"] / 2)

    def colors(self, box, inset=0):
        """How many pixels of each color the box has."""
        across = range(round(box["left"] + inset), round(box["right"] - inset))
        down = range(round(box["top"] + inset), round(box["bottom"] - inset))
        return collections.Counter(self.at(x, y) for x in across for y in down)
