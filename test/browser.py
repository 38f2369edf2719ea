"""Drives the built site in Chromium, for the settings that a page test can't change."""

import base64
import contextlib
import functools
import http.server
import json
import os
import re
import shutil
import subprocess
import sys
import tempfile
import threading


class Quiet(http.server.SimpleHTTPRequestHandler):
    def log_message(self, *_):
        pass


@contextlib.contextmanager
def open_tab(text_size=16):
    """Serves $SITE, and gives a tab in a browser whose text is set to `text_size` pixels."""
    program = os.environ.get("CHROME_PATH") or shutil.which("chromium")
    if not program:
        sys.exit("Chromium isn't on PATH, or named by CHROME_PATH")

    handler = functools.partial(Quiet, directory=os.environ["SITE"])
    server = http.server.ThreadingHTTPServer(("127.0.0.1", 0), handler)
    threading.Thread(target=server.serve_forever, daemon=True).start()
    with server, tempfile.TemporaryDirectory(ignore_cleanup_errors=True) as profile:
        # Chromium reads commands from file 3, and replies on file 4.
        chromium = subprocess.Popen(
            ["sh", "-c", 'exec "$@" 3<&0 4>&1 >/dev/null', "sh", program, "--headless",
             "--no-sandbox", "--remote-debugging-pipe", f"--user-data-dir={profile}",
             "--disable-ipc-flooding-protection", f"--blink-settings=defaultFontSize={text_size}"],
            stdin=subprocess.PIPE, stdout=subprocess.PIPE, stderr=subprocess.DEVNULL,
        )
        try:
            yield Tab(chromium, f"http://127.0.0.1:{server.server_port}")
        finally:
            chromium.terminate()
            chromium.wait()


class Tab:
    def __init__(self, chromium, site):
        self.chromium, self.site = chromium, site
        self.unread, self.sent, self.session = b"", 0, {}
        target = self.send("Target.createTarget", url="about:blank")
        self.session = self.send("Target.attachToTarget", flatten=True, **target)
        self.set_media()

        # The same buses come on every run.
        self.send("Page.enable")
        self.send("Page.addScriptToEvaluateOnNewDocument", source="""
            let drawn = 0;
            crypto.getRandomValues = array => {
                array.forEach((_, i) => array[i] = ++drawn * 37);
                return array;
            };""")

    def send(self, method, **params):
        self.sent += 1
        command = {"id": self.sent, "method": method, "params": params, **self.session}
        self.chromium.stdin.write(json.dumps(command).encode() + b"\0")
        self.chromium.stdin.flush()
        while True:
            while b"\0" not in self.unread:
                self.unread += self.chromium.stdout.read1() or sys.exit("Chromium has stopped")
            message, self.unread = self.unread.split(b"\0", 1)
            reply = json.loads(message)
            if reply.get("id") == self.sent:
                return reply["result"] if "result" in reply else sys.exit(f"{method}: {reply}")

    def run(self, function, *arguments):
        """Calls a JavaScript function in the page, and waits for its result."""
        call = f"({function})(...{json.dumps(arguments)})"
        reply = self.send("Runtime.evaluate", expression=call, awaitPromise=True, returnByValue=True)
        if "exceptionDetails" in reply:
            sys.exit(f"the page threw {reply['exceptionDetails']}")
        return reply["result"].get("value")

    def visit(self, address):
        self.send("Page.navigate", url=self.site + address)
        self.run("""async () => {
            for (let tries = 0; !document.querySelector(".her-card"); tries++) {
                if (tries > 3000) throw Error("the page has no card");
                await new Promise(done => setTimeout(done, 10));
            }
        }""")

    def click(self, selector, text=""):
        self.run("""async (selector, text) => {
            [...document.querySelectorAll(selector)].find(it => it.textContent.includes(text)).click();
            await new Promise(requestAnimationFrame);
        }""", selector, text)

    def resize(self, width, height):
        self.send("Emulation.setDeviceMetricsOverride",
                  width=width, height=height, deviceScaleFactor=1, mobile=False)

    def set_media(self, kind="", scheme="light", forced_colors="none"):
        features = {"prefers-color-scheme": scheme, "forced-colors": forced_colors,
                    "prefers-reduced-motion": "reduce"}
        self.send("Emulation.setEmulatedMedia", media=kind,
                  features=[{"name": name, "value": value} for name, value in features.items()])

    def texts(self, selector):
        return self.run("it => [...document.querySelectorAll(it)].map(it => it.innerText)", selector)

    def boxes(self, selector):
        return self.run("""selector => [...document.querySelectorAll(selector)]
            .map(it => it.getBoundingClientRect().toJSON())""", selector)

    def pictures(self, boxes):
        """How bright each pixel of each box is, from 0 to 1, as rows. They must be in the window."""
        self.run("() => document.getAnimations().forEach(it => it.finish())")
        return self.run("""async (png, boxes) => {
            const image = await createImageBitmap(new Blob([Uint8Array.fromBase64(png)]));
            const canvas = new OffscreenCanvas(image.width, image.height).getContext("2d");
            canvas.drawImage(image, 0, 0);
            const light = byte => (byte / 255) ** 2.2;
            return boxes.map(box => {
                const [x, y, right, bottom] = [box.x, box.y, box.right, box.bottom].map(Math.round);
                const { data, width, height } = canvas.getImageData(x, y, right - x, bottom - y);
                return Array.from({ length: height }, (_, row) =>
                    Array.from({ length: width }, (_, column) => {
                        const [red, green, blue] = data.subarray(4 * (row * width + column));
                        return 0.21 * light(red) + 0.72 * light(green) + 0.07 * light(blue);
                    }));
            });
        }""", self.send("Page.captureScreenshot")["data"], boxes)

    def sheets(self, width, height):
        """How many sheets of this size in inches the page prints on, with half-inch margins."""
        margins = {f"margin{side}": 0.5 for side in ("Top", "Right", "Bottom", "Left")}
        pdf = self.send("Page.printToPDF", paperWidth=width, paperHeight=height, **margins)
        return len(re.findall(rb"/Type /Page\b", base64.b64decode(pdf["data"])))


class Checks:
    """Prints each thing that's wrong, and fails the script at the end if there were any."""

    def __enter__(self):
        self.failed = 0
        return self.expect

    def expect(self, holds, problem):
        if not holds:
            self.failed += 1
            print(problem, flush=True)

    def __exit__(self, error, *_):
        if self.failed and not error:
            sys.exit(f"{self.failed} checks failed")
