"""Drives the built page in Chromium, for what a page test can't change: fonts, and the page's words."""
import contextlib
import functools
import http.server
import json
import os
import shutil
import subprocess
import tempfile
import threading
import time


class QuietHandler(http.server.SimpleHTTPRequestHandler):
    def log_message(self, *_):
        pass


class Tab:
    def __init__(self, process, address):
        self.process, self.address = process, address
        self.last_id, self.session, self.is_touch = 0, None, False
        self.unread = b""
        target = self.send("Target.createTarget", url="about:blank")
        self.session = self.send("Target.attachToTarget", flatten=True, **target)["sessionId"]
        self.send("Page.enable")

        # Frames are slow to draw without a GPU, so the page gets few of them.
        self.send("Page.addScriptToEvaluateOnNewDocument", source="""
            requestAnimationFrame = draw => setTimeout(() => draw(performance.now()), 500)
            cancelAnimationFrame = clearTimeout""")

    def send(self, method, **params):
        self.last_id += 1
        request = {"id": self.last_id, "method": method, "params": params}
        if self.session:
            request["sessionId"] = self.session
        self.process.stdin.write(json.dumps(request).encode() + b"\0")
        self.process.stdin.flush()
        reply = self.receive(lambda message: message.get("id") == self.last_id)
        assert "error" not in reply, reply
        return reply["result"]

    def receive(self, is_wanted):
        while True:
            while b"\0" not in self.unread:
                more = self.process.stdout.read1()
                assert more, "Chromium has stopped"
                self.unread += more
            text, self.unread = self.unread.split(b"\0", 1)
            if is_wanted(message := json.loads(text)):
                return message

    def run(self, function, *arguments):
        call = f"({function})(...{json.dumps(arguments)})"
        reply = self.send("Runtime.evaluate", expression=call, awaitPromise=True, returnByValue=True)
        assert "exceptionDetails" not in reply, reply
        return reply["result"].get("value")

    def wait_for(self, function, *arguments):
        deadline = time.monotonic() + 30
        while not self.run(function, *arguments):
            assert time.monotonic() < deadline, f"never true: {function} of {arguments}"
            time.sleep(0.02)

    def open_saved(self, journal):
        save = f"localStorage.forest = {json.dumps(json.dumps(journal))}"
        script = self.send("Page.addScriptToEvaluateOnNewDocument", source=save)
        self.run("() => document.body.replaceChildren()")
        self.send("Page.navigate", url=self.address)
        self.wait_for("() => document.querySelector('.twig') != null")
        self.send("Page.removeScriptToEvaluateOnNewDocument", **script)

    def set_screen(self, font, width, is_touch):
        self.is_touch = is_touch
        self.send("Page.setFontSizes", fontSizes={"standard": font})
        self.send("Emulation.setTouchEmulationEnabled", enabled=is_touch)
        self.send("Emulation.setDeviceMetricsOverride",
                  width=width, height=640, deviceScaleFactor=1, mobile=is_touch)
        self.wait_for("""(font, width, isTouch) =>
            getComputedStyle(document.documentElement).fontSize == `${font}px`
              && matchMedia(`(width: ${width}px)`).matches
              && matchMedia('(pointer: coarse)').matches == isTouch
              && document.querySelectorAll('.stretch').length == (width <= 640 ? 2 : 1)""",
                      font, width, is_touch)

    def stroke(self, *points):
        """Presses at the first point, and lets go at the last."""
        if self.is_touch:
            for at, point in enumerate(points):
                kind = "touchMove" if at else "touchStart"
                self.send("Input.dispatchTouchEvent", type=kind, touchPoints=[point])
            self.send("Input.dispatchTouchEvent", type="touchEnd", touchPoints=[])
        else:
            mouse = functools.partial(self.send, "Input.dispatchMouseEvent", button="left")
            mouse(type="mousePressed", clickCount=1, **points[0])
            for point in points[1:]:
                mouse(type="mouseMoved", buttons=1, **point)
            mouse(type="mouseReleased", clickCount=1, **points[-1])


def connect_pipes():
    # Chromium reads its orders from file 3, and answers on file 4.
    os.dup2(0, 3)
    os.dup2(1, 4)
    os.dup2(2, 1)


@contextlib.contextmanager
def open_tab():
    handler = functools.partial(QuietHandler, directory=os.environ["SITE"])
    server = http.server.ThreadingHTTPServer(("127.0.0.1", 0), handler)
    program = os.environ.get("CHROME_PATH") or shutil.which("chromium")
    assert program, "Chromium isn't on PATH, and CHROME_PATH isn't set"
    with server, tempfile.TemporaryDirectory(ignore_cleanup_errors=True) as profile:
        process = subprocess.Popen(
            [program, "--headless", "--no-sandbox", "--disable-gpu", "--remote-debugging-pipe",
             "--force-prefers-reduced-motion", f"--user-data-dir={profile}"],
            stdin=subprocess.PIPE, stdout=subprocess.PIPE, stderr=subprocess.DEVNULL,
            preexec_fn=connect_pipes, close_fds=False)
        threading.Thread(target=server.serve_forever, daemon=True).start()
        try:
            yield Tab(process, f"http://127.0.0.1:{server.server_port}/")
        finally:
            # It quits when its pipe is closed.
            process.stdin.close()
            process.wait()
            server.shutdown()
