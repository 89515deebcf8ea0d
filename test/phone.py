"""Taps the built page on a slow phone. Page tests can't, since their clock stands still while the
page works. To run one of the scripts alone, set SITE to the folder that `stet build` wrote."""
import fcntl, functools, http.server, json, os, select, shutil, subprocess, tempfile, threading, time


class Phone:
    """A 390 x 664 touch screen in Chromium, driven through its debugging pipe."""

    def __init__(self, chromium, profile, address):
        (its_input, self.output), (self.input, its_output) = os.pipe(), os.pipe()

        def connect():
            ends = [fcntl.fcntl(end, fcntl.F_DUPFD, 10) for end in (its_input, its_output)]
            os.dup2(ends[0], 3)
            os.dup2(ends[1], 4)

        # Chromium's own sandbox won't start as root.
        flags = ["--no-sandbox"] if os.geteuid() == 0 else []
        self.process = subprocess.Popen(
            [chromium, "--headless", "--remote-debugging-pipe", f"--user-data-dir={profile}", *flags],
            preexec_fn=connect, close_fds=False, stdout=subprocess.DEVNULL, stderr=subprocess.DEVNULL)
        self.address, self.sent, self.unread = address, 0, b""
        self.context, self.session = {}, {}

    def send(self, method, **params):
        self.sent += 1
        message = {"id": self.sent, "method": method, "params": params, **self.session}
        os.write(self.output, json.dumps(message).encode() + b"\0")
        return self.sent

    def call(self, method, **params):
        return self.answer(self.send(method, **params))

    def answer(self, wanted):
        while True:
            while b"\0" not in self.unread:
                assert select.select([self.input], [], [], 120)[0], "Chromium didn't answer"
                self.unread += os.read(self.input, 1 << 16)
            text, self.unread = self.unread.split(b"\0", 1)
            reply = json.loads(text)
            if reply.get("id") == wanted:
                assert "result" in reply, reply
                return reply["result"]

    def run(self, code):
        reply = self.call("Runtime.evaluate", expression=code, awaitPromise=True, returnByValue=True)
        assert "exceptionDetails" not in reply, reply
        return reply["result"].get("value")

    def open(self, house):
        """Opens a saved house, in a tab that has nothing else saved."""
        self.session = {}
        if self.context:
            self.call("Target.disposeBrowserContext", **self.context)
        self.context = self.call("Target.createBrowserContext")
        target = self.call("Target.createTarget", url="about:blank", **self.context)
        self.session = self.call("Target.attachToTarget", flatten=True, **target)
        self.call("Emulation.setDeviceMetricsOverride", width=390, height=664, deviceScaleFactor=1, mobile=True)
        self.call("Emulation.setTouchEmulationEnabled", enabled=True)
        self.call("Page.enable")
        self.call("Page.addScriptToEvaluateOnNewDocument",
                  source=f"localStorage.house ??= {json.dumps(json.dumps(house))}")
        self.call("Page.navigate", url=f"{self.address}/?show=job")
        for _ in range(600):
            if self.texts("#step-title"):
                return self.settle()
            time.sleep(0.1)
        raise AssertionError("the page didn't open")

    def slow_down(self, rate):
        self.call("Emulation.setCPUThrottlingRate", rate=rate)

    def settle(self, seconds=0.6):
        """Waits until the page has dealt with all that it was sent, and has shown it for a while."""
        frame = "await new Promise(requestAnimationFrame);"
        self.run(f"(async () => {{ {frame * 3} await new Promise(go => setTimeout(go, {seconds * 1000})) }})()")

    def texts(self, selector):
        return self.run(f"[...document.querySelectorAll({json.dumps(selector)})].map(it => it.textContent)")

    def aim(self, label):
        """Scrolls a control to three quarters of the way down the screen, and gives its middle."""
        point = self.run(f"""(() => {{
            const control = [...document.querySelectorAll("a, button, label")]
              .findLast(it => (it.ariaLabel ?? it.textContent.trim()) == {json.dumps(label)})
            const middle = () => {{
              const box = control.getBoundingClientRect()
              return {{ x: box.x + box.width / 2, y: box.y + box.height / 2 }}
            }}
            scrollBy({{ top: middle().y - innerHeight * 0.75, behavior: "instant" }})
            return middle()
        }})()""")
        self.settle(0)
        return point

    def finger(self, point, at):
        """Puts a finger down, or lifts it if there's no point. It doesn't wait for the page."""
        time.sleep(max(0, at - time.time()))
        kind, points = ("touchStart", [point]) if point else ("touchEnd", [])
        return self.send("Input.dispatchTouchEvent", type=kind, touchPoints=points, timestamp=at)

    def touch(self, point, *times):
        """Taps at each time. If one has passed, the page hears of it late, as a busy one would."""
        for at in times:
            self.finger(point, at - 0.04)
            lifted = self.finger(None, at)
        self.answer(lifted)

    def tap(self, label, *gaps):
        """Taps a control, and that place again after each gap. Gives the time of the first tap."""
        point, at = self.aim(label), time.time() + 0.04
        self.touch(point, at, *[at + gap for gap in gaps])
        self.settle()
        return at

    def double_tap(self, label):
        self.tap(label, 0.2)

    def controls(self):
        return self.run("""[...(document.querySelector("dialog[open]") ?? document.querySelector("main"))
          .querySelectorAll("dialog button, .panel button, .feels label")].map(it => it.ariaLabel ?? it.textContent.trim())""")

    def screen(self):
        return self.run("[document.body.innerText, document.querySelectorAll('input:checked').length]")

    def fill(self, feel, flow, back):
        self.tap(feel)
        for label, text in ("Flow pipe, °C", flow), ("Return pipe, °C", back):
            self.tap(label)
            self.call("Input.insertText", text=text)

    def title(self):
        return self.texts("#step-title")[0]

    def figures(self):
        return self.texts(".caption .figures")

    def settings(self):
        return self.texts(".readings td:nth-child(2)")

    def seized(self):
        self.tap("Stop here")
        lines = [line.split(":")[0] for line in self.texts(".notes li") if "lockshield seized" in line]
        self.tap("Carry on balancing")
        return lines


def house(readings):
    """A real job, with a feel and two pipes in degrees for each radiator that has been read."""
    rooms = [{
        "radiator": {"name": f"Room {at + 1}", "floor": "ground", "kind": "medium",
                     "valve": {"travel": 12, "open": 12}},
        "finding": {"read": {"feel": it[0], "flow": 10 * it[1], "back": 10 * it[2]}} if it else "unread",
    } for at, it in enumerate(readings)]
    return {"visit": {"address": "", "job": {"stet_version": 2, "rooms": rooms}}}


GREEDY, STARVED = [("hot", 70, 66)] * 29, ("lukewarm", 68, 46)


class QuietFiles(http.server.SimpleHTTPRequestHandler):
    def log_message(self, *_):
        pass


def run(*tests):
    named = os.environ.get("CHROME") or os.environ.get("CHROME_PATH")
    chromium = named or shutil.which("chromium") or shutil.which("google-chrome")
    assert chromium, "Chromium isn't on the PATH"
    files = functools.partial(QuietFiles, directory=os.environ["SITE"])
    server = http.server.ThreadingHTTPServer(("127.0.0.1", 0), files)
    failures = 0
    with tempfile.TemporaryDirectory(ignore_cleanup_errors=True) as profile:
        phone = Phone(chromium, profile, f"http://127.0.0.1:{server.server_port}")
        threading.Thread(target=server.serve_forever, daemon=True).start()
        try:
            for test in tests:
                try:
                    test(phone)
                except AssertionError as error:
                    failures += 1
                    print(f"failed: {test.__name__}: {error}")
        finally:
            phone.process.terminate()
            phone.process.wait()
    return 1 if failures else 0
