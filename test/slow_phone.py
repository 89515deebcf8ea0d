#!/usr/bin/env python3
"""Taps the built page on a slowed phone. Page tests can't, since their clock stands still while the
page works. To run it alone, set SITE to the folder that `stet build` wrote."""
import fcntl, functools, http.server, json, os, select, shutil, subprocess, sys, tempfile, threading, time


class Phone:
    """A 390 x 664 touch screen in Chromium, driven through its debugging pipe."""

    def __init__(self, chromium, profile, address):
        (its_input, self.output), (self.input, its_output) = os.pipe(), os.pipe()

        def connect():
            ends = [fcntl.fcntl(end, fcntl.F_DUPFD, 10) for end in (its_input, its_output)]
            os.dup2(ends[0], 3)
            os.dup2(ends[1], 4)

        # Chromium's own sandbox won't start as root.
        flags = ["--no-sandbox"] if os.geteuid() == 0 else []
        self.process = subprocess.Popen(
            [chromium, "--headless", "--remote-debugging-pipe", f"--user-data-dir={profile}", *flags],
            preexec_fn=connect, close_fds=False, stdout=subprocess.DEVNULL, stderr=subprocess.DEVNULL)
        self.address, self.sent, self.unread = address, 0, b""
        self.context, self.session = {}, {}

    def send(self, method, **params):
        self.sent += 1
        message = {"id": self.sent, "method": method, "params": params, **self.session}
        os.write(self.output, json.dumps(message).encode() + b"\0")
        return self.sent

    def call(self, method, **params):
        return self.answer(self.send(method, **params))

    def answer(self, wanted):
        while True:
            while b"\0" not in self.unread:
                assert select.select([self.input], [], [], 120)[0], "Chromium didn't answer"
                self.unread += os.read(self.input, 1 << 16)
            text, self.unread = self.unread.split(b"\0", 1)
            reply = json.loads(text)
            if reply.get("id") == wanted:
                assert "result" in reply, reply
                return reply["result"]

    def run(self, code):
        reply = self.call("Runtime.evaluate", expression=code, awaitPromise=True, returnByValue=True)
        assert "exceptionDetails" not in reply, reply
        return reply["result"].get("value")

    def open(self, house):
        """Opens a saved house, in a tab that has nothing else saved."""
        self.session = {}
        if self.context:
            self.call("Target.disposeBrowserContext", **self.context)
        self.context = self.call("Target.createBrowserContext")
        target = self.call("Target.createTarget", url="about:blank", **self.context)
        self.session = self.call("Target.attachToTarget", flatten=True, **target)
        self.call("Emulation.setDeviceMetricsOverride", width=390, height=664, deviceScaleFactor=1, mobile=True)
        self.call("Emulation.setTouchEmulationEnabled", enabled=True)
        self.call("Page.enable")
        self.call("Page.addScriptToEvaluateOnNewDocument",
                  source=f"localStorage.house ??= {json.dumps(json.dumps(house))}")
        self.call("Page.navigate", url=f"{self.address}/?show=job")
        for _ in range(600):
            if self.texts("#step-title"):
                return self.settle()
            time.sleep(0.1)
        raise AssertionError("the page didn't open")

    def slow_down(self, rate):
        self.call("Emulation.setCPUThrottlingRate", rate=rate)

    def settle(self, seconds=0.6):
        """Waits until the page has dealt with all that it was sent, and has shown it for a while."""
        frame = "await new Promise(requestAnimationFrame);"
        self.run(f"(async () => {{ {frame * 3} await new Promise(go => setTimeout(go, {seconds * 1000})) }})()")

    def texts(self, selector):
        return self.run(f"[...document.querySelectorAll({json.dumps(selector)})].map(it => it.textContent)")

    def aim(self, label):
        """Scrolls a control to three quarters of the way down the screen, and gives its middle."""
        point = self.run(f"""(() => {{
            const control = [...document.querySelectorAll("a, button, label")]
              .findLast(it => (it.ariaLabel ?? it.textContent.trim()) == {json.dumps(label)})
            const middle = () => {{
              const box = control.getBoundingClientRect()
              return {{ x: box.x + box.width / 2, y: box.y + box.height / 2 }}
            }}
            scrollBy({{ top: middle().y - innerHeight * 0.75, behavior: "instant" }})
            return middle()
        }})()""")
        self.settle(0)
        return point

    def finger(self, point, at):
        """Puts a finger down, or lifts it if there's no point. It doesn't wait for the page."""
        time.sleep(max(0, at - time.time()))
        kind, points = ("touchStart", [point]) if point else ("touchEnd", [])
        return self.send("Input.dispatchTouchEvent", type=kind, touchPoints=points, timestamp=at)

    def touch(self, point, *times):
        """Taps at each time. If one has passed, the page hears of it late, as a busy one would."""
        for at in times:
            self.finger(point, at - 0.04)
            lifted = self.finger(None, at)
        self.answer(lifted)

    def tap(self, label, *gaps):
        """Taps a control, and that place again after each gap. Gives the time of the first tap."""
        point, at = self.aim(label), time.time() + 0.04
        self.touch(point, at, *[at + gap for gap in gaps])
        self.settle()
        return at

    def double_tap(self, label):
        self.tap(label, 0.2)

    def controls(self):
        return self.run("""[...(document.querySelector("dialog[open]") ?? document.querySelector("main"))
          .querySelectorAll("dialog button, .panel button, .feels label")].map(it => it.ariaLabel ?? it.textContent.trim())""")

    def screen(self):
        return self.run("[document.body.innerText, document.querySelectorAll('input:checked').length]")

    def fill(self, feel, flow, back):
        self.tap(feel)
        for label, text in ("Flow pipe, °C", flow), ("Return pipe, °C", back):
            self.tap(label)
            self.call("Input.insertText", text=text)

    def title(self):
        return self.texts("#step-title")[0]

    def figures(self):
        return self.texts(".caption .figures")

    def settings(self):
        return self.texts(".readings td:nth-child(2)")

    def seized(self):
        self.tap("Stop here")
        lines = [line.split(":")[0] for line in self.texts(".notes li") if "lockshield seized" in line]
        self.tap("Carry on balancing")
        return lines


def house(readings):
    """A real job, with a feel and two pipes in degrees for each radiator that has been read."""
    rooms = [{
        "radiator": {"name": f"Room {at + 1}", "floor": "ground", "kind": "medium",
                     "valve": {"travel": 12, "open": 12}},
        "finding": {"read": {"feel": it[0], "flow": 10 * it[1], "back": 10 * it[2]}} if it else "unread",
    } for at, it in enumerate(readings)]
    return {"visit": {"address": "", "job": {"stet_version": 2, "rooms": rooms}}}


GREEDY, STARVED = [("hot", 70, 66)] * 29, ("lukewarm", 68, 46)


def a_double_tap_on_the_last_reading_enters_no_turn(phone):
    phone.open(house(GREEDY + [None]))
    phone.fill("Lukewarm all over", "68", "46")
    phone.slow_down(6)
    phone.double_tap("Save reading")
    assert phone.figures() == ["70.0° → 66.0°"] * 29 + ["68.0° → 46.0°"], phone.title()
    assert phone.settings() == ["fully open"] * 30, phone.settings()
    assert "close the lockshield" in phone.title(), phone.title()


def a_double_tap_marks_one_lockshield_and_a_later_tap_marks_another(phone):
    phone.open(house(GREEDY + [STARVED]))
    first = phone.title().split(":")[0]
    phone.slow_down(6)
    phone.double_tap("It won't turn")
    second = phone.title().split(":")[0]
    phone.settle(1.4)
    phone.tap("It won't turn")
    phone.slow_down(1)
    seized = phone.seized()
    assert sorted(seized) == sorted([first, second]), seized


# A way through every kind of step and question, from a job with nothing to do to the practice house.
WALK = [
    "Enter my own turn", "Cancel", "Read again", "Read them again", "End the job", "End it",
    "Remove Room 3", "Remove it", "Start the readings",
    "The Last Cold Radiator", "Try the practice house", "Measure this one", "Save reading", "Read them all",
    "I've flushed it", "Only water came out", "I freed it, or turned the head up", "Read them all",
    "It won't turn", "Stop here", "Carry on balancing", "Plan a pass", "Start the pass", "I've turned it",
]


def no_tap_counts_for_a_step_that_was_not_on_the_screen(phone):
    """After each tap, every control of the next step gets one that was made before it showed."""
    phone.open(house(GREEDY[:3]))
    for label in WALK:
        before = phone.screen()
        at = phone.tap(label)
        after = phone.screen()
        assert after != before, f"a tap on {label!r} did nothing"
        for control in phone.controls():
            phone.touch(phone.aim(control), at)
            phone.settle(0)
            assert phone.screen() == after, f"after {label!r}, an early tap pressed {control!r}"
        phone.settle(0.4)


def a_second_tap_that_the_page_hears_late_enters_nothing(phone):
    """This time the next step is drawn between the two taps, and the page is busy after that."""
    phone.open(house(GREEDY[:3] + [STARVED]))
    point, at = phone.aim("It won't turn"), time.time() + 0.04
    for gap in 0, 0.25:
        phone.touch(point, at + gap)
        phone.settle()
    seized = phone.seized()
    assert seized == ["Room 3"], seized


def a_finger_that_was_down_before_another_tab_changed_the_step_enters_nothing(phone):
    phone.open(house(GREEDY[:3] + [STARVED]))
    point, at = phone.aim("I've turned it"), time.time()
    phone.answer(phone.finger(point, at))
    changed = house(GREEDY[:3] + [STARVED])
    changed["visit"]["job"]["rooms"][2]["radiator"]["valve"]["open"] = 11
    changed["visit"]["job"]["rooms"][2]["finding"]["read"]["back"] = 680
    phone.run(f"""document.body.appendChild(document.createElement("iframe"))
      .contentWindow.localStorage.house = {json.dumps(json.dumps(changed))}""")
    phone.settle(0.05)
    assert phone.title() == "Room 3: close the lockshield by 1¼ turns", phone.title()
    phone.answer(phone.finger(None, time.time()))
    phone.settle()
    assert "not read" not in phone.figures(), phone.title()


TESTS = [
    a_double_tap_on_the_last_reading_enters_no_turn,
    a_double_tap_marks_one_lockshield_and_a_later_tap_marks_another,
    no_tap_counts_for_a_step_that_was_not_on_the_screen,
    a_second_tap_that_the_page_hears_late_enters_nothing,
    a_finger_that_was_down_before_another_tab_changed_the_step_enters_nothing,
]


class QuietFiles(http.server.SimpleHTTPRequestHandler):
    def log_message(self, *_):
        pass


def main():
    named = os.environ.get("CHROME") or os.environ.get("CHROME_PATH")
    chromium = named or shutil.which("chromium") or shutil.which("google-chrome")
    assert chromium, "Chromium isn't on the PATH"
    files = functools.partial(QuietFiles, directory=os.environ["SITE"])
    server = http.server.ThreadingHTTPServer(("127.0.0.1", 0), files)
    failures = 0
    with tempfile.TemporaryDirectory(ignore_cleanup_errors=True) as profile:
        phone = Phone(chromium, profile, f"http://127.0.0.1:{server.server_port}")
        threading.Thread(target=server.serve_forever, daemon=True).start()
        try:
            for test in TESTS:
                try:
                    test(phone)
                except AssertionError as error:
                    failures += 1
                    print(f"failed: {test.__name__}: {error}")
        finally:
            phone.process.terminate()
            phone.process.wait()
    return 1 if failures else 0


if __name__ == "__main__":
    sys.exit(main())
