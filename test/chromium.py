"""Plays the built site in a real Chromium, for what a page test can't do: going Back to a page as it
was left, filling one kind of storage, turning the wheel with Ctrl, refusing the clipboard, and being
killed.
"""
import contextlib
import functools
import http.server
import json
import os
import select
import shutil
import signal
import subprocess
import tempfile
import threading
import time
from dataclasses import dataclass

PATIENCE = 60  # Seconds. The gate runs several browsers side by side.

# With this flag, Back and Forward load a page anew.
NO_PAGES_KEPT = "--disable-features=BackForwardCache"

# The drags that line up plates II and III.
DRAGS = {"survey-13": [(17, -4), (17, -13)], "bright-7": [(13, -6), (2, 21)]}

# The four places of survey-13's wanderer, and a speck of dust on its plate I.
WANDERER = [(474, 268), (500, 262), (552, 250), (604, 238)]
DUST_ON_FIRST = (778, 249)


@dataclass(frozen=True)
class Progress:
    """What the logbook shows of a hunt. It has marks, ticks and hints only during the search."""
    step: str = "Line up the plates"
    marks: tuple = ()
    ticks: int = 0
    hints_left: int | None = None


def searching(marks=(False, False, False), ticks=0, hints_left=3):
    return Progress("Find the wanderer", marks, ticks, hints_left)


class Files(http.server.SimpleHTTPRequestHandler):
    def log_message(self, *_):
        pass


@functools.cache
def site():
    """Serves the site until the script ends, and returns its address."""
    files = functools.partial(Files, directory=os.environ["SITE"])
    server = http.server.ThreadingHTTPServer(("127.0.0.1", 0), files)
    threading.Thread(target=server.serve_forever, daemon=True).start()
    return f"http://127.0.0.1:{server.server_port}"


def expect(seen, wanted):
    assert seen == wanted, f"wanted {wanted}, and saw {seen}"


class Refused(Exception):
    pass


class Browser:
    def __init__(self, *flags):
        self.flags, self.profile, self.calls = flags, tempfile.mkdtemp(), 0
        self.start()

    def __enter__(self):
        return self

    def __exit__(self, *_):
        self.kill()
        shutil.rmtree(self.profile, ignore_errors=True)

    def start(self):
        program = os.environ.get("CHROME_PATH") or shutil.which("chromium") or "google-chrome"

        # Chromium reads its commands from descriptor 3, and answers on 4.
        self.process = subprocess.Popen(
            ["sh", "-c", 'exec "$@" 3<&0 4>&1 >/dev/null 2>&1', "sh", program, "--headless",
             "--no-sandbox", "--disable-gpu", "--disable-background-networking", "--no-first-run",
             "--remote-debugging-pipe", "--window-size=1280,1000", f"--user-data-dir={self.profile}",
             *self.flags],
            stdin=subprocess.PIPE, stdout=subprocess.PIPE, bufsize=0, start_new_session=True,
            env={**os.environ, "TMPDIR": self.profile})
        self.unread = b""

    def close(self):
        self.call("Browser.close")
        self.process.wait(PATIENCE)

    def kill(self):
        os.killpg(self.process.pid, signal.SIGKILL)
        self.process.wait()

    def call(self, method, session=None, **params):
        self.calls += 1
        message = {"id": self.calls, "method": method, "params": params}
        if session:
            message["sessionId"] = session
        self.process.stdin.write(json.dumps(message).encode() + b"\0")
        while True:
            while b"\0" not in self.unread:
                ready, _, _ = select.select([self.process.stdout], [], [], PATIENCE)
                more = ready and self.process.stdout.read(1 << 16)
                assert more, f"Chromium didn't answer {method}"
                self.unread += more
            text, self.unread = self.unread.split(b"\0", 1)
            answer = json.loads(text)
            if answer.get("id") == self.calls:
                if "error" in answer:
                    raise Refused(answer["error"])
                return answer["result"]

    def open(self, field=None):
        tab = Tab(self)
        tab.visit(field)
        return tab


class Tab:
    def __init__(self, browser):
        self.browser = browser
        self.target = browser.call("Target.createTarget", url="about:blank")["targetId"]
        self.session = browser.call("Target.attachToTarget", targetId=self.target, flatten=True)["sessionId"]

    def call(self, method, **params):
        return self.browser.call(method, self.session, **params)

    def close(self):
        self.browser.call("Target.closeTarget", targetId=self.target)

    def run(self, script):
        answer = self.call("Runtime.evaluate", expression=script, awaitPromise=True, returnByValue=True)
        assert "exceptionDetails" not in answer, f"{script}: {answer['result']}"
        return answer["result"].get("value")

    def wait_until(self, script):
        deadline = time.monotonic() + PATIENCE
        while time.monotonic() < deadline:
            # There's no page to ask while one is giving way to another.
            with contextlib.suppress(Refused):
                if self.run(f"Boolean({script})"):
                    return
            time.sleep(0.02)
        raise AssertionError(f"this never held: {script}")

    def settle(self):
        self.call("Page.bringToFront")
        self.run("new Promise(done => requestAnimationFrame(() => requestAnimationFrame(done)))")

    def leave(self, method, **params):
        """Returns whether the page that comes next was brought back as it was left."""
        self.call("Page.bringToFront")
        self.run("window.isLeft = true; addEventListener('pageshow', e => window.isLeft &&= !e.persisted)")
        self.call(method, **params)
        self.wait_until("!window.isLeft && document.querySelector('.logbook')")
        self.settle()
        return self.run("'isLeft' in window")

    def visit(self, field=None):
        self.leave("Page.navigate", url=f"{site()}/?field={field}" if field else f"{site()}/")

    def visit_another_site(self):
        """To the browser, the same server under another name is another site."""
        self.leave("Page.navigate", url=site().replace("127.0.0.1", "localhost"))

    def reload(self):
        self.leave("Page.reload")

    def position(self):
        return self.call("Page.getNavigationHistory")["currentIndex"]

    def go(self, step):
        history = self.call("Page.getNavigationHistory")
        entry = history["entries"][history["currentIndex"] + step]
        return self.leave("Page.navigateToHistoryEntry", entryId=entry["id"])

    def texts(self, selector):
        return self.run(f"[...document.querySelectorAll({json.dumps(selector)})].map(it => it.textContent.trim())")

    def field(self):
        level, *_, number = self.texts(".logbook h2")[0].split()
        return f"{level.lower()}-{number}"

    def moves(self):
        return self.run("JSON.parse(sessionStorage['speck-hunt']).moves")

    def marks(self):
        return tuple(text == "Marked" for text in self.texts(".marks span"))

    def progress(self):
        step = self.texts(".logbook [aria-current] h3, .loss h3")[0].lstrip("1234")
        hints_left = (int(label[6]) for label in self.texts("button") if label.startswith("Hint ("))
        return Progress(step, self.marks(), len(self.texts(".map .ticked")), next(hints_left, None))

    def is_warning(self):
        return "Your latest moves couldn't be saved" in self.texts(".logbook")[0]

    def fill_storage(self, area="localStorage"):
        """Fills one area to the last byte. The tab's own sessionStorage has a separate quota."""
        self.run(f"""for (let size = 1 << 22; size; size >>= 1) {{
            try {{ {area}.filler = ({area}.filler ?? '') + 'x'.repeat(size) }} catch {{}}
        }}""")

    def make_room(self):
        self.run("localStorage.removeItem('filler')")

    def click(self, label):
        self.settle()
        self.run(f"""[...document.querySelectorAll('button')]
            .find(it => [it.ariaLabel, it.textContent.trim()].includes({json.dumps(label)})).click()""")
        self.settle()

    def drag(self, start, end):
        self.settle()
        box = self.run("document.querySelector('#viewer').getBoundingClientRect().toJSON()")
        scale = box["width"] / 800
        for kind, (x, y) in [("mousePressed", start), ("mouseMoved", end), ("mouseReleased", end)]:
            self.call("Input.dispatchMouseEvent", type=kind, button="left", clickCount=1,
                      x=box["x"] + x * scale, y=box["y"] + y * scale)
        self.settle()

    def show_catalog(self):
        self.run("document.querySelector('[role=tab]:last-child').click()")
        self.settle()

    def show(self, plate):
        self.run(f"document.querySelectorAll('.plate')[{plate - 1}].click()")

    def mark(self, plate, place):
        self.show(plate)
        self.drag(place, place)

    def line_up(self):
        for plate, (across, down) in zip([2, 3], DRAGS[self.field()]):
            self.show(plate)
            self.drag((400, 300), (400 + across, 300 + down))

    def win(self):
        """Wins survey-13, once it's lined up."""
        for plate in [1, 2, 3]:
            self.mark(plate, WANDERER[plate - 1])
        self.finish()

    def type_name(self, name):
        self.run("document.querySelector('.logbook input').select()")
        self.call("Input.insertText", text=name)
        self.settle()

    def finish(self):
        """Wins survey-13, once its wanderer is marked on each plate."""
        self.click("Report a wanderer")
        self.click("Show all")
        self.mark(3, WANDERER[3])
        self.click("Expose plate IV")
