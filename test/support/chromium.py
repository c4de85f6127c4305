"""Serves the built page, and drives Chromium over a pipe."""
import contextlib, fcntl, functools, http.server, json, os, shutil, signal, subprocess, sys
import tempfile, threading, time


class QuietFiles(http.server.SimpleHTTPRequestHandler):
    def log_message(self, *_):
        pass


class Browser:
    def __init__(self, program, profile):
        (its_input, to_browser), (from_browser, its_output) = os.pipe(), os.pipe()

        def connect():  # Chromium reads descriptor 3, and writes 4.
            ends = [fcntl.fcntl(end, fcntl.F_DUPFD, 10) for end in (its_input, its_output)]
            os.dup2(ends[0], 3)
            os.dup2(ends[1], 4)

        flags = ["--headless", "--remote-debugging-pipe", "--window-size=1280,1100"]
        flags += [f"--user-data-dir={profile}", "--disable-background-networking"]
        if os.geteuid() == 0:  # Its sandbox doesn't run as root, and it only opens this page.
            flags.append("--no-sandbox")
        self.process = subprocess.Popen(
            [program, *flags], preexec_fn=connect, close_fds=False, stderr=subprocess.DEVNULL
        )
        os.close(its_input)
        os.close(its_output)
        self.to_browser, self.from_browser = to_browser, from_browser
        self.unread, self.calls, self.session, self.arrivals = b"", 0, {}, 0
        self.open_tab()

    def open_tab(self):
        """Goes on in a new tab, and closes the old one."""
        if self.session:
            self.call("Page.close")
        self.session = {}
        target = self.call("Target.createTarget", url="about:blank")["targetId"]
        self.session = self.call("Target.attachToTarget", targetId=target, flatten=True)
        self.call("Page.enable")

    def receive(self):
        while b"\0" not in self.unread:
            self.unread += os.read(self.from_browser, 1 << 20) or sys.exit("Chromium stopped")
        message, self.unread = self.unread.split(b"\0", 1)
        reply = json.loads(message)
        self.arrivals += reply.get("method") == "Page.frameNavigated"
        return reply

    def call(self, method, **params):
        self.calls += 1
        request = {"id": self.calls, "method": method, "params": params, **self.session}
        os.write(self.to_browser, json.dumps(request).encode() + b"\0")
        while True:
            reply = self.receive()
            if reply.get("id") == self.calls:
                return reply["result"] if "result" in reply else sys.exit(f"{method}: {reply}")

    def navigate(self, method, **params):
        """Makes a call that takes the tab to another document, and waits until it's there."""
        earlier = self.arrivals
        self.call(method, **params)
        while self.arrivals == earlier:
            self.receive()

        # A page that's left before it has loaded may lose its place in the tab's history.
        while self.run("document.readyState") != "complete":
            time.sleep(0.01)
        self.settle()

    def run(self, script):
        reply = self.call("Runtime.evaluate", expression=script, returnByValue=True, awaitPromise=True)
        assert "exceptionDetails" not in reply, reply
        return reply["result"].get("value")

    def wait_for(self, selector):
        while not self.run(f"!!document.querySelector({selector!r})"):
            time.sleep(0.05)

    def click(self, selector):
        self.wait_for(selector)
        self.run(f"document.querySelector({selector!r}).click()")

    def texts(self, selector):
        return self.run(f"[...document.querySelectorAll({selector!r})].map(it => it.textContent)")

    def press(self, *labels):
        """Presses each button, by its label, and waits for the page to be drawn."""
        for label in labels:
            self.run(f"""[...document.querySelectorAll("button, [role=tab]")]
                .find(it => (it.ariaLabel ?? it.textContent) == {label!r}).click()""")
            self.settle()

    def fill_in(self, digit, cell, reason):
        self.click(f"#{cell}")
        self.settle()
        self.press(f"Erase {digit}")
        self.run(f"for (const id of {reason.split()}) document.getElementById(id).click()")
        self.settle()

    def fill_boxes(self, text, erased=""):
        self.wait_for("textarea")
        self.run(f"""document.querySelectorAll("textarea").forEach((box, at) => {{
            box.value = {json.dumps([text, erased])}[at]
            box.dispatchEvent(new InputEvent("input", {{ bubbles: true }}))
        }})""")

    def start_puzzle(self, text, erased=""):
        """Puts the texts in the open boxes, presses Start, and waits for the page to be drawn."""
        self.fill_boxes(text, erased)
        self.click(".entry .primary")
        self.settle()

    def settle(self):
        self.run("new Promise(done => requestAnimationFrame(() => requestAnimationFrame(done)))")

    def close(self):
        self.session = {}
        self.call("Browser.close")
        self.process.wait()


@contextlib.contextmanager
def browser_and_site():
    named = os.environ.get("CHROME_PATH") or os.environ.get("CHROME")
    program = named or shutil.which("chromium") or sys.exit("Set CHROME_PATH to Chromium's path.")
    signal.signal(signal.SIGALRM, lambda *_: sys.exit("timed out"))
    signal.alarm(240)
    files = functools.partial(QuietFiles, directory=os.environ["SITE"])
    server = http.server.ThreadingHTTPServer(("127.0.0.1", 0), files)
    with tempfile.TemporaryDirectory(ignore_cleanup_errors=True) as profile:
        browser = Browser(program, profile)
        try:
            threading.Thread(target=server.serve_forever, daemon=True).start()
            yield browser, f"http://127.0.0.1:{server.server_port}/"
        finally:
            browser.close()
