"""Drives Chromium over a pipe. What's particular to this project's page is in page.py."""
import contextlib, fcntl, json, os, shutil, signal, subprocess, sys, tempfile, time


class Browser:
    def __init__(self, program, profile):
        (its_input, to_browser), (from_browser, its_output) = os.pipe(), os.pipe()

        def connect():  # Chromium reads descriptor 3, and writes 4.
            ends = [fcntl.fcntl(end, fcntl.F_DUPFD, 10) for end in (its_input, its_output)]
            os.dup2(ends[0], 3)
            os.dup2(ends[1], 4)

        flags = ["--headless", "--remote-debugging-pipe", "--window-size=1280,1100"]
        flags += [f"--user-data-dir={profile}", "--disable-background-networking"]
        if os.geteuid() == 0:  # Its sandbox doesn't run as root, and it only opens this page.
            flags.append("--no-sandbox")
        self.process = subprocess.Popen(
            [program, *flags], preexec_fn=connect, close_fds=False, stderr=subprocess.DEVNULL
        )
        os.close(its_input)
        os.close(its_output)
        self.to_browser, self.from_browser = to_browser, from_browser
        self.unread, self.calls, self.session, self.arrivals = b"", 0, {}, 0
        self.open_tab()

    def open_tab(self):
        """Goes on in a new tab, and closes the old one."""
        if self.session:
            self.call("Page.close")
        self.session = {}
        target = self.call("Target.createTarget", url="about:blank")["targetId"]
        self.session = self.call("Target.attachToTarget", targetId=target, flatten=True)
        self.call("Page.enable")

    def receive(self):
        while b"\0" not in self.unread:
            self.unread += os.read(self.from_browser, 1 << 20) or sys.exit("Chromium stopped")
        message, self.unread = self.unread.split(b"\0", 1)
        reply = json.loads(message)
        self.arrivals += reply.get("method") == "Page.frameNavigated"
        return reply

    def call(self, method, **params):
        self.calls += 1
        request = {"id": self.calls, "method": method, "params": params, **self.session}
        os.write(self.to_browser, json.dumps(request).encode() + b"\0")
        while True:
            reply = self.receive()
            if reply.get("id") == self.calls:
                return reply["result"] if "result" in reply else sys.exit(f"{method}: {reply}")

    def navigate(self, method, **params):
        """Makes a call that takes the tab to another document, and waits until it's there."""
        earlier = self.arrivals
        self.call(method, **params)
        while self.arrivals == earlier:
            self.receive()

        # A page that's left before it has loaded may lose its place in the tab's history.
        while self.run("document.readyState") != "complete":
            time.sleep(0.01)
        self.settle()

    def visit(self, address):
        self.navigate("Page.navigate", url=address)

    def reload(self):
        self.navigate("Page.reload")

    def go(self, steps):
        """Presses Forward this many times, or Back if it's negative."""
        for _ in range(abs(steps)):
            history = self.call("Page.getNavigationHistory")
            entry = history["entries"][history["currentIndex"] + (1 if steps > 0 else -1)]
            self.navigate("Page.navigateToHistoryEntry", entryId=entry["id"])

    def run(self, script):
        reply = self.call("Runtime.evaluate", expression=script, returnByValue=True, awaitPromise=True)
        assert "exceptionDetails" not in reply, reply
        return reply["result"].get("value")

    def run_before_each_load(self, script):
        return self.call("Page.addScriptToEvaluateOnNewDocument", source=script)["identifier"]

    def wait_for(self, selector):
        while not self.run(f"!!document.querySelector({selector!r})"):
            time.sleep(0.05)

    def read_all(self, selector, property_name):
        return self.run(f"[...document.querySelectorAll({selector!r})].map(it => it.{property_name})")

    def fill_storage(self, area):
        self.run(f"""for (let size = 1 << 23; size >= 1; size >>= 1) {{
            try {{ {area}.filler = ({area}.filler ?? "") + "x".repeat(size) }} catch {{}}
        }}""")

    def settle(self):
        self.run("new Promise(done => requestAnimationFrame(() => requestAnimationFrame(done)))")

    def close(self):
        self.session = {}
        self.call("Browser.close")
        self.process.wait()


@contextlib.contextmanager
def chromium():
    named = os.environ.get("CHROME_PATH") or os.environ.get("CHROME")
    program = named or shutil.which("chromium") or sys.exit("Set CHROME_PATH to Chromium's path.")
    signal.signal(signal.SIGALRM, lambda *_: sys.exit("timed out"))
    signal.alarm(240)
    with tempfile.TemporaryDirectory(ignore_cleanup_errors=True) as profile:
        browser = Browser(program, profile)
        try:
            yield browser
        finally:
            browser.close()
