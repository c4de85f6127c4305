#!/usr/bin/env python3
"""Looks at the built page with forced colors, which Stet's test browser can't turn on.

It drives Chromium over a pipe, and compares pictures of parts of the page.
"""
import fcntl, functools, http.server, itertools, json, os, shutil, signal, subprocess, sys
import tempfile, threading, time

POSITION = "1hgdbc569492g561c8c561h924gec964g8b1g64b1hiec218i356g4h4c5ibg169g5c614h2621hgdci5"
OUTCOMES = ["quick", "slow", "overlooked", "helped", "missed"]


class QuietFiles(http.server.SimpleHTTPRequestHandler):
    def log_message(self, *_):
        pass


class Browser:
    def __init__(self, program, profile):
        (its_input, to_browser), (from_browser, its_output) = os.pipe(), os.pipe()

        def connect():  # Chromium reads descriptor 3, and writes 4.
            ends = [fcntl.fcntl(end, fcntl.F_DUPFD, 10) for end in (its_input, its_output)]
            os.dup2(ends[0], 3)
            os.dup2(ends[1], 4)

        flags = ["--headless", "--remote-debugging-pipe", "--window-size=1280,1100"]
        flags += [f"--user-data-dir={profile}", "--disable-background-networking"]
        if os.geteuid() == 0:  # Its sandbox doesn't run as root, and it only opens this page.
            flags.append("--no-sandbox")
        self.process = subprocess.Popen(
            [program, *flags], preexec_fn=connect, close_fds=False, stderr=subprocess.DEVNULL
        )
        os.close(its_input)
        os.close(its_output)
        self.to_browser, self.from_browser = to_browser, from_browser
        self.unread, self.calls, self.session = b"", 0, {}
        target = self.call("Target.createTarget", url="about:blank")["targetId"]
        self.session = self.call("Target.attachToTarget", targetId=target, flatten=True)

    def call(self, method, **params):
        self.calls += 1
        request = {"id": self.calls, "method": method, "params": params, **self.session}
        os.write(self.to_browser, json.dumps(request).encode() + b"\0")
        while True:
            while b"\0" not in self.unread:
                self.unread += os.read(self.from_browser, 1 << 20) or sys.exit("Chromium stopped")
            message, self.unread = self.unread.split(b"\0", 1)
            reply = json.loads(message)
            if reply.get("id") == self.calls:
                return reply["result"] if "result" in reply else sys.exit(f"{method}: {reply}")

    def run(self, script):
        reply = self.call("Runtime.evaluate", expression=script, returnByValue=True, awaitPromise=True)
        assert "exceptionDetails" not in reply, reply
        return reply["result"].get("value")

    def wait_for(self, selector):
        while not self.run(f"!!document.querySelector({selector!r})"):
            time.sleep(0.05)

    def click(self, selector):
        self.wait_for(selector)
        self.run(f"document.querySelector({selector!r}).click()")

    def close(self):
        self.session = {}
        self.call("Browser.close")
        self.process.wait()


def pictures(browser, boxes):
    """For each [name, rectangle] that the script `boxes` gives, its name and its pixels' grays."""
    time.sleep(1)  # The bars slide to their widths.
    png = browser.call("Page.captureScreenshot")["data"]
    found = browser.run(f"""(async () => {{
        const bytes = Uint8Array.from(atob({png!r}), letter => letter.charCodeAt(0))
        const image = await createImageBitmap(new Blob([bytes]))
        const canvas = new OffscreenCanvas(image.width, image.height).getContext("2d")
        canvas.drawImage(image, 0, 0)
        return ({boxes}).map(([name, {{ x, y, width, height }}]) => {{
            const {{ data }} = canvas.getImageData(...[x, y, width, height].map(Math.round))
            return [name, Array.from({{ length: data.length / 4 }}, (_, at) =>
                0.3 * data[at * 4] + 0.59 * data[at * 4 + 1] + 0.11 * data[at * 4 + 2])]
        }})
    }})()""")
    assert found, f"nothing matches {boxes}"
    return found


def elements(selector):
    matches = f"[...document.querySelectorAll({selector!r})]"
    return matches + ".map(it => [it.className, it.getBoundingClientRect()])"


def texts(selector):
    return f"""[...document.querySelectorAll({selector!r})]
        .flatMap(it => [...it.childNodes])
        .filter(node => node.nodeType == Node.TEXT_NODE && node.data.trim())
        .map(node => {{
            const range = document.createRange()
            range.selectNode(node)
            return [node.data, range.getBoundingClientRect()]
        }})"""


# These go by lightness, so that a difference of hue alone doesn't count.
def is_legible(grays):
    return max(grays) - min(grays) > 110


def differ(one, other):
    return sum(abs(a - b) > 80 for a, b in zip(one, other)) >= 6


def faults(browser):
    browser.wait_for(".mix")

    # The first row has each outcome, and the second has none.
    dots = pictures(browser, elements(".mix .dot"))[: len(OUTCOMES) + 1]
    for (name, grays), (other_name, other_grays) in itertools.combinations(dots, 2):
        if not differ(grays, other_grays):
            yield f"{name!r} looks like {other_name!r}"

    bars = pictures(browser, elements(".mix .bar"))
    if not differ(bars[0][1], bars[1][1]):
        yield "a bar of 49% looks like one of 17%"

    # Between them, these steps turn on each kind of button that stays pressed.
    answer = ['[aria-label="Highlight 5"]', "#r9c4"], ['[aria-label="Erase 9"]', "#r5c4"]
    check, hint, show_me = (f".buttons button:nth-child({place})" for place in (1, 3, 4))
    for clicks in [*answer, [check, hint], [show_me]]:
        for selector in clicks:
            browser.click(selector)

        # Forced colors leave the grid's drawing alone, and a disabled button is meant to be faint.
        for name, grays in pictures(browser, texts("body :not(svg *, :disabled, .sr-only)")):
            if not is_legible(grays):
                yield f"{name!r} can't be read"


def main():
    named = os.environ.get("CHROME_PATH") or os.environ.get("CHROME")
    program = named or shutil.which("chromium") or sys.exit("Set CHROME_PATH to Chromium's path.")
    signal.signal(signal.SIGALRM, lambda *_: sys.exit("timed out"))
    signal.alarm(240)
    files = functools.partial(QuietFiles, directory=os.environ["SITE"])
    server = http.server.ThreadingHTTPServer(("127.0.0.1", 0), files)
    progress = json.dumps({"records": [["pointing", {"recent": OUTCOMES}]]})
    saved = f"localStorage.progress = {progress!r}\n"
    saved += f"sessionStorage.round = {json.dumps({'position': POSITION})!r}"
    found = []
    with tempfile.TemporaryDirectory(ignore_cleanup_errors=True) as profile:
        browser = Browser(program, profile)
        try:
            threading.Thread(target=server.serve_forever, daemon=True).start()
            browser.call("Page.enable")
            browser.call("Page.addScriptToEvaluateOnNewDocument", source=saved)
            for scheme in ["light", "dark"]:
                media = {"forced-colors": "active", "prefers-color-scheme": scheme}
                features = [{"name": name, "value": value} for name, value in media.items()]
                browser.call("Emulation.setEmulatedMedia", features=features)
                browser.call("Page.navigate", url=f"http://127.0.0.1:{server.server_port}/?{scheme}")
                found += [f"{scheme}: {fault}" for fault in dict.fromkeys(faults(browser))]
        finally:
            browser.close()
    if found:
        sys.exit("\n".join(found))


if __name__ == "__main__":
    main()
