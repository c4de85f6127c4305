"""Serves the built page, and knows its buttons and boxes."""
import contextlib, functools, http.server, json, os, threading

from .chromium import chromium


class QuietFiles(http.server.SimpleHTTPRequestHandler):
    def log_message(self, *_):
        pass


@contextlib.contextmanager
def open_page():
    files = functools.partial(QuietFiles, directory=os.environ["SITE"])
    server = http.server.ThreadingHTTPServer(("127.0.0.1", 0), files)
    with chromium() as browser:
        threading.Thread(target=server.serve_forever, daemon=True).start()
        page = Page(browser, f"http://127.0.0.1:{server.server_port}/")
        page.start_afresh()
        yield page


class Page:
    """The page in a browser's tab. Each step waits for what it brings to be drawn."""

    def __init__(self, browser, address):
        self.browser, self.address = browser, address

    # Coming and going.

    def start_afresh(self):
        """Makes a first visit, in a new tab, with nothing saved."""
        self.browser.open_tab()
        origin = self.address.rstrip("/")
        self.browser.call("Storage.clearDataForOrigin", origin=origin, storageTypes="all")
        self.visit()

    def visit(self, query=""):
        self.browser.visit(self.address + query)
        self.wait_until_drawn()

    def reload(self):
        self.browser.reload()
        self.wait_until_drawn()

    def reload_with(self, progress, **saved_round):
        """Reloads, as if this text were the saved progress, and the round had just these fields."""
        # They're planted as the new visit starts, since the old one's clock would save over them.
        planting = self.browser.run_before_each_load(f"""
            localStorage.progress = {progress!r}
            sessionStorage.round = {json.dumps(saved_round)!r}
        """)
        self.reload()
        self.browser.call("Page.removeScriptToEvaluateOnNewDocument", identifier=planting)

    def leave(self):
        """Goes to another site."""
        self.browser.visit(self.address.replace("127.0.0.1", "localhost") + "icon.svg")

    def come_back(self):
        """Leaves, and then makes a new visit by the page's address."""
        self.leave()
        self.visit()

    def go(self, steps):
        """Presses Forward this many times, or Back if it's negative, to reach a visit."""
        self.browser.go(steps)
        self.wait_until_drawn()

    def wait_until_drawn(self):
        self.browser.wait_for(".desk")
        self.browser.settle()

    # Playing.

    def press(self, *labels):
        """Presses each button, by its label."""
        for label in labels:
            self.browser.run(f"""[...document.querySelectorAll("button, [role=tab]")]
                .find(it => (it.ariaLabel ?? it.textContent) == {label!r}).click()""")
            self.browser.settle()

    def tap_cells(self, names):
        self.browser.run(f"for (const id of {names.split()}) document.getElementById(id).click()")
        self.browser.settle()

    def fill_in(self, digit, cell, reason):
        self.tap_cells(cell)
        self.press(f"Erase {digit}")
        self.tap_cells(reason)

    def forget_progress(self):
        self.press("Patterns", "Forget my progress", "Forget it", "Practice")

    def texts(self, selector):
        return self.browser.read_all(selector, "textContent")

    def labels(self, selector):
        return self.browser.read_all(selector, "ariaLabel")

    def marks(self, cell):
        return self.labels(f"#{cell}")[0].removeprefix(f"{cell}, marked ")

    def tally(self, technique):
        self.press("Patterns")
        said = self.texts(f"#lesson-{technique} .tally")[0]
        self.press("Practice")
        return said

    # The entry box.

    def enter_puzzle(self, text, erased=""):
        self.press("Enter a puzzle")
        self.start_puzzle(text, erased)

    def start_puzzle(self, text, erased=""):
        """Puts the texts in the open boxes, and presses Start."""
        self.fill_boxes(text, erased)
        self.press("Start")

    def fill_boxes(self, text, erased=""):
        self.browser.wait_for("textarea")
        self.browser.run(f"""document.querySelectorAll("textarea").forEach((box, at) => {{
            box.value = {json.dumps([text, erased])}[at]
            box.dispatchEvent(new InputEvent("input", {{ bubbles: true }}))
        }})""")
        self.browser.settle()

    def boxes(self):
        return self.browser.read_all("textarea", "value")

    def brought_back(self):
        """Opens the box if it's closed, and returns what it can bring back."""
        if not self.boxes():
            self.press("Enter a puzzle")
        if "Bring back what I typed" in self.texts("button"):
            self.press("Bring back what I typed")
        return self.boxes()
