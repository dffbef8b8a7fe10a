#!/usr/bin/env python3
"""With forced colors, chalk is as legible as the page's other words.

A page test can't turn forced colors on, so this drives the built site in Chromium.
"""
import functools, http.server, json, os, shutil, subprocess, sys, tempfile, threading, time

CHROMIUM = os.environ.get("CHROME_PATH") or shutil.which("chromium") or shutil.which("google-chrome")
BLACK, WHITE, CREAM = "rgb(0, 0, 0)", "rgb(255, 255, 255)", "rgb(243, 230, 200)"
THEMES = [
    ("active", "light", BLACK, WHITE),
    ("active", "dark", WHITE, BLACK),
    ("none", "light", CREAM, None),
    ("none", "dark", CREAM, None),
]


class Site(http.server.SimpleHTTPRequestHandler):
    def log_message(self, *_):
        pass


class Tab:
    """Chromium reads commands from descriptor 3 and answers on 4, each ended by a zero byte."""

    def __init__(self, profile):
        flags = ["--headless", "--no-sandbox", "--remote-debugging-pipe", f"--user-data-dir={profile}"]
        self.browser = subprocess.Popen(
            ["sh", "-c", 'exec "$@" 3<&0 4>&1 </dev/null >/dev/null 2>&1', "sh", CHROMIUM, *flags],
            stdin=subprocess.PIPE, stdout=subprocess.PIPE)
        self.calls, self.unread, self.session = 0, b"", {}
        target = self.call("Target.createTarget", url="about:blank")
        self.session = self.call("Target.attachToTarget", flatten=True, **target)

    def call(self, method, **params):
        self.calls += 1
        command = {"id": self.calls, "method": method, "params": params, **self.session}
        self.browser.stdin.write(json.dumps(command).encode() + b"\0")
        self.browser.stdin.flush()
        while True:
            while b"\0" not in self.unread:
                more = self.browser.stdout.read1()
                assert more, "Chromium has gone"
                self.unread += more
            message, self.unread = self.unread.split(b"\0", 1)
            reply = json.loads(message)
            if reply.get("id") == self.calls:
                assert "result" in reply, reply
                return reply["result"]

    def run(self, code):
        """Tries the code until it gives something, since the page may still be drawing."""
        deadline = time.monotonic() + 60
        while time.monotonic() < deadline:
            reply = self.call("Runtime.evaluate", expression=code, returnByValue=True)
            if "exceptionDetails" not in reply and reply["result"].get("value"):
                return reply["result"]["value"]
            time.sleep(0.05)
        sys.exit(f"nothing came of {code}")

    def click(self, words):
        self.run(f"""[...document.querySelectorAll('button:enabled')]
            .find(it => (it.ariaLabel ?? it.textContent).trim().startsWith({json.dumps(words)}))
            .click() ?? true""")

    def type(self, label, text):
        self.run(f"""(field => field.focus() ?? field.select() ?? true)(
            [...document.querySelectorAll('input')].find(it =>
                (it.ariaLabel ?? it.labels[0]?.textContent)?.trim() == {json.dumps(label)}))""")
        self.call("Input.insertText", text=text)

    def close(self):
        self.session = {}
        self.call("Browser.close")
        self.browser.wait()


# For each piece of text in a drawing: its color, the color behind it, and whether it's blurred.
LOOKS = """[...document.querySelectorAll('svg text')].map(text => {
    const around = [];
    for (let it = text; it; it = it.parentElement) around.push(getComputedStyle(it));
    const disc = text.parentElement.querySelector(':scope > circle');
    const behind = disc ? getComputedStyle(disc).fill
        : around.map(it => it.backgroundColor).find(color => color.startsWith('rgb('));
    return [around[0].fill, behind, around.some(it => it.filter != 'none')];
})"""


def play(tab, url, ink, paper):
    def expect_legible(chalk):
        """Waits for that chalk to show, and then checks all that's on the page."""
        tab.run(f"!!document.querySelector({json.dumps(chalk)})")
        for fill, behind, is_blurred in tab.run(LOOKS):
            assert fill == ink, f"beside {chalk}, some chalk is {fill}, and should be {ink}"
            assert paper is None or (behind, is_blurred) == (paper, False), (chalk, behind, is_blurred)

    tab.call("Page.navigate", url=f"{url}/?island=fiendish-290")
    tab.run("document.body.textContent.includes('Vamoni')")
    tab.type("Grains in the pile", "19")
    tab.click("Offer the pile")
    tab.type("Meaning of the ring", "20")
    expect_legible(".pegs text")

    tab.click("How to play")
    expect_legible(".guide text")
    tab.click("Back to the cords")

    tab.click("Start a theory")
    tab.type("Try a number", "21")
    expect_legible(".tried text")
    border = tab.run("getComputedStyle(document.querySelector('.marked')).borderRightWidth")
    assert paper is None or border == "0px", "a border runs through the chalk"
    tab.click("19")
    expect_legible(".comparison .yours text")
    tab.click("Back to the cords")

    tab.click("Go to the storehouse")
    tab.click("I’m ready")
    expect_legible(".storehouse text")

    for crop in ["Barley", "Millet", "Rice"]:
        tab.type(crop, "1")
    for _ in range(2):
        tab.click("Tie the bow")
        tab.click("Show the keeper")
    expect_legible(".outcome text")
    expect_legible(".reckoning text")


def main():
    if not CHROMIUM:
        with open(os.environ["SKIP_FILE"], "w") as reason:
            reason.write("Chromium isn't here")
        return

    files = functools.partial(Site, directory=os.environ["SITE"])
    server = http.server.ThreadingHTTPServer(("127.0.0.1", 0), files)
    threading.Thread(target=server.serve_forever, daemon=True).start()
    for forced, scheme, ink, paper in THEMES:
        with tempfile.TemporaryDirectory(ignore_cleanup_errors=True) as profile:
            tab = Tab(profile)
            try:
                tab.call("Emulation.setEmulatedMedia", features=[
                    {"name": "forced-colors", "value": forced},
                    {"name": "prefers-color-scheme", "value": scheme}])
                play(tab, f"http://127.0.0.1:{server.server_port}", ink, paper)
            finally:
                tab.close()


main()
