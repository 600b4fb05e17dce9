"""Opens the built site in a headless Chromium, and drives it through the DevTools pipe."""
import contextlib
import functools
import http.server
import json
import os
import pathlib
import shutil
import subprocess
import tempfile
import threading

SUPPORT = pathlib.Path(__file__).parent


class Site(http.server.SimpleHTTPRequestHandler):
    # The page's content policy allows only its own scripts, so the recorder is served as one.
    def translate_path(self, path):
        if path == "/recorder.js":
            return str(SUPPORT / "recorder.js")
        return super().translate_path(path)

    def log_message(self, *_):
        pass


class Tab:
    def __init__(self, commands, replies, origin):
        self.commands, self.replies, self.origin = commands, replies, origin
        self.sent = 0
        self.session = {}
        target = self.send("Target.createTarget", url="about:blank")
        self.session = self.send("Target.attachToTarget", flatten=True, **target)
        self.send("Page.enable")
        self.send("Page.addScriptToEvaluateOnNewDocument", source=(SUPPORT / "ear.js").read_text())

    def send(self, method, **params):
        self.sent += 1
        command = {"id": self.sent, "method": method, "params": params, **self.session}
        self.commands.write(json.dumps(command).encode() + b"\0")
        self.commands.flush()
        reply = next(reply for reply in self.replies if reply.get("id") == self.sent)
        assert "error" not in reply, reply
        return reply["result"]

    def run(self, script):
        reply = self.send("Runtime.evaluate", expression=script, awaitPromise=True, returnByValue=True)
        assert "exceptionDetails" not in reply, reply["result"].get("description")
        return reply["result"].get("value")

    def visit(self, address):
        self.send("Page.navigate", url=self.origin + address)
        self.run("ear.until('the page', () => document.querySelector('.rate'))")

    def key_down(self, letter):
        self.send("Input.dispatchKeyEvent", type="keyDown", key=letter, code=f"Key{letter.upper()}")

    def key_up(self, letter):
        self.send("Input.dispatchKeyEvent", type="keyUp", key=letter, code=f"Key{letter.upper()}")

    def press(self, letter):
        self.key_down(letter)
        self.key_up(letter)


def messages(pipe):
    pending = b""
    while chunk := pipe.read1():
        *whole, pending = (pending + chunk).split(b"\0")
        yield from map(json.loads, whole)
    raise EOFError("Chromium has quit. As root, it needs STET_NO_BROWSER_SANDBOX=1.")


def command_line(profile):
    names = [os.environ.get("CHROME"), os.environ.get("CHROME_PATH")]
    names += ["chrome-headless-shell", "chromium", "chromium-browser", "google-chrome"]
    found = [name for name in names if name and shutil.which(name)]
    assert found, "Chromium isn't on PATH, or at CHROME_PATH"
    flags = ["--headless", "--remote-debugging-pipe", f"--user-data-dir={profile}", "--mute-audio"]
    flags += ["--disable-background-networking", "--disable-component-update", "--disable-gpu"]
    if os.environ.get("STET_NO_BROWSER_SANDBOX") == "1":
        flags.append("--no-sandbox")

    # Chromium takes its commands on descriptor 3, and replies on 4.
    return ["sh", "-c", 'exec "$@" 3<&0 4>&1 </dev/null >/dev/null 2>&1', "sh", found[0], *flags]


@contextlib.contextmanager
def open_tab():
    site = functools.partial(Site, directory=os.environ["SITE"])
    with (
        http.server.ThreadingHTTPServer(("127.0.0.1", 0), site) as server,
        tempfile.TemporaryDirectory(ignore_cleanup_errors=True) as profile,
        # Closing the pipe makes Chromium quit, even if this script is killed.
        subprocess.Popen(command_line(profile), stdin=subprocess.PIPE, stdout=subprocess.PIPE) as browser,
    ):
        threading.Thread(target=server.serve_forever, daemon=True).start()
        yield Tab(browser.stdin, messages(browser.stdout), f"http://127.0.0.1:{server.server_port}")


def run_tests(*tests):
    """Runs each function in turn on one tab, and prints its name as its title."""
    with open_tab() as tab:
        for test in tests:
            print(test.__name__.replace("_", " "), flush=True)
            test(tab)
