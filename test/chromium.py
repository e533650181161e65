"""Drives the built site in Chromium, for what a page test can't see: a canvas's text, and paper."""
import contextlib
import functools
import http.server
import json
import os
import pathlib
import shutil
import signal
import subprocess
import tempfile
import threading
import time


def wait_for(what, find):
    deadline = time.monotonic() + 60
    while not (found := find()):
        assert time.monotonic() < deadline, f"gave up waiting for {what}"
        time.sleep(0.05)
    return found


class Tab:
    """Speaks the DevTools protocol, in which each message is JSON and ends with a zero byte."""

    def __init__(self, browser, downloads):
        self.browser, self.downloads = browser, downloads
        self.last_id, self.unread, self.session = 0, b"", {}
        self.call("Browser.setDownloadBehavior", behavior="allow", downloadPath=str(downloads))
        target = self.call("Target.createTarget", url="about:blank", width=1280, height=800, newWindow=True)
        self.session = self.call("Target.attachToTarget", flatten=True, **target)

    def call(self, method, **params):
        self.last_id += 1
        request = {"id": self.last_id, "method": method, "params": params, **self.session}
        self.browser.stdin.write(json.dumps(request).encode() + b"\0")
        self.browser.stdin.flush()
        while True:
            while b"\0" not in self.unread:
                more = self.browser.stdout.read1()
                assert more, "Chromium has stopped"
                self.unread += more
            message, self.unread = self.unread.split(b"\0", 1)
            reply = json.loads(message)
            if reply.get("id") == self.last_id:
                assert "error" not in reply, reply
                return reply["result"]

    def run(self, script):
        reply = self.call("Runtime.evaluate", expression=script, returnByValue=True, userGesture=True)
        assert "exceptionDetails" not in reply, reply
        return reply["result"].get("value")

    def click(self, label):
        wait_for(label, lambda: self.run("""(label => {
            const button = [...document.querySelectorAll("button, [role=menuitem]")].find(
                it => (it.ariaLabel ?? it.textContent.trim()) == label && it.checkVisibility())
            button?.click()
            return button != null
        })(%s)""" % json.dumps(label)))

    def download(self, menu, choice, extension):
        self.click(menu)
        self.click(choice)
        [file] = wait_for(choice, lambda: [it for it in self.downloads.glob(f"*.{extension}") if it.stat().st_size])
        contents = file.read_bytes()
        file.unlink()
        return contents

    def show_plate(self, guide, plate):
        """Restores a backup in which this is the only plate."""
        file = self.downloads.parent / "backup.json"
        file.write_text(json.dumps({**guide, "plates": [plate]}))
        self.click("Backup")
        find_field = functools.partial(
            self.call, "Runtime.evaluate", expression="document.querySelector('input[type=file]')")
        field = wait_for("the file field", lambda: find_field()["result"].get("objectId"))
        self.call("DOM.setFileInputFiles", files=[str(file)], objectId=field)
        self.click("Replace")
        wait_for("the plate", lambda: self.run(
            "document.querySelector('.paper > header text')?.textContent") == plate["title"])


def full_plate(guide):
    """It has every block and as many birds as fit, and its last pair is unresolved."""
    ids = {bird["name"]: bird["id"] for bird in guide["species"]}
    names = ["Cooper's Hawk", "Willet", "Least Tern", "Snowy Egret", "Alder Flycatcher", "Willow Flycatcher"]
    return {
        "id": 1,
        "title": "A Day Out",
        "bird_ids": [ids[name] for name in names],
        "blocks": ["silhouettes", "seasons", "comparison", "flight", "note"],
        "pinned": ["length", "bill_length"],
        "note": "Come at low tide — it’s 1½–2 h after dawn — & look for ♂ Phalaropes (<5%, très rare). " * 3,
    }


class QuietHandler(http.server.SimpleHTTPRequestHandler):
    def log_message(self, *_):
        pass


@contextlib.contextmanager
def open_site():
    """Gives a tab that shows the site, and the sample guide that it starts with."""
    signal.signal(signal.SIGALRM, lambda *_: exit("Chromium took over five minutes"))
    signal.alarm(300)
    handler = functools.partial(QuietHandler, directory=os.environ["SITE"])
    server = http.server.ThreadingHTTPServer(("127.0.0.1", 0), handler)
    threading.Thread(target=server.serve_forever, daemon=True).start()
    program = os.environ.get("CHROME_PATH") or os.environ.get("CHROME") or shutil.which("chromium")
    assert program, "put chromium on the PATH, or set CHROME_PATH"

    with tempfile.TemporaryDirectory(ignore_cleanup_errors=True) as folder:
        # Chromium listens on descriptor 3 and answers on 4. It only ever loads this site.
        browser = subprocess.Popen(
            ["sh", "-c", 'exec "$@" 3<&0 4>&1 </dev/null >/dev/null 2>&1', "sh", program, "--headless",
             "--no-sandbox", "--disable-background-networking", "--remote-debugging-pipe",
             f"--user-data-dir={folder}/profile"],
            stdin=subprocess.PIPE, stdout=subprocess.PIPE)
        try:
            tab = Tab(browser, pathlib.Path(folder, "downloads"))
            tab.call("Page.navigate", url=f"http://127.0.0.1:{server.server_port}/")
            yield tab, json.loads(tab.download("Backup", "Save a backup", "json"))
        finally:
            browser.terminate()
            browser.wait()
