"""Chromium, driven through its DevTools pipe. A Stet test can measure elements, but only this shows
where each letter of a sentence is drawn."""
import json
import os
import select
import shutil
import subprocess
import sys
import time

from helpers.classroom import URL

PATIENCE = 60  # seconds

# For each line of text that shows, its letters in the page's order, each with how far left it is.
LINES = """(() => {
  const lines = [], last = new Map(), range = document.createRange();
  const texts = document.createTreeWalker(document.body, NodeFilter.SHOW_TEXT);
  while (texts.nextNode()) {
    const node = texts.currentNode;
    let block = node.parentElement, at = 0;
    if (!block.checkVisibility()) continue;
    while (["inline", "contents"].includes(getComputedStyle(block).display)) block = block.parentElement;
    for (const letter of node.data) {
      range.setStart(node, at);
      range.setEnd(node, at += letter.length);
      const box = range.getBoundingClientRect();
      if (box.width == 0 || /[\\p{Cf}\\p{Cc}\\p{Zp}]/u.test(letter)) continue;
      if (!last.has(block) || box.top + box.height / 2 > last.get(block).bottom) {
        last.set(block, {bottom: box.bottom, letters: []});
        lines.push(last.get(block).letters);
      }
      last.get(block).letters.push([letter, box.left + box.width / 2]);
    }
  }
  return lines;
})()"""

# A screen that the server drew may drop a press until the page's script has taken over. The layout
# starts to follow changes once it has.
NOTE_TAKEOVER = """window.fetch = (send => (to, ...rest) => {
  window.isTakenOver ||= String(to.url ?? to).includes("/_calls/live");
  return send(to, ...rest);
})(window.fetch.bind(window))"""

# Where to press a control, once it has stopped moving and nothing covers it.
CENTER_OF = """(label => {
  const control = [...document.querySelectorAll("button")].findLast(it =>
    it.checkVisibility() && (it.ariaLabel ?? it.innerText).trim().startsWith(label));
  if (!control || document.getAnimations().some(it => it.playState == "running")) return null;
  control.scrollIntoView({block: "nearest"});
  const box = control.getBoundingClientRect(), x = box.left + box.width / 2, y = box.top + box.height / 2;
  return control.contains(document.elementFromPoint(x, y)) && [x, y];
})"""


class Browser:
    def __init__(self):
        program = os.environ.get("CHROME") or os.environ.get("CHROME_PATH") or shutil.which("chromium") or shutil.which("google-chrome")
        if not program:
            with open(os.environ["SKIP_FILE"], "w") as reason:
                reason.write("it needs Chromium")
            sys.exit(0)

        # Chromium reads commands from descriptor 3, and replies on 4.
        command = ["sh", "-c", 'exec "$@" 3<&0 4>&1 </dev/null >/dev/null', "sh", program, "--headless", "--no-sandbox"]
        command += ["--remote-debugging-pipe", "--no-proxy-server", "--user-data-dir=chromium", "--window-size=1400,2400", "--force-prefers-reduced-motion"]
        self.process = subprocess.Popen(command, stdin=subprocess.PIPE, stdout=subprocess.PIPE, stderr=subprocess.DEVNULL)
        self.unread, self.last_id, self.tab, self.session = b"", 0, None, {}

    def __enter__(self):
        return self

    def __exit__(self, *_):
        self.process.stdin.close()
        self.process.wait()

    def send(self, method, **params):
        self.last_id += 1
        self.process.stdin.write(json.dumps({"id": self.last_id, "method": method, "params": params} | self.session).encode() + b"\0")
        self.process.stdin.flush()
        while True:
            while b"\0" not in self.unread:
                assert select.select([self.process.stdout], [], [], PATIENCE)[0], f"no reply to {method}"
                self.unread += os.read(self.process.stdout.fileno(), 1 << 20) or sys.exit("Chromium has stopped")
            message, self.unread = self.unread.split(b"\0", 1)
            if (reply := json.loads(message)).get("id") == self.last_id:
                return reply.get("result", {})

    def run(self, script):
        return self.send("Runtime.evaluate", expression=script, returnByValue=True).get("result", {}).get("value")

    def wait_until(self, script):
        deadline = time.monotonic() + PATIENCE
        while not (found := self.run(script)):
            assert time.monotonic() < deadline, (script, self.run("document.body.innerText"))
            time.sleep(0.02)
        return found

    def wait_for(self, words):
        self.wait_until(f"document.body?.innerText.includes({json.dumps(words)})")

    def visit(self, person, path, words):
        """Opens a screen as this person in a new tab, and waits until it shows these words."""
        self.session = {}
        if self.tab:
            self.send("Target.closeTarget", targetId=self.tab)
        self.tab = self.send("Target.createTarget", url="about:blank")["targetId"]
        self.session = {"sessionId": self.send("Target.attachToTarget", targetId=self.tab, flatten=True)["sessionId"]}
        for cookie in person.cookies:
            self.send("Network.setCookie", url=URL, name=cookie.name, value=cookie.value, secure=bool(cookie.secure))
        self.send("Page.enable")
        self.send("Page.addScriptToEvaluateOnNewDocument", source=NOTE_TAKEOVER)
        self.send("Page.navigate", url=URL + path)
        self.wait_for(words)

    def click(self, label, words):
        """Presses the last control whose label starts so, and waits until the page shows these words."""
        x, y = self.wait_until(f"window.isTakenOver && {CENTER_OF}({json.dumps(label)})")
        for kind in ["mousePressed", "mouseReleased"]:
            self.send("Input.dispatchMouseEvent", type=kind, x=x, y=y, button="left", clickCount=1)
        self.wait_for(words)

    def lines(self):
        """Each line that shows, as it's written and as it's drawn from left to right."""
        return [
            ("".join(letter for letter, _ in line), "".join(letter for letter, _ in sorted(line, key=lambda it: it[1])))
            for line in self.run(LINES)
        ]

    def drawn(self):
        return [drawn for _, drawn in self.lines()]
