# A tab in Chromium, for scripts that need to know where each letter is drawn, which a scene can't ask.
import contextlib, json, os, shutil, subprocess, sys, time
from wharf import PORT

ORIGIN = f"http://127.0.0.1:{PORT}"

# Gives each paragraph in an element twice: in the order of its text, and as it's drawn from the left.
PARAGRAPHS = r"""selector => {
  const blocks = new Map(), range = new Range()
  for (const root of document.querySelectorAll(selector)) {
    const walker = document.createTreeWalker(root, NodeFilter.SHOW_TEXT)
    for (let node; node = walker.nextNode();) {
      let block = node.parentElement, end = 0
      while (["inline", "contents"].includes(getComputedStyle(block).display)) block = block.parentElement
      for (const letter of node.data) {
        range.setStart(node, end)
        range.setEnd(node, end += letter.length)
        const box = [...range.getClientRects()].find(box => box.width > 0)
        if (!box || /[\s\p{Cc}\p{Cf}]/u.test(letter)) continue
        if (!blocks.has(block)) blocks.set(block, [])
        blocks.get(block).push({ letter, box })
      }
    }
  }
  const isAbove = (a, b) => a.box.top + a.box.height / 2 < b.box.top && a.box.bottom < b.box.top + b.box.height / 2
  const byPlace = (a, b) => isAbove(a, b) ? -1 : isAbove(b, a) ? 1 : a.box.left - b.box.left
  const joined = letters => letters.map(it => it.letter).join("")
  return [...blocks.values()].map(letters => [joined(letters), joined(letters.toSorted(byPlace))])
}"""


@contextlib.contextmanager
def open_tab():
    names = [os.environ.get("CHROME"), os.environ.get("CHROME_PATH"), "chromium", "chromium-browser", "google-chrome"]
    program = next(filter(None, (shutil.which(name) for name in names if name)), None)
    if not program:
        with open(os.environ["SKIP_FILE"], "w") as reason:
            reason.write("Chromium wasn't found")
        sys.exit()
    flags = ["--headless", "--remote-debugging-pipe", "--user-data-dir=profile", "--window-size=1280,900", "--lang=en-US"]
    flags += ["--disable-background-networking", "--disable-component-update"]
    flags += ["--no-sandbox"] if os.environ.get("STET_NO_BROWSER_SANDBOX") else []  # as `stet test` does

    # Chromium reads commands from descriptor 3, answers on 4, and ends when they're closed.
    command = ["sh", "-c", 'exec "$@" 3<&0 4>&1 >chromium.log 2>&1', "sh", program, *flags]
    with subprocess.Popen(command, stdin=subprocess.PIPE, stdout=subprocess.PIPE) as process:
        yield Tab(process)


class Tab:
    def __init__(self, process):
        self.process, self.unread, self.target, self.session = process, b"", {}, {}

    def command(self, method, **params):
        self.process.stdin.write(json.dumps(dict(id=1, method=method, params=params, **self.session)).encode() + b"\0")
        self.process.stdin.flush()
        while True:
            while b"\0" not in self.unread:
                more = self.process.stdout.read1()
                assert more, "Chromium has ended"
                self.unread += more
            message, self.unread = self.unread.split(b"\0", 1)
            if "id" in (reply := json.loads(message)):
                return reply.get("result", {})

    # Calls a JavaScript function until it gives something.
    def wait_for(self, function, *arguments):
        call = f"({function})(...{json.dumps(arguments)})"
        for _ in range(1200):
            reply = self.command("Runtime.evaluate", expression=call, returnByValue=True)
            if value := reply.get("result", {}).get("value"):
                return value
            time.sleep(0.025)
        raise TimeoutError(arguments, reply)

    # This closes the last page, so that it can't ask whether to leave.
    def visit(self, person, path):
        self.session = {}
        if self.target:
            self.command("Target.closeTarget", **self.target)
        self.target = self.command("Target.createTarget", url="about:blank")
        self.session = self.command("Target.attachToTarget", flatten=True, **self.target)
        for cookie in person.cookie.split("; "):
            name, value = cookie.split("=", 1)
            self.command("Network.setCookie", name=name, value=value, url=ORIGIN)
        self.command("Page.navigate", url=ORIGIN + path)
        self.paragraphs("h1")

    # Presses the button whose label begins with these words, again if the page wasn't ready, until `shown` matches.
    def press(self, label, shown):
        press = """(label, shown) => {
          if (document.querySelector(shown)) return true
          if (Date.now() - window.pressedAt < 200) return
          const buttons = [...document.querySelectorAll("button")]
          const button = buttons.find(it => (it.ariaLabel ?? it.textContent).startsWith(label))
          button.click()
          window.pressedAt = Date.now()
        }"""
        self.wait_for(press, label, shown)
        self.wait_for("() => delete window.pressedAt")

    # Spaces and invisible characters are left out.
    def paragraphs(self, selector):
        return self.wait_for(PARAGRAPHS, selector)

    def from_left(self, selector):
        return [drawn for _, drawn in self.paragraphs(selector)]
