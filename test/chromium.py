"""Opens the built site in a headless Chromium, and records what it sends to the speakers."""
import array
import base64
import contextlib
import functools
import http.server
import json
import os
import shutil
import signal
import subprocess
import tempfile
import threading
import time

# This runs on the audio thread, so it gets every sample from the first sound on, however busy the
# machine is.
RECORDER = b"""
registerProcessor("recorder", class extends AudioWorkletProcessor {
  process([[block]]) {
    this.hasBegun ||= block?.some(sample => sample !== 0)
    if (this.hasBegun) this.port.postMessage(block ?? new Float32Array(128))
    return true
  }
})
"""

# This stands for a sound card of a given rate, with the recorder in place of its speakers.
SOUND_CARD = """sampleRate => {
  const blocks = []
  const { addModule } = AudioWorklet.prototype
  const { connect } = AudioNode.prototype
  let recorder

  window.AudioContext = class extends AudioContext {
    constructor(options) { super({ ...options, sampleRate }) }
  }
  AudioWorklet.prototype.addModule = async function (...args) {
    await addModule.call(this, "/recorder.js")
    return addModule.apply(this, args)
  }
  AudioNode.prototype.connect = function (to, ...rest) {
    if (!(to instanceof AudioDestinationNode)) return connect.call(this, to, ...rest)

    // A busy page can be held up here, while the audio thread runs on.
    for (const end = performance.now() + 100; performance.now() < end; );

    recorder ??= new AudioWorkletNode(this.context, "recorder")
    recorder.port.onmessage = event => blocks.push(new Uint8Array(event.data.buffer))
    connect.call(recorder, to)
    return connect.call(this, recorder)
  }
  window.newSamples = () => btoa(blocks.splice(0).map(it => String.fromCharCode(...it)).join(""))
}"""

FIND_CONTROL = """name => [...document.querySelectorAll("button, input")].find(it =>
  [it.ariaLabel, it.textContent, ...[...it.labels].map(label => label.textContent)]
    .some(text => text?.trim() === name))"""

CAUGHT_UP = """new Promise(function look(done) {
  requestAnimationFrame(() => {
    document.querySelector("[aria-busy=true]") ? look(done) : setTimeout(done)
  })
})"""


def give_up_after(seconds):
    """Fails the whole script then, so that a Chromium that hangs is still closed."""

    def give_up(*_):
        raise TimeoutError("Chromium has stopped answering")

    signal.signal(signal.SIGALRM, give_up)
    signal.alarm(seconds)


def wait_for(what, condition):
    deadline = time.monotonic() + 40
    while not condition():
        assert time.monotonic() < deadline, f"gave up waiting for {what}"
        time.sleep(0.05)


def on_time(count, gap):
    """Yields each moment as it comes, in seconds since 1970."""
    first = time.time()
    for index in range(count):
        time.sleep(max(0, first + index * gap - time.time()))
        yield first + index * gap


class Site(http.server.SimpleHTTPRequestHandler):
    def do_GET(self):
        if self.path != "/recorder.js":
            return super().do_GET()
        self.send_response(200)
        self.send_header("content-type", "text/javascript")
        self.end_headers()
        self.wfile.write(RECORDER)

    def log_message(self, *_):
        pass


class Tab:
    """Talks to Chromium by its DevTools protocol."""

    def __init__(self, browser, address, rate):
        self.browser, self.rate = browser, rate
        self.session, self.recording, self.requests = {}, array.array("f"), 0
        target = self.call("Target.createTarget", url="about:blank")
        self.session = self.call("Target.attachToTarget", flatten=True, **target)
        self.call("Page.enable")
        self.call("Page.addScriptToEvaluateOnNewDocument", source=f"({SOUND_CARD})({rate})")
        self.call("Page.navigate", url=address)

    def send(self, method, **params):
        """Doesn't wait for the page, as a hand doesn't."""
        self.requests += 1
        request = {"id": self.requests, "method": method, "params": params, **self.session}
        self.browser.stdin.write(json.dumps(request).encode() + b"\0")
        self.browser.stdin.flush()

    def call(self, method, **params):
        self.send(method, **params)
        while (reply := self.next_message()).get("id") != self.requests:
            assert "error" not in reply, reply
        assert "result" in reply, reply
        return reply["result"]

    def next_message(self):
        message = bytearray()
        while (byte := self.browser.stdout.read(1)) != b"\0":
            assert byte, "Chromium has gone"
            message += byte
        return json.loads(message)

    def evaluate(self, code):
        reply = self.call("Runtime.evaluate", expression=code, userGesture=True, returnByValue=True)
        assert "exceptionDetails" not in reply, reply
        return reply["result"].get("value")

    def use(self, name, action):
        control = f"({FIND_CONTROL})({json.dumps(name)})"
        wait_for(name, lambda: self.evaluate(f"{control} !== undefined"))
        return self.evaluate(f"(it => {{ {action} }})({control})")

    def click(self, name):
        self.use(name, "it.click()")

    def type(self, name, text):
        event = "new Event('input', { bubbles: true })"
        self.use(name, f"it.value = {json.dumps(text)}; it.dispatchEvent({event})")

    def value(self, name):
        return self.use(name, "return it.value")

    def middle_of(self, name):
        box = self.use(name, "return it.getBoundingClientRect().toJSON()")
        return {"x": box["x"] + box["width"] / 2, "y": box["y"] + box["height"] / 2}

    def send_click(self, point, **details):
        for step in ["mousePressed", "mouseReleased"]:
            event = {"type": step, "button": "left", "clickCount": 1, **point, **details}
            self.send("Input.dispatchMouseEvent", **event)

    def send_key(self, key, code, text="", **details):
        for step in ["keyDown", "keyUp"]:
            event = {"type": step, "key": key, "windowsVirtualKeyCode": code, "text": text}
            self.send("Input.dispatchKeyEvent", **event, **details)

    def wait_for_list(self):
        """Waits until the page has dealt with every key, and has drawn a list that's up to date."""
        self.call("Input.dispatchKeyEvent", type="keyUp", key="Shift")
        self.call("Runtime.evaluate", expression=CAUGHT_UP, awaitPromise=True)

    def seconds_recorded(self):
        self.recording.frombytes(base64.b64decode(self.evaluate("newSamples()")))
        return len(self.recording) / self.rate

    def listen(self, seconds):
        """Waits until the recording is this much longer."""
        end = self.seconds_recorded() + seconds
        wait_for("sound", lambda: self.seconds_recorded() >= end)


@contextlib.contextmanager
def open_tab(rate):
    names = [os.environ.get("CHROME"), os.environ.get("CHROME_PATH"), "chromium", "google-chrome"]
    program = next((name for name in names if name and shutil.which(name)), None)
    assert program, "this needs Chromium, on PATH or in CHROME_PATH"

    site = functools.partial(Site, directory=os.environ["SITE"])
    with (
        http.server.ThreadingHTTPServer(("127.0.0.1", 0), site) as server,
        tempfile.TemporaryDirectory(ignore_cleanup_errors=True) as profile,
    ):
        threading.Thread(target=server.serve_forever, daemon=True).start()
        flags = ["--headless", "--remote-debugging-pipe", f"--user-data-dir={profile}"]
        flags += ["--disable-background-networking", "--disable-dev-shm-usage"]
        if os.geteuid() == 0:
            flags.append("--no-sandbox")  # Chromium has no sandbox for root.

        # Chromium takes requests on descriptor 3, and replies on 4.
        browser = subprocess.Popen(
            ["sh", "-c", 'exec "$@" 3<&0 4>&1 >/dev/null 2>&1', "sh", program, *flags],
            stdin=subprocess.PIPE,
            stdout=subprocess.PIPE,
            start_new_session=True,
        )
        try:
            yield Tab(browser, f"http://127.0.0.1:{server.server_port}/", rate)
        finally:
            os.killpg(browser.pid, signal.SIGKILL)
            browser.wait()
            server.shutdown()
