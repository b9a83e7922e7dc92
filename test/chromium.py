"""Serves the built site, and drives it in Chromium with a limit on each step's real time."""
import fcntl, functools, http.server, json, os, select, shutil, signal, subprocess, sys, tempfile
import threading, time

# A step should take a few seconds at most. This leaves room for a slow and busy machine.
MAX_SECONDS = 30

PAGE_HELPERS = """
  var all = selector => [...document.querySelectorAll(selector)];
  var drawn = () => new Promise(done => requestAnimationFrame(() => setTimeout(done)));
  var find = async (selector, label) => {
    for (;; await drawn()) {
      const found = all(selector).find(it => !label || (it.ariaLabel ?? it.textContent.trim()) == label);
      if (found && !found.disabled) return found;
    }
  };
"""


class QuietFiles(http.server.SimpleHTTPRequestHandler):
    def log_message(self, *_):
        pass


class Tab:
    def __enter__(self):
        files = functools.partial(QuietFiles, directory=os.environ["SITE"])
        self.server = http.server.ThreadingHTTPServer(("127.0.0.1", 0), files)
        threading.Thread(target=self.server.serve_forever, daemon=True).start()
        self.profile = tempfile.mkdtemp()
        (its_input, self.output), (self.input, its_output) = os.pipe(), os.pipe()

        # Chromium reads commands from descriptor 3, and answers on 4.
        def place_pipes():
            for number, end in enumerate([fcntl.fcntl(it, fcntl.F_DUPFD, 10) for it in (its_input, its_output)]):
                os.dup2(end, 3 + number)

        command = [os.environ.get("CHROME_PATH", "chromium"), "--headless", "--remote-debugging-pipe",
                   "--window-size=1280,900", f"--user-data-dir={self.profile}"]
        self.browser = subprocess.Popen(
            command + (["--no-sandbox"] if os.geteuid() == 0 else []), preexec_fn=place_pipes,
            close_fds=False, start_new_session=True, stdout=subprocess.DEVNULL, stderr=subprocess.DEVNULL)
        self.unread, self.last_id, self.session, self.step_name = b"", 0, {}, "starting"
        self.deadline = time.monotonic() + 120
        target = self.send("Target.createTarget", url="about:blank")
        self.session = self.send("Target.attachToTarget", flatten=True, **target)
        return self

    def __exit__(self, *_):
        os.killpg(self.browser.pid, signal.SIGKILL)
        self.browser.wait()
        self.server.shutdown()
        shutil.rmtree(self.profile, ignore_errors=True)

    def send(self, method, **params):
        self.last_id += 1
        message = {"id": self.last_id, "method": method, "params": params, **self.session}
        os.write(self.output, json.dumps(message).encode() + b"\0")
        while True:
            while b"\0" not in self.unread:
                if not select.select([self.input], [], [], max(0, self.deadline - time.monotonic()))[0]:
                    sys.exit(f"{self.step_name} took over {MAX_SECONDS} s")
                self.unread += os.read(self.input, 1 << 20)
            text, self.unread = self.unread.split(b"\0", 1)
            reply = json.loads(text)
            if reply.get("id") == self.last_id:
                return reply["result"]

    def run(self, code):
        expression = f"{PAGE_HELPERS} (async () => {{ {code} }})()"
        reply = self.send("Runtime.evaluate", expression=expression, awaitPromise=True, returnByValue=True)
        assert "exceptionDetails" not in reply, reply
        return reply["result"].get("value")

    def step(self, name, action, *arguments):
        start = time.monotonic()
        self.step_name, self.deadline = name, start + MAX_SECONDS
        action(*arguments)
        print(f"  {name}: {time.monotonic() - start:.1f} s", flush=True)
        self.step_name, self.deadline = f"what came after {name}", time.monotonic() + MAX_SECONDS

    def load(self, screen):
        self.send("Page.navigate", url=f"http://127.0.0.1:{self.server.server_port}/?view={screen}")
        self.run("await find('main h1'); await drawn()")

    def click(self, label, selector="button, a, input"):
        self.run(f"(await find({json.dumps(selector)}, {json.dumps(label)})).click(); await drawn()")

    def type(self, selector, text):
        self.run(f"""const field = await find({json.dumps(selector)});
                     field.value = {json.dumps(text)};
                     field.dispatchEvent(new InputEvent('input', {{bubbles: true}}));
                     await drawn()""")

    def texts(self, selector):
        return self.run(f"return all({json.dumps(selector)}).map(it => it.textContent.trim())")

    def paste(self, list_name, lines):
        self.click(list_name, "[role=tab]")
        self.type("textarea", "\n".join(lines))

    def start_register(self, pages):
        self.load("paste")
        self.type(".domain input", "example.org")
        self.paste("Pages", pages)

    def saved(self):
        return json.loads(self.run("return Object.entries(localStorage).find(([key]) => key.endsWith('register'))[1]"))

    def remove(self, forward):
        self.click("Forwards")
        self.type("main input[type=search]", forward.rstrip("*"))
        self.click(f"Select {forward}")
        self.step(f"trying to remove {forward}", self.click, "Remove…")
        self.step(f"removing {forward}", self.click, "Cancel" if self.texts(".preview .danger") else "Remove")
