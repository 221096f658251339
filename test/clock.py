#!/usr/bin/env python3
"""Times Friday in the built site, in a browser whose timers run late.

A page test can't do this, since its timers are always on time. Chromium runs on virtual time here,
so the answers don't depend on the speed of the machine.
"""
import functools, http.server, os, pathlib, re, shutil, subprocess, sys, tempfile, threading

# What happens, the script that makes it happen, and how many seconds the day should then last.
CASES = [
    ("timers are on time", "", 120),
    *((f"every timer is {ms} ms late", f"lateness = () => {ms}", 120) for ms in (2, 10, 90)),
    ("timers are unevenly late", "let n = 0; lateness = () => n++ * 37 % 80", 120),
    # Time in which nobody could play isn't taken out of the day.
    ("the device freezes for a minute", "let n = 0; lateness = () => ++n == 300 ? 60000 : 0", 180),
    (
        "the game is paused for 30 seconds",
        """onTime(() => find("[aria-label=Pause]").click(), 20000)
           onTime(() => find("dialog .primary").click(), 50000)""",
        150,
    ),
]

PLAYER = """
const onTime = setTimeout.bind(window)
const sleep = ms => new Promise(wake => onTime(wake, ms))
const find = selector => document.querySelector(selector)
let lateness = () => 0
window.setTimeout = (run, ms = 0, ...rest) => onTime(run, ms + lateness(), ...rest)
localStorage.is_muted = "true"

addEventListener("load", async () => {
  while (!find(".days")) await sleep(10)
  %s
  const opened = performance.now()
  find("[aria-label='Trade on Friday']").click()
  while (!find(".bell")) await sleep(50)
  document.body.dataset.lasted = Math.round((performance.now() - opened) / 1000)
})
"""


class Quiet(http.server.SimpleHTTPRequestHandler):
    def log_message(self, *_):
        pass


def seconds_to_the_bell(chromium, setup):
    with tempfile.TemporaryDirectory() as folder:
        site = pathlib.Path(shutil.copytree(os.environ["SITE"], f"{folder}/site"))
        (site / "player.js").write_text(PLAYER % setup)
        index = site / "index.html"
        index.write_text(index.read_text().replace("</title>", '</title><script src="/player.js"></script>', 1))
        with http.server.ThreadingHTTPServer(("127.0.0.1", 0), functools.partial(Quiet, directory=site)) as server:
            threading.Thread(target=server.serve_forever, daemon=True).start()
            page = subprocess.run(
                [chromium, "--headless", "--no-sandbox", "--disable-background-networking",
                 "--force-prefers-reduced-motion", f"--user-data-dir={folder}/profile",
                 "--virtual-time-budget=300000", "--dump-dom", f"http://127.0.0.1:{server.server_port}/"],
                capture_output=True, text=True, timeout=180, check=True,
            ).stdout
            server.shutdown()
    lasted = re.search(r'data-lasted="(\d+)"', page)
    return lasted and int(lasted[1])


chromium = os.environ.get("CHROME_PATH") or shutil.which("chromium") or sys.exit("This needs Chromium.")
has_failed = False
for title, setup, expected in CASES:
    lasted = seconds_to_the_bell(chromium, setup)
    if lasted != expected:
        print(f"When {title}, Friday should last {expected} seconds, and lasted {lasted}.")
        has_failed = True
sys.exit(has_failed)
