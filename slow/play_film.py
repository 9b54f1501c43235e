#!/usr/bin/env python3
# Plays the longest film in headless Chromium, through its loop. It takes six minutes, and needs a
# machine that's otherwise idle:
#
#     stet build && PROGRAM=tmp/main slow/play_film.py
import json, os, subprocess, tempfile

NIGHTS, FRAMES, BEFORE_WEIGHING, CLOSING_FRAMES = 10, 270, 145, 150
LOOP = NIGHTS * FRAMES + CLOSING_FRAMES


class Browser:
    """One tab, driven by the DevTools protocol over descriptors 3 and 4."""

    def __init__(self, profile):
        flags = ["--headless", "--remote-debugging-pipe", "--window-size=1440,1000"]
        flags += [f"--user-data-dir={profile}"] + ["--no-sandbox"] * (os.getuid() == 0)
        command = ["sh", "-c", 'exec chromium "$@" 3<&0 4>&1 > /dev/null 2>&1', "-", *flags]
        self.process = subprocess.Popen(command, 0, stdin=subprocess.PIPE, stdout=subprocess.PIPE)
        self.unread, self.tab = b"", {}
        target = self.call("Target.createTarget", url="about:blank")
        self.tab = self.call("Target.attachToTarget", flatten=True, **target)
        self.call("Page.enable")

    def __enter__(self):
        return self

    def __exit__(self, *_):
        self.tab = {}
        self.call("Browser.close")
        self.process.wait()

    def wait_for(self, key, value):
        while True:
            while b"\0" not in self.unread:
                more = self.process.stdout.read(1 << 20)
                assert more, "Chromium has stopped"
                self.unread += more
            text, self.unread = self.unread.split(b"\0", 1)
            message = json.loads(text)
            if message.get(key) == value:
                return message

    def call(self, method, **params):
        request = {"id": 1, "method": method, "params": params, **self.tab}
        self.process.stdin.write(json.dumps(request).encode() + b"\0")
        return self.wait_for("id", 1)["result"]

    def open(self, file):
        self.call("Page.navigate", url=f"file://{file}")
        self.wait_for("method", "Page.loadEventFired")

    def run(self, script):
        expression = f"(async svg => {{ {script} }})(document.documentElement)"
        answer = self.call("Runtime.evaluate", expression=expression, awaitPromise=True, returnByValue=True)
        return answer["result"]["value"]


def check_pace(browser, folder):
    browser.open(f"{folder}/film.svg")
    seconds = browser.run(f"""
        const times = [0];
        while (times.at(-1) < {(LOOP + BEFORE_WEIGHING) / 10}) {{
            await new Promise(requestAnimationFrame);
            times.push(svg.getCurrentTime());
        }}
        return times;""")
    seen = {int(time * 10) for time in seconds}
    dusks = [night * FRAMES for night in range(NIGHTS)] + [LOOP]
    shown = [len(seen.intersection(range(dusk, dusk + BEFORE_WEIGHING))) for dusk in dusks]
    freeze = max(later - earlier for earlier, later in zip(seconds, seconds[1:]))
    print(f"Frames shown of each night's {BEFORE_WEIGHING}: {shown}. Longest freeze: {freeze:.2f} s.")
    assert min(shown) >= 100 and freeze < 1


def check_pictures(browser, folder):
    drawn = """
        const marks = [...svg.querySelectorAll("path, text")];
        const isShown = part => !part || (getComputedStyle(part).display != "none" && isShown(part.parentElement));
        return marks.filter(isShown).map(mark => mark.outerHTML);"""
    stills = {NIGHTS * FRAMES: "season.svg", LOOP - 1: "season.svg", LOOP: "frames/frame-01-000.svg"}
    for night in [1, 2, NIGHTS]:
        stills[night * FRAMES - 1] = f"dawn-{night}.svg"
        for frame in range(0, FRAMES, 75):
            stills[(night - 1) * FRAMES + frame] = f"frames/frame-{night:02}-{frame:03}.svg"

    browser.open(f"{folder}/film.svg")
    seek = "svg.pauseAnimations(); svg.setCurrentTime({});"
    shown = {frame: browser.run(seek.format((frame + 0.5) / 10) + drawn) for frame in sorted(stills)}
    for frame, name in stills.items():
        browser.open(f"{folder}/{name}")
        assert shown[frame] and shown[frame] == browser.run(drawn), name


with tempfile.TemporaryDirectory() as folder, Browser(f"{folder}/profile") as browser:
    command = [os.environ["PROGRAM"], folder, "-n", str(NIGHTS)]
    subprocess.run(command, stdout=subprocess.DEVNULL, check=True)
    check_pace(browser, folder)
    check_pictures(browser, folder)
