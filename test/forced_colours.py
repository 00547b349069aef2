#!/usr/bin/env python3
"""Looks at the built site in Chromium with forced colours on, which a page test can't do."""
import functools
import http.server
import json
import os
import shutil
import subprocess
import sys
import tempfile
import threading
import time

# WCAG's least contrasts, for marks and for text.
PLAIN, READABLE = 3, 4.5


class QuietHandler(http.server.SimpleHTTPRequestHandler):
    def log_message(self, *_):
        pass


class Tab:
    """Drives Chromium by its DevTools protocol, which it speaks on descriptors 3 and 4."""

    def __init__(self, chromium, profile, address):
        self.address, self.session, self.unread = address, {}, b""
        self.process = subprocess.Popen(
            ["sh", "-c", 'exec "$@" 3<&0 4>&1 </dev/null >/dev/null 2>&1', "sh", chromium,
             "--headless", "--no-sandbox", "--remote-debugging-pipe", f"--user-data-dir={profile}"],
            stdin=subprocess.PIPE, stdout=subprocess.PIPE)
        target = self.call("Target.createTarget", url="about:blank")
        self.session = self.call("Target.attachToTarget", flatten=True, **target)
        self.call("Emulation.setDeviceMetricsOverride", width=1280, height=1000, deviceScaleFactor=1,
                  mobile=False)

    def call(self, method, **params):
        request = {"id": 1, "method": method, "params": params, **self.session}
        self.process.stdin.write(json.dumps(request).encode() + b"\0")
        self.process.stdin.flush()
        while True:
            while b"\0" not in self.unread:
                self.unread += self.process.stdout.read1() or sys.exit("Chromium has gone")
            message, self.unread = self.unread.split(b"\0", 1)
            reply = json.loads(message)
            if "id" in reply:
                return reply["result"] if "result" in reply else sys.exit(f"{method}: {reply}")

    def run(self, function, *arguments):
        reply = self.call("Runtime.evaluate", returnByValue=True, awaitPromise=True,
                          expression=f"({function})(...{json.dumps(arguments)})")
        assert "exceptionDetails" not in reply, (arguments, reply)
        return reply["result"].get("value")

    def visit(self, path, selector):
        self.call("Page.navigate", url=self.address + path)
        deadline = time.monotonic() + 60
        while not self.run("selector => !!document.querySelector(selector)", selector):
            assert time.monotonic() < deadline, f"{selector} never appeared"
            time.sleep(0.05)

    def open_with(self, usages, rounds_done):
        self.visit("favicon.svg", "svg:root")
        self.run("text => localStorage.setItem('notebook', text)",
                 json.dumps({"usages": usages, "rounds_done": rounds_done}))
        self.visit("", ".bench")

    def set_colours(self, theme, is_forced):
        self.call("Emulation.setEmulatedMedia", features=[
            {"name": "prefers-color-scheme", "value": theme},
            {"name": "forced-colors", "value": "active" if is_forced else "none"}])
        self.settle()

    def settle(self):
        self.run("""async () => {
          for (const _ of [1, 2]) await new Promise(requestAnimationFrame)
          document.getAnimations().forEach(it => it.cancel())
        }""")

    def click(self, *labels):
        """This leaves neither the pointer nor the focus on the control."""
        for label in labels:
            self.run("""label => [...document.querySelectorAll('button, label')]
              .find(it => (it.querySelector('i') ?? it).textContent.trim() == label).click()""", label)
            self.settle()

    def boxes(self, selector):
        return self.run("""selector => [...document.querySelectorAll(selector)]
          .map(it => it.getBoundingClientRect().toJSON())""", selector)

    def colours_in(self, left, top, width=1, height=1):
        """The pixels of this part of a screenshot."""
        picture = self.call("Page.captureScreenshot", clip={
            "x": int(left), "y": int(top), "width": int(width), "height": int(height), "scale": 1})
        values = self.run("""async data => {
          const bytes = Uint8Array.from(atob(data), it => it.charCodeAt(0))
          const picture = await createImageBitmap(new Blob([bytes]))
          const pen = new OffscreenCanvas(picture.width, picture.height).getContext('2d')
          pen.drawImage(picture, 0, 0)
          return [...pen.getImageData(0, 0, picture.width, picture.height).data]
        }""", picture["data"])
        return [values[at:at + 3] for at in range(0, len(values), 4)]

    def close(self):
        self.process.stdin.close()
        self.process.wait()


def contrast(one, other):
    def brightness(colour):
        red, green, blue = (it / 3294.6 if it <= 10 else ((it / 255 + 0.055) / 1.055) ** 2.4
                            for it in colour)
        return 0.2126 * red + 0.7152 * green + 0.0722 * blue + 0.05

    darker, lighter = sorted([brightness(one), brightness(other)])
    return lighter / darker


def use(term, **dials):
    plain = {"width": 44, "widest": 50, "depth": 0, "teeth": 15, "tip": 78, "leaves": 1}
    return {"term": term, "sprig": {**plain, **dials}}


# With these, round 6 asks for the shape of an elliptic leaf that's 17% wide and widest at 54%.
USAGES = [use("linear", width=17, widest=54), use("ovate", width=60, widest=30)]


def look_at_a_naming_round(tab, theme):
    """Yields whatever can't be seen in the screenshots of one round, and of the map after it."""
    tab.open_with(USAGES, 5)
    tab.set_colours(theme, is_forced=True)
    [page] = tab.colours_in(2, 2)

    def stands_out(*place):
        return any(contrast(it, page) >= PLAIN for it in tab.colours_in(*place))

    tab.click("elliptic", "lanceolate")
    marked = [stands_out(it["x"] + 8, it["y"] + it["height"] / 2) for it in tab.boxes("label")]
    if marked != [False, True, False, False, False, False, False]:
        yield "lanceolate alone should look chosen"

    tab.click("Check")
    for track, band, pin in zip(*map(tab.boxes, [".track", ".band", ".pin"]), strict=True):
        middle, clear = track["y"] + track["height"] / 2, track["right"] - 20
        if not stands_out(clear, track["y"] - 2, 1, track["height"] + 4):
            yield "a gauge has no track"
        if not stands_out(band["right"] - 5, middle) or stands_out(clear, middle):
            yield "a gauge has no band"
        if not stands_out(pin["x"], pin["y"], pin["width"], 2):
            yield "a gauge has no pin"

    tab.click("Your meanings")
    for word in ["linear", "ovate", "serrate", "whorled"]:
        tab.click(word)
        for line in tab.boxes("[aria-pressed=true] > *"):
            colours = tab.colours_in(line["x"], line["y"], line["width"], line["height"])
            if max(contrast(it, colours[-1]) for it in colours) < READABLE:
                yield f"{word} can't be read once it's selected"

        [ground], [key] = tab.boxes(".chosen"), tab.boxes(".glossary-key")
        [shade] = tab.colours_in(ground["right"] - 5, ground["y"] + 5)
        [swatch] = tab.colours_in(key["x"] + 10, key["y"] + key["height"] / 2)
        if contrast(shade, page) < PLAIN or contrast(shade, swatch) > 1.05:
            yield f"the ground of {word} should stand out, as the legend shows"


# How each element and its ::before are painted. `ground` is what's behind it, and `fill` is that
# with its own background on top.
SURVEY = """() => {
  const pen = new OffscreenCanvas(1, 1).getContext('2d', { willReadFrequently: true })
  const mixed = colours => {
    for (const colour of colours) { pen.fillStyle = colour; pen.fillRect(0, 0, 1, 1) }
    return [...pen.getImageData(0, 0, 1, 1).data.slice(0, 3)]
  }
  const layers = it => it ? [...layers(it.parentElement), getComputedStyle(it).backgroundColor] : ['white']
  const survey = (it, name, style, under, isEmpty, words) => ({
    name, isEmpty,
    ground: mixed(under),
    fill: mixed([...under, style.backgroundColor]),
    edges: ['borderTop', 'borderBottom', 'outline']
      .filter(edge => style[edge + 'Style'] != 'none')
      .map(edge => mixed([...under, style[edge + 'Color']])),
    // The browser draws the page's colour behind any text whose colours it forces.
    text: words && [mixed([style.color]), mixed(style.forcedColorAdjust == 'none'
      ? [...under, style.backgroundColor] : layers(document.documentElement))],
    isChosen: it.matches(':has(> :checked), [aria-pressed=true], [aria-selected=true], .chosen'),
  })
  return [...document.querySelectorAll('.page :not(svg, svg *, input)')]
    .filter(it => it.checkVisibility())
    .flatMap(it => {
      const name = `${it.localName}.${it.classList[0] ?? ''}`, before = getComputedStyle(it, '::before')
      const words = [...it.childNodes].some(node => node.data?.trim() && node instanceof Text)
      const own = survey(it, name, getComputedStyle(it), layers(it.parentElement),
        !it.textContent && !it.querySelector('svg'), words || null)
      const isDrawn = before.content == '""'
      return [own, { ...survey(it, name + '::before', before, layers(it), isDrawn, null), isChosen: false }]
    })
}"""

# The rounds that she has done, and what she presses to reach each state of each screen.
SCREENS = [
    (0, []),
    (0, ["I don't know"]),
    (5, ["ovate"]),
    (5, ["ovate", "Check"]),
    (9, ["Leaves alternate"]),
    (9, ["I don't know"]),
    (5, ["Key", "lobed"]),
    *((5, ["Your meanings", word]) for word in ["linear", "ovate", "lobed", "acute", "whorled"]),
    (5, ["Your meanings", "Start afresh"]),
    (5, ["Glossary"]),
    (5, ["Explore"]),
]


def look_at_every_screen(tab, theme):
    """Yields each mark, choice or text that forced colours hide, wherever it is."""
    for rounds_done, presses in SCREENS:
        tab.set_colours(theme, is_forced=False)
        tab.open_with(USAGES, rounds_done)
        tab.click(*presses)
        ordinary = tab.run(SURVEY)
        tab.set_colours(theme, is_forced=True)
        for usual, forced in zip(ordinary, tab.run(SURVEY), strict=True):
            is_filled = contrast(forced["fill"], forced["ground"]) >= PLAIN
            is_outlined = any(contrast(it, forced["ground"]) >= PLAIN for it in forced["edges"])
            is_a_mark = usual["isEmpty"] and usual["fill"] != usual["ground"]
            if is_a_mark and not (is_filled or is_outlined):
                yield f"{forced['name']} disappears"
            if forced["isChosen"] and not is_filled:
                yield f"{forced['name']} doesn't look chosen"
            if forced["text"] and contrast(*forced["text"]) < READABLE:
                yield f"the text of {forced['name']} can't be read"


def main():
    chromium = os.environ.get("CHROME_PATH") or os.environ.get("CHROME") or shutil.which("chromium")
    handler = functools.partial(QuietHandler, directory=os.environ["SITE"])
    server = http.server.ThreadingHTTPServer(("127.0.0.1", 0), handler)
    threading.Thread(target=server.serve_forever, daemon=True).start()
    with tempfile.TemporaryDirectory(ignore_cleanup_errors=True) as profile:
        tab = Tab(chromium or sys.exit("set CHROME_PATH to Chromium's path"), profile,
                  f"http://127.0.0.1:{server.server_port}/")
        try:
            faults = {f"{theme}: {fault}" for theme in ["light", "dark"]
                      for look in [look_at_a_naming_round, look_at_every_screen]
                      for fault in look(tab, theme)}
        finally:
            tab.close()

    sys.exit("\n".join(sorted(faults)) or 0)


main()
