#!/usr/bin/env python3
"""With the system's forced colors, the page can still be read. It goes by the pixels, since what's
painted can differ from what the styles say."""
import sys

sys.dont_write_bytecode = True
from chromium import Window, button, expect_soon, open_browser

# `light(box)` has the luminance of each of a box's pixels. Contrast is as WCAG has it.
LOOK = """
  const bytes = Uint8Array.from(atob(png), each => each.charCodeAt(0))
  const picture = await createImageBitmap(new Blob([bytes]))
  const pen = new OffscreenCanvas(picture.width, picture.height).getContext("2d")
  pen.drawImage(picture, 0, 0)
  const linear = level => ((level / 255 + 0.055) / 1.055) ** 2.4
  const light = ({ x, y, width, height }) => {
    const { data } = pen.getImageData(Math.round(x), Math.round(y), width, height)
    return Array.from({ length: data.length / 4 }, (_, i) =>
      0.2126 * linear(data[4 * i]) + 0.7152 * linear(data[4 * i + 1]) + 0.0722 * linear(data[4 * i + 2]))
  }
  const contrast = levels => (Math.max(...levels) + 0.05) / (Math.min(...levels) + 0.05)
  const paper = light({ x: 0, y: 0, width: 1, height: 1 })[0]
  const inked = box => light(box).filter(level => contrast([level, paper]) >= 3).length
  const all = selector => [...document.querySelectorAll(selector)]
"""


def look(window, question):
    window.run("Promise.all(document.getAnimations().map(each => each.finished.catch(() => {})))")
    return window.run(f"(async png => {{ {LOOK}; return {question} }})('{window.picture()}')")


def lamps_that_look_lit(window):
    return look(window, """all(".lamps li").filter(lamp => {
      const { x, y } = lamp.getBoundingClientRect()
      return inked({ x: x + 4, y: y + 6, width: 5, height: 5 }) == 25
    }).map(lamp => lamp.firstElementChild.textContent)""")


def bars(window):
    """How much of each bar looks filled, along its middle."""
    return look(window, """all(".bar").map(bar => {
      const { x, y, width, height } = bar.getBoundingClientRect()
      return inked({ x, y: y + height / 2 - 0.5, width, height: 1 }) / width
    })""")


def faint_words(window, selector):
    return look(window, f"""all("{selector}").flatMap(each => [...each.childNodes]).filter(node => {{
      if (!(node instanceof Text) || !node.data.trim()) return false
      const range = new Range()
      range.selectNode(node)
      const box = range.getBoundingClientRect()
      return box.width > 0 && box.bottom < innerHeight && contrast(light(box)) < 4.5
    }}).map(node => node.data)""")


def a_lined_up_race_can_be_read(window):
    window.click("A race")
    window.click("Line up")
    expect_soon(lambda: window.texts(".force"), ["0.63 N", "0.17 N"])
    assert (lit := lamps_that_look_lit(window)) == ["Jammed"], lit
    grip, load = bars(window)
    assert grip > load > 0.1, (grip, load)
    assert not (faint := faint_words(window, ".compartment strong")), faint


def every_word_can_be_read(window):
    """The poles are left out, since a picture keeps its own colors."""
    words = "main :not(svg *, :disabled, option, .sr-only, .sr-only *)"
    window.click("Pause")
    for label in [f"Choose {name}" for name in window.texts(".compartment strong")] + [
        "Sound", "Full speed", "Put in the box", "Hang on pole 1", "Line up",
    ]:
        window.click(label)
        assert not (faint := faint_words(window, words)), (label, faint)


def the_magnifier_looks_as_it_reads(window):
    """On oil, Olive does everything that a collar can."""
    window.click("Slow motion")
    window.click("Wood, wax, oil")
    window.click("Choose Olive")
    window.click("Flick")
    for hold in ["Loose", "Jammed", "Scraping", "Resting"]:
        if hold == "Resting":
            window.click("Full speed")

        window.run(f"""new Promise(done => new MutationObserver((_, observer) => {{
          if (document.querySelector("[aria-current=true] strong").textContent != "{hold}") return
          observer.disconnect()
          done({button("Pause")}.click())
        }}).observe(document.body, {{ attributes: true, subtree: true }}))""")
        assert (lit := lamps_that_look_lit(window)) == [hold], (hold, lit)
        for filled, force in zip(bars(window), window.texts(".force"), strict=True):
            expected = min(0.7 * float(force.removesuffix(" N")) ** 0.5, 1)
            assert abs(filled - expected) < 0.08, (hold, force, filled)

        window.click("Play")


def a_pole_that_has_run_down_asks_to_be_turned(window):
    """Ruby waits at the top of the first pole, so a turn leaves her down."""
    window.run(f"{button('Turn pole 1 over')}.click(); {button('Pause')}.click()")
    inks = look(window, """all(".plinth button").map(each => inked(each.getBoundingClientRect()))""")
    assert inks[0] > 1.5 * inks[1], inks


with open_browser() as browser:
    for scheme in ["light", "dark"]:
        for case in [a_lined_up_race_can_be_read, every_word_can_be_read,
                     the_magnifier_looks_as_it_reads, a_pole_that_has_run_down_asks_to_be_turned]:
            print(scheme, case.__name__, flush=True)
            window = Window(browser)
            window.set_media({"forced-colors": "active", "prefers-color-scheme": scheme})
            window.load()
            window.picture()
            case(window)
            window.close()
