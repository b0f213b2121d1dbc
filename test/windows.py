#!/usr/bin/env python3
"""Windows that really run at the same time lose none of each other's runs."""
import collections
import random
import sys
import time

sys.dont_write_bytecode = True
from chromium import Window, button, expect_soon, open_browser

RACE = ["Bruno", "Pip", "Ziggy", "Dash"]
NOTES = "Object.keys(localStorage).filter(key => key.startsWith('logbook')).length"


def opened(window):
    window.load()
    window.click("Pause")
    window.click("Full speed")
    return window


def click_together(windows, label):
    start = time.time() * 1000 + 500
    for window in windows:
        window.run(f"setTimeout(() => {button(label)}.click(), {start} - Date.now())")


def logbook(window):
    return window.texts(".runner"), window.texts(".record h3 + p")


def two_windows_race_at_once(browser):
    windows = [opened(Window(browser)), opened(Window(browser))]
    click_together(windows, "A race")
    for window in windows:
        expect_soon(lambda: len(window.texts(".placing")), 4)

    doubled = ([f"{name} ×2" for name in RACE], ["Dash, 5.47 s, 32 pecks", "None yet", "None yet"])
    for window in windows:
        expect_soon(lambda: logbook(window), doubled, seconds=10)
        window.load()
        window.click("Pause")
        expect_soon(lambda: logbook(window), doubled, seconds=10)

    windows[0].click("Clear")
    windows[0].click("Clear it")
    for window in windows:
        expect_soon(lambda: logbook(window), ([], ["None yet"] * 3), seconds=10)


def set_dial(window, label, value):
    window.run(f"""{{
      const dial = document.querySelector("input[aria-label='{label}']")
      dial.value = {value}
      dial.dispatchEvent(new Event("input", {{ bubbles: true }}))
    }}""")


def ready_to_end_runs(window, name):
    """Opens the page so that `endRun()` has this bird make a run at once. It's just above Tock's
    place on the stand, so it's down as soon as he's hung there."""
    opened(window)
    for each in ["Ruby", "Pip", "Bruno", "Dash", "Olive"]:
        window.click(f"Choose {each}")
        window.click("Put in the box")

    set_dial(window, "Hang at", 440)
    for each in ["Tock", name]:
        window.click(f"Choose {each}")
        window.click("Hang on pole 1")

    window.click("Choose Tock")
    clicks = ", ".join(map(button, ["Put in the box", "Flick all", "Play", "Hang on pole 1"]))
    window.run(f"{{ const all = [{clicks}]; endRun = () => all.forEach(each => each.click()) }}")
    return window


def every_run_is_counted_once(browser, seed, most_runs):
    """Some windows end runs a few milliseconds apart. Each then stays, or leaves that instant."""
    draw = random.Random(seed)
    names = [draw.choice(["Ruby", "Pip"]) for _ in range(draw.randint(3, 4))]
    windows = [ready_to_end_runs(Window(browser), name) for name in names]
    counts, start = collections.Counter(), time.time() * 1000 + 500
    for i, window in enumerate(windows):
        gaps = [draw.choice([0, 1, 5, 20]) for _ in range(draw.randint(2, most_runs))]
        counts[names[i]] += len(gaps)
        window.run(f"""void setTimeout(async () => {{
          for (const gap of {gaps}) {{
            await new Promise(resume => setTimeout(resume, gap))
            endRun()
          }}
          if ({i} >= 2) location.replace("/icon.svg")
        }}, {start} - Date.now())""")

    expected = sorted(f"{name} ×{count}" for name, count in counts.items())
    expect_soon(lambda: sorted(windows[0].texts(".runner")), expected, seconds=20)
    for window in [windows[1], opened(Window(browser))]:
        expect_soon(lambda: window.texts(".runner") == windows[0].texts(".runner"), True)
        assert sorted(window.texts(".runner")) == expected
        assert window.texts(".toast") == []


def what_is_saved_stops_growing(browser, notes_left):
    window = ready_to_end_runs(Window(browser), "Ruby")
    window.run("for (let i = 0; i < 500; i++) endRun()")
    expect_soon(lambda: window.run(NOTES), notes_left)
    window.load()
    expect_soon(lambda: window.texts(".runner"), ["Ruby ×500"])


def notes_do_not_pile_up_if_files_are_refused(browser):
    for _ in range(3):
        window = Window(browser)
        window.send("Page.enable")
        window.send("Page.addScriptToEvaluateOnNewDocument",
                    source="indexedDB.open = () => { throw new DOMException('', 'SecurityError') }")
        ready_to_end_runs(window, "Ruby")
        for _ in range(2):
            window.run("endRun()")
            expect_soon(lambda: "can't be saved" in "".join(window.texts(".toast")), True)

        assert window.run(NOTES) == 1
        window.close()


for case in [two_windows_race_at_once, notes_do_not_pile_up_if_files_are_refused]:
    with open_browser() as browser:
        case(browser)

for seed, (is_secure, most_runs) in enumerate([(True, 10), (True, 100), (False, 12), (False, 12)]):
    print(f"seed {seed}", flush=True)
    with open_browser(is_secure) as browser:
        every_run_is_counted_once(browser, seed, most_runs)

for is_secure, notes_left in [(True, 0), (False, 50)]:
    with open_browser(is_secure) as browser:
        what_is_saved_stops_growing(browser, notes_left)
