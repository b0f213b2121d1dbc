#!/usr/bin/env python3
"""Windows that really run at the same time lose none of each other's runs."""
import sys
import time

sys.dont_write_bytecode = True
from chromium import Window, button, expect_soon, open_browser

RACE = ["Bruno", "Pip", "Ziggy", "Dash"]


def opened(browser):
    window = Window(browser)
    window.load()
    window.click("Pause")
    window.click("Full speed")
    return window


def click_together(windows, label):
    start = time.time() * 1000 + 500
    for window in windows:
        window.run(f"setTimeout(() => {button(label)}.click(), {start} - Date.now())")


def logbook(window):
    return window.texts(".runner"), window.texts(".record h3 + p")


def two_windows_race_at_once(browser):
    windows = [opened(browser), opened(browser)]
    click_together(windows, "A race")
    for window in windows:
        expect_soon(lambda: len(window.texts(".placing")), 4)

    doubled = ([f"{name} ×2" for name in RACE], ["Dash, 5.47 s, 32 pecks", "None yet", "None yet"])
    for window in windows:
        expect_soon(lambda: logbook(window), doubled, seconds=10)
        window.load()
        window.click("Pause")
        expect_soon(lambda: logbook(window), doubled, seconds=10)

    windows[0].click("Clear")
    windows[0].click("Clear it")
    for window in windows:
        expect_soon(lambda: logbook(window), ([], ["None yet"] * 3), seconds=10)


for case in [two_windows_race_at_once]:
    with open_browser() as browser:
        case(browser)
