#!/usr/bin/env -S python3 -B
"""On a phone held sideways, a low cocoon's reel opens with one of its buttons under the finger."""
import time

from chromium import Window, becomes_true, button, open_browser


def cross_twigs(window):
    """They cross at (650, 290) in the room."""
    stand = window.box("document.querySelector('#stand')")
    scale = stand["width"] / 620
    for twig in [[(610, 250), (690, 330)], [(690, 250), (610, 330)]]:
        window.touch(*[(stand["x"] + (x - 340) * scale, stand["y"] + y * scale) for x, y in twig])


def put_up_wide_cross(window):
    window.press("Wide cross")


with open_browser() as browser:
    cases = []
    for build, pixel in [(put_up_wide_cross, (708, 346)), (cross_twigs, (562, 348))]:
        window = Window(browser, 844, 390, has_touch=True)
        window.press("Pause")
        build(window)
        window.press("Feed Bao", "Feed Bao", "Brisk")
        cases.append((window, pixel))

    for window, pixel in cases:
        window.wait_for("Unwind Bao's round cocoon")
        window.press("Pause")
        window.touch(pixel)
        time.sleep(1)
        reel = window.texts("dialog h2, .unwound p, dialog .primary")
        assert reel == ["Bao's round cocoon", "Unwound 0 m", "Wind it for me"], (pixel, reel)

        box = window.box(button("Wind it for me"))
        window.touch((box["x"] + box["width"] / 2, box["y"] + box["height"] / 2))
        assert becomes_true(10, lambda: window.texts(".unwound p") != ["Unwound 0 m"])
