#!/usr/bin/env -S python3 -B
"""After Chromium's graphics process restarts, each picture comes back with nothing touched."""
import time

from chromium import Window, all_of, becomes_true, open_browser

# Only a canvas that's drawn on the GPU is lost, so this draws them on one that's made of software.
FLAGS = """--enable-gpu --use-angle=swiftshader --enable-unsafe-swiftshader --ignore-gpu-blocklist
    --enable-gpu-rasterization""".split()


def pictures(window):
    return window.run(f"{all_of('canvas')}.map(it => it.toDataURL())")


with open_browser(*FLAGS) as browser:
    window = Window(browser, 700, 600)
    window.press("Brisk")
    window.wait_for("Unwind Miso's flat sheet")
    window.press("Pause", "Unwind Juno's round cocoon", "Wind it for me")
    window.wait_for("Save a picture")
    time.sleep(1)
    before, saved = pictures(window), window.saved_picture()

    window.run("addEventListener('contextrestored', () => window.isRestored = true, true)")
    browser.send("Browser.crashGpuProcess")
    assert becomes_true(30, lambda: window.run("window.isRestored")), "no canvas was given back"
    assert becomes_true(10, lambda: pictures(window) == before), "a picture hasn't come back"
    assert window.saved_picture() == saved
