#!/usr/bin/env -S python3 -B
"""After Chromium's graphics process restarts, each picture comes back with nothing touched."""
from pathlib import Path

from chromium import Window, all_of, becomes_true, open_browser

# Only a canvas that's drawn on the GPU is lost, so this gives Chromium one that's made of software.
FLAGS = """--enable-gpu --use-angle=swiftshader --enable-unsafe-swiftshader --ignore-gpu-blocklist
    --enable-gpu-rasterization""".split()

# Chromium still draws some canvases without it, and then smooths their edges differently. So
# pictures are compared by the colors of 32 by 32 patches, of which even a tag covers several.
PATCHES = """picture => {
    const shrunk = (image, width, height) => {
        const pen = new OffscreenCanvas(width, height).getContext("2d", {willReadFrequently: true})
        pen.imageSmoothingQuality = "high"
        pen.fillRect(0, 0, width, height)
        pen.drawImage(image, 0, 0, width, height)
        return pen
    }
    const whole = shrunk(picture, picture.width, picture.height).canvas
    return [whole.width, whole.height, ...shrunk(whole, 32, 32).getImageData(0, 0, 32, 32).data]
}"""


def are_alike(first, second):
    return len(first) == len(second) and all(abs(a - b) <= 16 for a, b in zip(first, second))


def shown(window):
    """Every canvas, apart from the two that move if no close-up is keeping the room waiting."""
    canvases = all_of("canvas" if window.texts("dialog h2") else "canvas:not(#tree, #stand)")
    return window.run(f"{canvases}.flatMap({PATCHES})")


def saved(window):
    picture = f"new Blob([Uint8Array.fromHex('{window.saved_picture().hex()}')])"
    return window.run(f"createImageBitmap({picture}).then({PATCHES})")


def wait_until_painted(window):
    """On a software GPU, a window's first frames can be several seconds late."""
    for _ in range(3):
        window.run("new Promise(requestAnimationFrame)")
    is_painted = f"{all_of('canvas')}.every(it => it.width == it.clientWidth)"
    assert becomes_true(60, lambda: window.run(is_painted)), "a canvas was never painted"


def set_up_loom(window):
    for side in ["warp", "weft"]:
        window.run(f"document.querySelector('#add-to-{side}').click()")
        window.press("Juno")
    window.press("Set up the loom", "Throw the shuttle")


with open_browser(*FLAGS) as browser:
    # Miso's sheet is on the frame, and the shelf has Juno's skein, Bao's and a ribbon.
    save = Path(__file__).with_name("room.json").read_text()
    windows = {}
    for name, presses in [
        ("the running room", ["Pause"]),
        ("the reel", ["Pause", "Unwind Miso's flat sheet"]),
        ("a skein", ["Pause", "Look at Juno's skein"]),
        ("the planner", ["Pause", "Open the loom"]),
        ("the loom", ["Pause", "Open the loom"]),
        ("a cloth", ["Pause", "Look at Ribbon 1"]),
    ]:
        window = windows[name] = Window(browser, 500, 400, save=save)
        window.press(*presses)
        window.run("addEventListener('contextrestored', () => window.isRestored = true, true)")

    set_up_loom(windows["the loom"])
    for window in windows.values():
        wait_until_painted(window)

    saved_before = {name: saved(windows[name]) for name in ["a skein", "a cloth"]}
    shown_before = {name: shown(window) for name, window in windows.items()}

    # A running room swamps a software GPU, so it runs only until its canvases are given back.
    windows["the running room"].press("Gentle")
    browser.send("Browser.crashGpuProcess")
    for name, window in windows.items():
        assert becomes_true(60, lambda: window.run("window.isRestored")), f"{name} lost no canvas"
        window.press("Pause")
        is_back = becomes_true(10, lambda: are_alike(shown(window), shown_before[name]))
        assert is_back, f"{name} hasn't come back"

    for name, before in saved_before.items():
        assert are_alike(saved(windows[name]), before), f"the picture of {name} isn't the same"
