#!/usr/bin/env -S python3 -B
"""Every picture comes back after the browser has reset its graphics.

This is a script because it really restarts Chromium's GPU process, as a driver's fault would.
"""
import time

from support.chromium import open_tab

GPU_IN_SOFTWARE = [
    "--enable-gpu",
    "--ignore-gpu-blocklist",
    "--enable-gpu-rasterization",
    "--use-angle=swiftshader",
    "--enable-unsafe-swiftshader",
    "--disable-gpu-process-crash-limit",
]

# Customers sway and steam rises, so the stall's own canvas is known by which places have a piece.
# Any other canvas on the page is known by all of its pixels, as a number among the pictures seen so
# far. After a reset, Chromium may shade the same drawing a few levels in 255 differently.
PICTURES = """[...document.querySelectorAll('canvas')].map(canvas => {
    const pen = new OffscreenCanvas(canvas.width, canvas.height).getContext('2d', {willReadFrequently: true});
    pen.drawImage(canvas, 0, 0);
    if (canvas.ariaLabel == 'The stall') {
        const unit = canvas.width / 1280;
        return [[410, 356], [725, 356], [410, 650], [725, 650], [1085, 370], [1085, 630]]
            .map(([x, y]) => pen.getImageData((x + 15) * unit, (y + 15) * unit, 1, 1).data[3] > 200 ? 'o' : '-')
            .join('');
    }

    const pixels = pen.getImageData(0, 0, canvas.width, canvas.height).data;
    if (!pixels.some(it => it)) return 'blank';
    const isSame = other => other.length == pixels.length
        && other.every((level, i) => Math.abs(level - pixels[i]) <= 8);
    window.seen ??= [];
    return seen.findIndex(isSame) + 1 || seen.push(pixels);
})"""


def steady_pictures(tab):
    """A served bread takes 0.7 s to open."""
    pictures = None
    while pictures != (pictures := tab.ask(PICTURES)):
        time.sleep(0.8)
        tab.settle()
    assert "blank" not in pictures, pictures
    return pictures


def reset_graphics(tab):
    tab.ask("""window.isRestored = false;
        document.addEventListener('contextrestored', () => isRestored = true, true)""")
    tab.send("Browser.crashGpuProcess")
    tab.wait_until("isRestored")


def expect_pictures(tab, pictures):
    deadline = time.monotonic() + 20
    while (shown := tab.ask(PICTURES)) != pictures:
        assert time.monotonic() < deadline, f"{shown} should be {pictures}"
        time.sleep(0.2)


def survives_a_reset(tab):
    pictures = steady_pictures(tab)
    reset_graphics(tab)
    expect_pictures(tab, pictures)
    return pictures


def in_practice(tab):
    tab.choose("Practice")
    tab.keys("d g d d f f")
    tab.settle()
    pictures = survives_a_reset(tab)
    assert pictures[1] == "oo--o-", (pictures, tab.texts(".label"))
    assert tab.texts("#place-1") == ["Folded · 2 layers"]
    tab.keys("5 s")
    tab.wait_for(".tasting")
    assert len(survives_a_reset(tab)) == 4


def on_every_other_card(tab):
    survives_a_reset(tab)
    tab.choose("Morning rush")
    for _ in range(10):
        tab.wait_for(".tickets li")
        tab.keys("d g s")
        tab.wait_for(".tasting")
        tab.keys("Escape")
        tab.wait_until("!document.querySelector('.tasting')")

    tab.wait_for(".closing")
    tab.ask("document.querySelector('.gallery button').click()")
    tab.wait_for(".tasting")
    pictures = survives_a_reset(tab)
    assert len(pictures) == 2 + 10 + 2

    # This reset comes while the bread is still opening.
    tab.choose("Back")
    tab.ask("document.querySelector('.gallery button').click()")
    reset_graphics(tab)
    expect_pictures(tab, pictures)


def during_a_drag(tab):
    """The hand keeps what it holds."""
    tab.choose("Practice")
    tab.keys("d")
    tab.mouse("mousePressed", tab.at_stall(410, 356))
    tab.mouse("mouseMoved", tab.at_stall(725, 650))
    tab.settle()
    survives_a_reset(tab)
    tab.mouse("mouseReleased", tab.at_stall(725, 650))
    tab.wait_until("document.querySelector('#place-3').textContent.endsWith('2.20 mm')")


for check in [in_practice, on_every_other_card, during_a_drag]:
    with open_tab(*GPU_IN_SOFTWARE) as tab:
        tab.visit(800, 500)
        check(tab)
