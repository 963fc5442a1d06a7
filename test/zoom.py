#!/usr/bin/env -S python3 -B
"""A player who has zoomed in can get the whole stall back with one pinch, which makes no move.

This is a script because a page test's zoom ends as its fingers lift.
"""
import time

from support.chromium import button, open_tab


def zoom(tab):
    return tab.ask("visualViewport.scale")


def touch(tab, kind, *fingers):
    """The fingers are in the screen's pixels, and DevTools wants the page's."""
    scale = zoom(tab)
    points = [{"id": number, "x": x / scale, "y": y / scale} for number, (x, y) in enumerate(fingers)]
    tab.send("Input.dispatchTouchEvent", type=kind, touchPoints=points)


def between(start, end, share):
    return tuple(a + (b - a) * share for a, b in zip(start, end))


def pinch(tab, starts, ends):
    touch(tab, "touchStart", starts[0])
    touch(tab, "touchStart", *starts)
    for step in range(1, 11):
        touch(tab, "touchMove", *[between(start, end, step / 10) for start, end in zip(starts, ends)])

    # Fingers that lift while they are moving would fling the page.
    time.sleep(0.3)
    touch(tab, "touchEnd")
    tab.settle()


def on_screen(tab, element):
    """The middle of an element."""
    return tuple(tab.ask(f"""{{
        const box = {element}.getBoundingClientRect(), view = visualViewport;
        [box.x + box.width / 2 - view.offsetLeft, box.y + box.height / 2 - view.offsetTop]
            .map(it => it * view.scale)
    }}"""))


def tap(tab, element):
    touch(tab, "touchStart", on_screen(tab, element))
    touch(tab, "touchEnd")
    tab.settle()


def zoom_in_on(tab, element):
    x, y = on_screen(tab, element)

    # Chromium doesn't count fingers that are less than about 125 pixels apart as a pinch.
    pinch(tab, [(x, y), (x, y - 130)], [(x, y), (x, y - 295)])
    assert zoom(tab) > 1.7, f"{element} can't be zoomed"


def leave_zoomed(tab, label):
    zoom_in_on(tab, button(label))
    tap(tab, button(label))
    tab.wait_until("!document.querySelector('dialog[open]')")


def pinch_back(tab):
    first, second = (40, 150), (350, 600)
    pinch(tab, [first, second], [between(first, second, 0.46), between(first, second, 0.54)])
    assert zoom(tab) == 1, f"stuck at a zoom of {zoom(tab)}"


def trays(tab):
    return [tab.texts(f"#place-{place}")[0] for place in range(4)]


def monday_opens_from_a_zoomed_card(tab):
    tab.choose("The week")
    leave_zoomed(tab, "Open the stall")
    pinch_back(tab)
    assert trays(tab) == ["Tap for dough"] * 4


def a_bread_fries_on_after_a_zoomed_bill(tab):
    tab.choose("Practice")
    tab.wait_for(".tickets li")
    tab.keys("d g d g")
    tab.wait_until("document.querySelector('#place-4').textContent.endsWith('pale')")
    tab.keys("s")
    tab.settle()
    leave_zoomed(tab, "Back to the stall")
    pinch_back(tab)
    assert tab.texts("#place-4")[0].startswith("Top raw") and trays(tab) == ["Tap for dough"] * 4


for check in [monday_opens_from_a_zoomed_card, a_bread_fries_on_after_a_zoomed_bill]:
    with open_tab() as tab:
        tab.visit(390, 800, is_phone=True)
        check(tab)
