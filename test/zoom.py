#!/usr/bin/env -S python3 -B
"""A player who has zoomed in can get the whole stall back with one pinch, which makes no move.

This is a script because a page test's zoom ends as its fingers lift.
"""
import time

from support.chromium import button, open_tab


def zoom(tab):
    return tab.ask("visualViewport.scale")


def touch(tab, kind, *fingers):
    """The fingers are in the screen's pixels, and DevTools wants the page's."""
    scale = zoom(tab)
    points = [{"id": number, "x": x / scale, "y": y / scale} for number, (x, y) in enumerate(fingers)]
    tab.send("Input.dispatchTouchEvent", type=kind, touchPoints=points)


def between(start, end, share):
    return tuple(a + (b - a) * share for a, b in zip(start, end))


def pinch(tab, starts, ends, lead=(0, 0)):
    """The first finger slides by `lead` before the second lands."""
    touch(tab, "touchStart", starts[0])
    starts = [(starts[0][0] + lead[0], starts[0][1] + lead[1]), starts[1]]
    if lead != (0, 0):
        touch(tab, "touchMove", starts[0])
        time.sleep(0.2)
    touch(tab, "touchStart", *starts)
    for step in range(1, 11):
        touch(tab, "touchMove", *[between(start, end, step / 10) for start, end in zip(starts, ends)])

    # Fingers that lift while they are moving would fling the page.
    time.sleep(0.3)
    touch(tab, "touchEnd")
    tab.settle()


def on_screen(tab, point):
    left, top = tab.ask("[visualViewport.offsetLeft, visualViewport.offsetTop]")
    return ((point[0] - left) * zoom(tab), (point[1] - top) * zoom(tab))


def middle_of(tab, label):
    box = tab.ask(f"{button(label)}.getBoundingClientRect().toJSON()")
    return (box["x"] + box["width"] / 2, box["y"] + box["height"] / 2)


def tap(tab, point):
    touch(tab, "touchStart", on_screen(tab, point))
    touch(tab, "touchEnd")
    tab.settle()


def zoom_in_on(tab, point):
    x, y = on_screen(tab, point)
    way = 1 if y < 400 else -1

    # Chromium doesn't count fingers that are less than about 125 pixels apart as a pinch.
    pinch(tab, [(x, y), (x, y + 130 * way)], [(x, y), (x, y + 295 * way)])
    assert zoom(tab) > 1.7, "the card can't be zoomed"


def leave_zoomed(tab, label):
    zoom_in_on(tab, middle_of(tab, label))
    tap(tab, middle_of(tab, label))
    tab.wait_until("!document.querySelector('dialog[open]')")


def pinch_back(tab, first=(40, 150), lead=(0, 0)):
    assert tab.texts("#zoom-hint") == ["Pinch to zoom out"]
    second = (370 if first[0] < 195 else 20, 760 if first[1] < 400 else 40)
    ends = [between(first, second, 0.46), between(first, second, 0.54)]
    pinch(tab, [first, second], ends, lead)
    assert zoom(tab) == 1, f"stuck at a zoom of {zoom(tab)}"
    assert tab.texts("#zoom-hint") == []


def trays(tab):
    return [tab.texts(f"#place-{place}")[0] for place in range(4)]


def monday_opens_from_a_zoomed_card(tab):
    tab.choose("The week")
    leave_zoomed(tab, "Open the stall")
    pinch_back(tab)
    assert trays(tab) == ["Tap for dough"] * 4


def a_bread_fries_on_after_a_zoomed_bill(tab):
    tab.choose("Practice")
    tab.wait_for(".tickets li")
    tab.keys("d g d g")
    tab.wait_until("document.querySelector('#place-4').textContent.endsWith('pale')")
    tab.keys("s")
    tab.settle()
    leave_zoomed(tab, "Back to the stall")
    pinch_back(tab)
    assert tab.texts("#place-4")[0].startswith("Top raw") and trays(tab) == ["Tap for dough"] * 4


def no_pinch_makes_a_move(tab):
    """Wherever it lands, and even if one finger is early and has begun to slide."""
    tab.choose("Practice")
    tab.keys("d")
    tab.settle()
    edge, empty_tray, tub = tab.at_stall(200, 352), tab.at_stall(460, 644), tab.at_stall(120, 1130)
    for target in [edge, empty_tray, tub]:
        for lead in [(0, 0), (40, 0), (-40, 0)]:
            tab.keys("o m")
            tab.settle()
            zoom_in_on(tab, target)
            tab.choose("Carry on")
            pinch_back(tab, on_screen(tab, target), lead)
            assert trays(tab) == ["Ready to pull · 2.20 mm"] + ["Tap for dough"] * 3, (lead, trays(tab))

    # At its normal size the stall takes a finger again, and two don't zoom it.
    tap(tab, empty_tray)
    assert trays(tab)[3] == "Ready to pull · 2.20 mm"
    pinch(tab, [(195, 300), (195, 430)], [(195, 200), (195, 530)])
    assert zoom(tab) == 1


def a_mouse_and_the_keys_work_while_zoomed(tab):
    tab.choose("Practice")
    tab.keys("m")
    tab.settle()
    tray = tab.at_stall(160, 352)
    zoom_in_on(tab, tray)
    tab.choose("Carry on")
    assert tab.texts("#zoom-hint") == ["Pinch to zoom out"]
    tap(tab, tray)
    assert trays(tab) == ["Tap for dough"] * 4
    tab.click([at / zoom(tab) for at in on_screen(tab, tray)])
    assert trays(tab) == ["Ready to pull · 2.20 mm"] + ["Tap for dough"] * 3
    tab.keys("g")
    tab.wait_until("document.querySelector('#place-4')?.textContent == 'Top raw · under pale'")
    assert tab.texts("#zoom-hint") == ["Pinch to zoom out"]


for check in [
    monday_opens_from_a_zoomed_card,
    a_bread_fries_on_after_a_zoomed_bill,
    no_pinch_makes_a_move,
    a_mouse_and_the_keys_work_while_zoomed,
]:
    with open_tab() as tab:
        tab.visit(390, 800, is_phone=True)
        check(tab)
