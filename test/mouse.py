#!/usr/bin/env -S python3 -B
"""Only the main button makes a move, and only while the window keeps the focus.

This is a script because a page test has no middle button, and its window can't lose the focus.
"""
from support.chromium import open_tab

FIRST_TRAY, SCRAPS = (410, 356), (125, 688)


def other_buttons_do_nothing(tab):
    for button, label in [
        ("right", "Tap for dough"),
        ("middle", "Tap for dough"),
        ("left", "Ready to pull · 2.20 mm"),
    ]:
        tab.click(tab.at_stall(*FIRST_TRAY), button)
        assert tab.texts("#place-0") == [label], button


def a_carry_ends_as_the_window_loses_the_focus(tab):
    tab.keys("d")
    for loses_focus, label in [(True, "Ready to pull · 2.20 mm"), (False, "Tap for dough")]:
        tab.mouse("mousePressed", tab.at_stall(*FIRST_TRAY))
        tab.mouse("mouseMoved", tab.at_stall(*SCRAPS))
        tab.settle()
        if loses_focus:
            tab.ask("window.dispatchEvent(new Event('blur'))")
            tab.settle()
        tab.mouse("mouseReleased", tab.at_stall(*SCRAPS))
        tab.settle()
        assert tab.texts("#place-0") == [label], loses_focus


for check in [other_buttons_do_nothing, a_carry_ends_as_the_window_loses_the_focus]:
    with open_tab() as tab:
        tab.visit(1280, 800)
        tab.choose("Practice")
        check(tab)
