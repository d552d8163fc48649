#!/usr/bin/env python3
"""After the browser restarts its graphics process, the window shows just what it did before."""
import sys

sys.dont_write_bytecode = True
from support.browser import open_game

# SwiftShader stands in for a graphics card, so that the canvases are accelerated.
ACCELERATED = [
    "--enable-gpu", "--use-angle=swiftshader", "--enable-unsafe-swiftshader",
    "--ignore-gpu-blocklist", "--disable-gpu-process-crash-limit",
]


def reset_graphics(tab):
    tab.run("""
        window.restored = false;
        document.querySelector('#stage').oncontextrestored = () => window.restored = true;
    """)
    tab.ask_browser("Browser.crashGpuProcess")
    tab.wait_until("window.restored")


def expect_same(tab, before, when):
    # SwiftShader doesn't always paint the same specks alike, and a lone pixel can differ. Even the
    # smallest speck is two pixels across.
    changed = {(x, y) for x, y in tab.pixels_changed(before, tab.picture(), by=8)}
    patches = [(x, y) for x, y in changed if {(x + 1, y), (x, y + 1), (x + 1, y + 1)} <= changed]
    assert not patches, f"{len(changed)} pixels changed at a reset {when}"


def expect_same_after_reset(tab, when):
    with tab.frozen():
        before = tab.picture()
        reset_graphics(tab)
        expect_same(tab, before, when)


with open_game(ACCELERATED) as tab:
    tab.click("Fast")
    tab.build_home()
    tab.fling()
    expect_same_after_reset(tab, "between flings")
    assert tab.text("#specks") == "159 of 760 specks"
    tab.fling()
    assert tab.text("#specks") == "169 of 760 specks"

    tab.click("Edit Home")
    expect_same_after_reset(tab, "in the builder")

    # Whatever keeps a picture has to notice a reset at any time, even while it isn't being drawn.
    tab.click("Close")
    with tab.frozen():
        before = tab.picture()
        tab.click("Edit Home")
        reset_graphics(tab)
        tab.click("Close")
        expect_same(tab, before, "behind the builder")

    tab.click("Tuck")
    tab.click("Fast")
    tab.click("fling")
    tab.wait_until("!document.querySelector('#specks').textContent.startsWith('169 ')")
    expect_same_after_reset(tab, "in mid-fling")

with open_game(ACCELERATED) as tab:
    tab.build("Sump", [("Filth 9", place) for place in range(48)])
    assert tab.text("#specks") == "0 of 3,456 specks"
    expect_same_after_reset(tab, "on the filthiest tower, before any fling")
