#!/usr/bin/env python3
"""In light and dark forced colors, the page tells all that it does in its own."""
import json
import sys

sys.dont_write_bytecode = True
from support.browser import open_game

# A difference in red, green or blue, out of 255, that's easy to see.
PLAINLY = 100


def force_colors(tab, scheme):
    tab.ask("Emulation.setEmulatedMedia", features=[
        {"name": "forced-colors", "value": "active" if scheme else "none"},
        {"name": "prefers-color-scheme", "value": scheme or "light"},
    ])


def each(tab, selector, script):
    return tab.run(f"[...document.querySelectorAll({json.dumps(selector)})].map(it => {script})")


def pixels_toggled(tab, selector, toggle, by=PLAINLY):
    """For each match, its pixels that change when the script `toggle` is run on them all."""
    boxes = each(tab, selector, "it.getBoundingClientRect().toJSON()")
    if not boxes:
        return []
    before = tab.picture()
    tab.run(f"window.matches = [...document.querySelectorAll({json.dumps(selector)})]; 0")
    tab.run(f"matches.forEach(it => {toggle})")
    changed = tab.pixels_changed(before, tab.picture(), by)
    tab.run(f"matches.forEach(it => {toggle})")
    return [
        [(x, y) for x, y in changed
         if box["left"] - 1 <= x <= box["right"] and box["top"] - 1 <= y <= box["bottom"]]
        for box in boxes
    ]


def ink(tab, selector, by=PLAINLY):
    """The pixels that each match paints."""
    return pixels_toggled(tab, selector, "it.style.opacity = it.style.opacity ? '' : '0'", by)


def width_of(pixels):
    assert pixels, "it doesn't show"
    return max(x for x, _ in pixels) - min(x for x, _ in pixels) + 1


def is_solid(star):
    """Whether a star is inked in its middle, or is only an outline."""
    assert star, "a star doesn't show"
    middle = [round(sum(part) / len(star)) for part in zip(*star)]
    return tuple(middle) in star


def expect_gauges(tab):
    assert all(ink(tab, ".load"))

    # A load's mark may lie over the end of the grip.
    each(tab, ".load", "it.style.visibility = 'hidden'")
    for gauge, grip, share in zip(ink(tab, ".gauge"), ink(tab, ".grip"),
                                  each(tab, ".grip", "parseInt(it.style.width)"), strict=True):
        assert abs(width_of(grip) - width_of(gauge) * share / 100) <= 4
    each(tab, ".load", "it.style.visibility = ''")

    names = ["Yellow", "Green", "Blue", "Violet", "Orange"]
    assert [text.split()[0] for text in each(tab, ".foot-name", "it.innerText")] == names
    assert all(ink(tab, ".foot-name"))
    assert len(set(each(tab, ".grip", "getComputedStyle(it).backgroundColor"))) == 5


def expect_stars(tab, selector, earned):
    assert [is_solid(star) for star in ink(tab, selector)] == earned, selector


def in_both_schemes(tab, check):
    for scheme in ["light", "dark"]:
        force_colors(tab, scheme)
        check(tab)


# Each state that the page draws, and a script that turns it on or off.
STATES = {
    ".stars span, .goal": "it.classList.toggle('earned')",
    ".specks": "it.classList.toggle('filthy')",
    "#bays button": "it.classList.toggle('floating')",
    "[aria-pressed]:enabled": "it.ariaPressed = it.ariaPressed != 'true'",
}


def expect_nothing_lost(tab, part):
    """Each shape or state in `part` that shows at all in the page's colors is plain in forced ones."""
    def showing(by):
        found = {"shapes": ink(tab, f"{part} :is(div, span):empty", by)}
        for selector, toggle in STATES.items():
            found[selector] = pixels_toggled(tab, f"{part} :is({selector})", toggle, by)
        return {(kind, at) for kind in found for at, pixels in enumerate(found[kind]) if pixels}

    force_colors(tab, None)
    usual = showing(by=0)
    assert usual
    for scheme in ["light", "dark"]:
        force_colors(tab, scheme)
        lost = usual - showing(by=PLAINLY)
        assert not lost, f"lost in {scheme} forced colors: {sorted({kind for kind, _ in lost})}"


def expect_end_of_shift(tab):
    expect_stars(tab, ".goal b", [True, False, False])
    expect_stars(tab, ".verdict .stars span", [True, False, False])
    expect_stars(tab, ".my-towers .stars span", [True, False, False])
    expect_stars(tab, "nav .stars span", [False] * 18)
    [bar], [filled] = ink(tab, ".progress"), ink(tab, ".filled")
    assert abs(width_of(filled) / width_of(bar) - 0.48) < 0.01


with open_game() as tab:
    tab.click("Build")
    with tab.frozen():
        expect_nothing_lost(tab, ".builder")
    tab.click("Close")
    tab.build_home()

    # This stops the toy at its splat, however slow the machine is.
    tab.run("""new MutationObserver((_, observer) => {
        if (!document.querySelector('.load')) return;
        window.frozen = true;
        observer.disconnect();
    }).observe(document.querySelector('.gauges'), {childList: true, subtree: true})""")
    tab.click("fling")
    tab.wait_until("window.frozen && document.querySelector('.load')")
    in_both_schemes(tab, expect_gauges)
    expect_nothing_lost(tab, ".panel")
    tab.run("window.frozen = false")
    tab.click("Fast")
    tab.wait_for_landing()

    tab.click("rinse")
    tab.set_field("[aria-label=Force]", 90)
    for pose in ["Tuck", "Stilts", "Crab", "Star"]:
        tab.click(pose)
        tab.fling()
    tab.wait_until("document.querySelector('.verdict')")
    assert tab.text("#percent") == "48% clean"
    with tab.frozen():
        in_both_schemes(tab, expect_end_of_shift)
