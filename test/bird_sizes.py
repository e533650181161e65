#!/usr/bin/env -S python3 -B
"""The key's switch changes no bird's size on the screen, even where it makes a scrollbar come or go."""
from chromium import open_site, wait_for

SWITCH = "[...document.querySelectorAll('label')].find(it => it.textContent == 'Show the key').control"
WIDTHS = "[...document.querySelectorAll('.paper [role=img]')].map(it => it.getBoundingClientRect().width)"

with open_site() as (tab, guide):
    [flycatchers] = [plate for plate in guide["plates"] if plate["title"] == "Confusing Flycatchers"]
    tab.show_plate(guide, flycatchers)

    # In a wide window the desk scrolls, and in a narrower one the whole page does.
    for width, scroller in [(1280, ".desk"), (1000, "html")]:
        def flip():
            entries = tab.run("document.querySelector('.pair-key').textContent")
            tab.run(f"{SWITCH}.click()")
            wait_for("the key", lambda: tab.run("document.querySelector('.pair-key').textContent") != entries)

        def measure():
            scrolls = tab.run(f"(it => it.scrollHeight > it.clientHeight)(document.querySelector('{scroller}'))")
            return tab.run(WIDTHS), scrolls

        has_crossed = False
        for height in range(500, 1600, 20):
            tab.call("Emulation.setDeviceMetricsOverride", width=width, height=height, deviceScaleFactor=1, mobile=False)
            with_key, scrolled = measure()
            flip()
            without, scrolls = measure()
            flip()
            assert with_key and with_key == without, f"at {width} by {height}, {with_key} became {without}"
            has_crossed |= scrolled != scrolls

        assert has_crossed, f"no window {width} wide gained or lost a scrollbar"
