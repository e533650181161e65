#!/usr/bin/env -S python3 -B
"""A PNG says what the plate says. Each line that the browser is asked to paint is compared with the SVG's.

png_file.tests shows that such lines leave ink in the file.
"""
from xml.etree import ElementTree

from chromium import full_plate, open_site, wait_for

RECORD_PAINTING = """{
    const pen = OffscreenCanvasRenderingContext2D.prototype, fillText = pen.fillText
    window.painted = []
    pen.fillText = function (...line) { painted.push(line); fillText.apply(this, line) }
}"""


def expect_same_text(tab, layout):
    svg = ElementTree.fromstring(tab.download("Export", f"{layout} drawing (SVG)", "svg"))
    written = [(it.text, float(it.get("x")), float(it.get("y"))) for it in svg.findall(".//{*}tspan")]
    tab.download("Export", f"{layout} picture (PNG)", "png")
    painted = tab.run("painted.splice(0)")

    assert len(painted) == len(written), f"{len(painted)} lines are painted, of {len(written)}"
    for (line, x, y), (wanted, wanted_x, wanted_y) in zip(painted, written):
        assert line == wanted, f"{wanted!r} is painted as {line!r}"
        assert abs(x - wanted_x) < 0.006 and abs(y - wanted_y) < 0.006, f"{line!r} is out of place"
    return [line for line, _, _ in painted]


with open_site() as (tab, guide):
    tab.run(RECORD_PAINTING)
    [hawks] = [plate for plate in guide["plates"] if plate["title"] == "Hawks at the Feeder"]
    [mallard] = [{"species": bird["id"]} for bird in guide["species"] if bird["name"] == "Mallard"]
    for plate, sample in [
        (hawks, "Length: 24–34 cm"),
        (full_plate(guide), "Unresolved: no trait shown here separates them"),
        ({**hawks, "title": "Whole", "bird_ids": [mallard]}, "male shown"),
        ({**hawks, "title": "Pair", "bird_ids": [{**mallard, "plumage": it} for it in [0, 1]]}, "B. Mallard (female)"),
    ]:
        tab.show_plate(guide, plate)
        for layout in ["Print", "Phone"]:
            assert sample in expect_same_text(tab, layout), f"{sample!r} isn't painted"

    # Without its key, a picture has no line about a pair, unless that's unresolved.
    samples = {plate["title"]: plate for plate in guide["plates"]}
    for title, left in [("White Egrets", []), ("Confusing Flycatchers", ["Alder Flycatcher vs. Willow Flycatcher"])]:
        tab.show_plate(guide, {**samples[title], "shows_key": False})
        for layout in ["Print", "Phone"]:
            painted = expect_same_text(tab, layout)
            assert [line for line in painted if " vs. " in line] == left, painted
            tab.click(f"{layout} layout")
            wait_for("the layout", lambda: tab.run(f"document.querySelector('.paper-{layout.lower()}') != null"))
            assert painted == tab.run("[...document.querySelectorAll('.paper tspan')].map(it => it.textContent)")
