#!/usr/bin/env -S python3 -B
"""A printout cuts no drawing, row of the table or line of the key between two sheets."""
import base64
import re

from chromium import full_plate, open_site, wait_for

PAPERS = {"Letter": (8.5, 11), "A4": (8.27, 11.69), "Letter, sideways": (11, 8.5)}

READ_STRIPS = """[...document.querySelectorAll(".paper .strip")].map(strip => ({
    breaking: getComputedStyle(strip).breakInside,
    part: strip.closest(".block, .pair-key, header").classList.value,
    pictures: [...strip.querySelectorAll("[role=img]")].map(it => it.ariaLabel),
    texts: [...strip.querySelectorAll("text")].map(it => it.textContent),
}))"""

# A PDF lists the links on each sheet, so a link that covers a strip shows where that was printed.
LINK_STRIPS = """document.querySelectorAll(".paper .strip").forEach((strip, number) => {
    const add = (parent, tag) => parent.appendChild(document.createElementNS(strip.namespaceURI, tag))
    const link = add(strip, "a"), cover = add(link, "rect")
    link.setAttribute("href", `strip:${number}`)
    cover.setAttribute("y", 1)
    cover.setAttribute("width", "100%")
    cover.setAttribute("height", strip.viewBox.baseVal.height - 2)
})"""


def expect_whole_rows(strips, names):
    """What belongs together is in one strip."""
    def rows(part):
        return [strip for strip in strips if part in strip["part"]][1:]  # The first is the heading.

    for letter, name in zip("ABCDEF", names):
        caption = f"{letter}. {name}"
        assert any(name in it["pictures"] and caption in it["texts"] for it in rows("silhouettes")), name
        assert any(f"{name} in flight" in it["pictures"] and caption in it["texts"] for it in rows("flight")), name
        assert all(caption in it["texts"] for it in rows("comparison")), name

    # Each pair has its names and then its verdict.
    assert all(len(it["texts"]) % 2 == 0 for it in rows("pair-key"))
    assert sum(len(it["texts"]) for it in rows("pair-key")) == 2 * 15


def cut_strips(tab, strips, width, height):
    """Prints the plate, and gives the strips that aren't on just one sheet."""
    pdf = base64.b64decode(tab.call("Page.printToPDF", paperWidth=width, paperHeight=height)["data"])
    assert len(re.findall(rb"/Type /Page\b", pdf)) > 1, "the plate should need several sheets"
    return [it["texts"] for number, it in enumerate(strips) if pdf.count(b"/URI (strip:%d)" % number) != 1]


# The Print button changes to the print layout, but the browser's own command doesn't.
for layout in ["Print", "Phone"]:
    with open_site() as (tab, guide):
        plate = full_plate(guide)
        tab.show_plate(guide, plate)
        tab.click(f"{layout} layout")
        wait_for("the layout", lambda: tab.run(f"document.querySelector('.paper-{layout.lower()}') != null"))
        tab.call("Emulation.setEmulatedMedia", media="print")
        strips = tab.run(READ_STRIPS)
        names = {bird["id"]: bird["name"] for bird in guide["species"]}
        expect_whole_rows(strips, [names[it] for it in plate["bird_ids"]])

        # Chromium keeps an SVG whole without being told to, but another browser needn't.
        for strip in strips:
            assert strip["breaking"] == "avoid", f"the browser is free to cut {strip['texts']}"

        tab.run(LINK_STRIPS)
        for paper, size in PAPERS.items():
            assert not (cut := cut_strips(tab, strips, *size)), f"on {paper} paper, these are cut: {cut}"

        assert cut_strips(tab, strips, 8.5, 2), "on paper that's too short for a bird, a cut should be noticed"
