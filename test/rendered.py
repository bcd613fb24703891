#!/usr/bin/env python3
"""Has a browser lay out charts, and checks what the SVG's source can't show."""
import html
import itertools
import json
import os
import re
import shutil
import subprocess
import sys
from pathlib import Path


def run(*command, **options):
    return subprocess.run(command, capture_output=True, encoding="utf-8", timeout=300, **options)


if not (shutil.which("chromium") and shutil.which("fc-list") and run("fc-list", "Liberation Sans").stdout):
    Path(os.environ["SKIP_FILE"]).write_text("Chromium or the font Liberation Sans isn't installed")
    sys.exit()


def chart(rows, options="", last_column="name"):
    survey = f"distance_m,ground_m,trees_m,{last_column}\n" + "\n".join(rows)
    ran = run(os.environ["PROGRAM"], "-", "--mhz", "5800", *options.split(), input=survey)
    assert ran.stdout.endswith("</svg>\n"), ran.stderr
    return ran.stdout


def two_ridges(name, options=""):
    rows = [f"0,0,0,{name}", f"200,9,0,{name}", "400,0,0,", "570,8,0,", f"1000,0,0,{name}"]
    return chart(rows, options)


def route(name, options=""):
    """Has relays that stand close together, far from A."""
    rows = [(0, 0), (12000, 5000), (12020, 5003), (12040, 5000), (12500, 0)]
    page = chart([f"{at},{ground},0,{name}" for at, ground in rows], f"--relays 3 {options}")
    assert ">R1<" in page
    return page


def roofs(options=""):
    """Is unconfirmed, with a roof at each end, which makes the longest advice."""
    page = chart(["0,0,0,88.888", "500,0,0,50", "1000,0,0,88.888"], options, "roof_m")
    assert ">UNCONFIRMED<" in page
    return page


def measure(charts, function):
    """What a JavaScript function returns for each chart's svg element."""
    page = Path("charts.html").resolve()
    page.write_text(
        f"""<meta charset=utf-8><style>text {{ font-family: "Liberation Sans" !important }}</style>
        {"".join(charts)}<script>
        document.body.textContent = JSON.stringify([...document.querySelectorAll("svg")].map({function}))
        </script>""",
        encoding="utf-8",
    )
    flags = "--headless --no-sandbox --disable-gpu --disable-background-networking --dump-dom"
    ran = run("chromium", *flags.split(), f"--user-data-dir={page.parent}/browser", page.as_uri())
    assert ran.returncode == 0, ran.stderr
    results = json.loads(html.unescape(re.search("<body>(.*)</body>", ran.stdout, re.S)[1]))
    assert len(results) == len(charts)
    return results


def check_lettering(charts):
    faults = []
    boxes = """svg => [...svg.querySelectorAll("text")].map(text => {
        const page = svg.getBoundingClientRect(), box = text.getBoundingClientRect()
        return { words: text.textContent, fits: page.left <= box.left && box.right <= page.right, ...box.toJSON() }
    })"""
    for texts in measure(charts, boxes):
        faults += [f"off the page: {text['words']}" for text in texts if not text["fits"]]
        for a, b in itertools.combinations(texts, 2):
            # Two figures read as one unless there's about a space between them.
            across = a["left"] < b["right"] + 3 and b["left"] < a["right"] + 3
            if across and a["top"] < b["bottom"] and b["top"] < a["bottom"]:
                faults.append(f"{a['words']} runs into {b['words']}")

    assert not faults, f"{len(faults)} faults:\n" + "\n".join(faults[:10])


# Names in capitals, and sections of ten feet.
check_lettering([two_ridges("MOHARE DANDA COMMUNITY WOODLAND", "--section 3.048 --max-sections 10")])

# The longest name in each character, and axes with short and long figures.
names = ['"' + (chr(code) * 33).replace('"', '""') + '"' for code in range(33, 127)]
check_lettering(
    [two_ridges(name) for name in names]
    + [
        two_ridges("", f"--section {section} --max-sections {count}")
        for section in [0.305, 1.25, 2.5, 3, 3.048, 12.192]
        for count in [1, 4, 5, 6, 9, 10, 11, 20, 50, 100]
    ]
)

check_lettering([route("W" * 33, options) for options in ["--stock 100", "--max-sections 1"]])

long_figures = "--section 9.999 --max-sections 100 --fresnel 100 --margin 888.888"
check_lettering([roofs(), roofs(long_figures)])


def poplars(options):
    """Has dozens of ridges, whose badges crowd the chart of pairs."""
    return chart([f"{at * 10},{at % 2 * (50 + at * (96 - at) / 50)},0," for at in range(97)], options)


def check_pair_badges(charts):
    """No badge on the chart of pairs reaches any lettering but its own number."""
    covered = """svg => [...svg.querySelectorAll("[id^=trade-ridges] circle")].flatMap(badge => {
        const disc = badge.getBoundingClientRect(), x = disc.x + disc.width / 2, y = disc.y + disc.height / 2
        return [...svg.querySelectorAll("text")].filter(text => {
            const box = text.getBoundingClientRect()
            const apart = Math.hypot(Math.max(box.left - x, x - box.right, 0), Math.max(box.top - y, y - box.bottom, 0))
            return text != badge.nextElementSibling && apart < disc.width / 2
        }).map(text => text.textContent)
    })"""
    assert all("trade-ridges'>\n<circle" in page for page in charts)
    faults = [words for texts in measure(charts, covered) for words in texts]
    assert not faults, f"badges cover {faults}"


sizes = [f"--max-sections {count}" for count in [1, 6, 14, 20, 60, 100]]
check_pair_badges([poplars(size) for size in sizes] + [two_ridges("", size) for size in sizes])


def check_colours(charts):
    paints = """svg => [...svg.querySelectorAll("[class]:not(text, [class=''])")].map(shape => {
        const { fill, fillOpacity, stroke } = getComputedStyle(shape)
        return [shape.getAttribute("class"), [fill, fillOpacity, stroke]]
    })"""
    paint = {kind: tuple(look) for shapes in measure(charts, paints) for kind, look in shapes}
    for kind, (fill, _, stroke) in paint.items():
        assert fill != "rgb(0, 0, 0)" and (fill, stroke) != ("none", "none"), f"{kind} has no style"

    # Whatever a key tells apart looks different.
    marks = "clear unconfirmed out-of-stock obstructs-neighbour obstructed chosen"
    for key in ["ground trees building zone required intrusion", marks]:
        assert len({paint[kind] for kind in key.split()}) == len(key.split()), key

    # Green is for go, and red for stop.
    for kind, strongest in [("clear", 1), ("unconfirmed", 0), ("blocked", 0), ("intrusion", 0)]:
        channels = [int(channel) for channel in re.findall(r"\d+", paint[kind][0])]
        assert channels.index(max(channels)) == strongest, kind

    # The land shows through the zone.
    assert all(0 < float(paint[kind][1]) < 0.5 for kind in ["zone", "required"])


check_colours([two_ridges("", options) for options in ["", "--max-gap 500", "--max-gap 500 --stock 4"]] + [route(""), roofs()])
