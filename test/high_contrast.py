#!/usr/bin/env -S python3 -B
"""Reads the built page off the screen with the browser's forced colors on, dark and light."""
import os
import sys

from chromium import open_tab

# These are WCAG's least contrasts.
FOR_TEXT, FOR_MARKS = 4.5, 3

SAVE_KEY = "ducklings-farm"

faults = []


def expect(what, found, wanted):
    if found != wanted:
        faults.append(f"{what}: found {found}, and wanted {wanted}")


def luminance(color):
    shares = [part / 255 for part in color]
    r, g, b = [it / 12.92 if it <= 0.04045 else ((it + 0.055) / 1.055) ** 2.4 for it in shares]
    return 0.2126 * r + 0.7152 * g + 0.0722 * b


def contrast(one, other):
    darker, lighter = sorted([luminance(one), luminance(other)])
    return (lighter + 0.05) / (darker + 0.05)


def paper(shot, box, inset=0):
    return shot.colors(box, inset).most_common(1)[0][0]


def is_legible(shot, box):
    behind = paper(shot, box)
    return any(contrast(color, behind) >= FOR_TEXT for color in shot.colors(box))


def stands_out(shot, box, inset=0):
    """Whether some of the box contrasts with the page, whose color is in the window's corner."""
    return any(contrast(color, shot.at(0, 0)) >= FOR_MARKS for color in shot.colors(box, inset))


def open_farm(tab, farm):
    tab.run("(key, farm) => localStorage.setItem(key, JSON.stringify(farm))", SAVE_KEY, farm)
    tab.load()


def play(tab, days):
    tab.press("Start the season", "Pause", *["Skip to evening"] * days)


def open_harvest(tab, grams):
    """One plant bears the whole harvest, and the first duck's scores are 2, 3 and 5."""
    open_farm(tab, {"seed": 7})
    play(tab, 30)
    tab.press("To the harvest")
    farm = tab.run("key => JSON.parse(localStorage.getItem(key))", SAVE_KEY)
    for i, plot in enumerate(farm["season"]["field"]["plots"]):
        plot["rice"] = {"age": 29, "promise": grams if i == 0 else 0}
    farm["season"]["flock"][0]["genes"].update(appetite=2, gentleness=3, growth=5)
    open_farm(tab, farm)


def read_timeline(tab, look):
    open_farm(tab, {"seed": 7})
    shot = tab.screenshot()
    swatches = zip(tab.find(".legend i"), tab.find(".legend li"))
    key = {shot.middle(swatch): entry["name"] for swatch, entry in swatches}
    rice, risks, ducks = [
        [key.get(shot.middle(day)) for day in tab.find(f"#dates-low .day i:nth-child({row})")]
        for row in [1, 2, 3]
    ]

    def first_days(row):
        return {name: row.index(name) + 1 for name in row}

    stages = {"Seedlings": 1, "Young rice": 6, "Tall rice": 12, "Green grain": 18, "Ripe grain": 23}
    sizes = {"egg": 1, "hatchling": 2, "duckling": 6, "youngster": 12, "grown duck": 19}
    expect(f"{look}: the stages", first_days(rice), stages)
    expect(f"{look}: the sizes", first_days(ducks), sizes)
    risky = [i + 1 for i, name in enumerate(risks) if name == "ducks could harm the rice"]
    expect(f"{look}: the risky days", risky, list(range(18, 31)))


def read_chosen_brood(tab, look):
    open_farm(tab, {"seed": 7})
    play(tab, 0)
    tab.press("Red brood")
    shot = tab.screenshot()
    words, size = tab.find("[aria-label='Red brood'] span:last-child, #sizes-red")
    name = {**words, "bottom": size["top"]}
    expect(f"{look}: the chosen brood's name is legible", is_legible(shot, name), True)
    papers = [paper(shot, button) for button in tab.find(".call-bar [aria-pressed]")]
    are_marked = [contrast(color, shot.at(0, 0)) >= FOR_MARKS for color in papers]
    expect(f"{look}: the marked buttons", are_marked, [False, False, False, False, True])


def read_harvest(tab, look):
    for grams, earned in [(32_500, 0), (60_000, 1), (96_000, 3)]:
        open_harvest(tab, grams)
        shot = tab.screenshot()
        sheaves = [stands_out(shot, sheaf, inset=8) for sheaf in tab.find(".sheaves > span")]
        expect(f"{look}: the sheaves for {grams} g", sheaves, [i < earned for i in range(3)])

    scores = []
    for column in [4, 5, 6]:
        pips = tab.find(f".breeders tbody tr:first-of-type td:nth-child({column}) i")
        filled = sum(contrast(shot.middle(pip), shot.at(0, 0)) >= FOR_MARKS for pip in pips)
        scores.append(f"{filled} of {sum(stands_out(shot, pip) for pip in pips)}")
    expect(f"{look}: a duck's scores", scores, ["2 of 5", "3 of 5", "5 of 5"])


# The words that show, in a dialog if one is open.
FIND_WORDS = """() => {
    const top = document.querySelector(':modal') ?? document.body
    const texts = document.createTreeWalker(top, NodeFilter.SHOW_TEXT), found = []
    while (texts.nextNode()) {
        const text = texts.currentNode, range = new Range()
        if (!/\\w/.test(text.data) || text.parentElement.closest('.sr-only')) continue
        range.selectNode(text)
        const box = range.getClientRects()[0]
        if (box?.bottom <= top.getBoundingClientRect().bottom) {
            found.push({ ...box.toJSON(), name: text.data })
        }
    }
    return found
}"""

# A mark is an empty element that says something by its background. Its family is the marks that
# it could be taken for, which for a slider's band is none, since the slider hides its middle.
# They're kept, to be found again once their backgrounds have been replaced.
NOTE_MARKS = """() => {
    window.marks = [...(document.querySelector(':modal') ?? document).querySelectorAll(':empty')]
        .filter(it => it.matches('i, span, div') && it.offsetWidth > 0)
        .map(it => [it, getComputedStyle(it)])
        .map(([it, style]) => [it, style.backgroundColor + ' ' + style.backgroundImage])
        .filter(([_, paint]) => paint != 'rgba(0, 0, 0, 0) none')
}"""
FIND_MARKS = """() => window.marks.map(([it, paint]) => ({
    ...it.getBoundingClientRect().toJSON(),
    paint,
    name: it.className || it.parentElement.className,
    family: it.matches('.gauge *') ? paint : it.tagName,
}))"""


def read_everything(tab, look, scheme):
    """Whatever the ordinary look shows has to stand out, and to differ from what it did there."""
    tab.set_colors(scheme, is_forced=False)
    tab.run(NOTE_MARKS)
    tab.set_colors(scheme, is_forced=True)
    shot, words, marks = tab.screenshot(), tab.run(FIND_WORDS), tab.run(FIND_MARKS)
    assert len(words) > 10
    expect(f"{look}: illegible words", [it["name"] for it in words if not is_legible(shot, it)], [])

    # A band's top is clear of its slider.
    tops = [{**it, "bottom": it["top"] + 3} for it in marks]
    expect(f"{look}: faint marks", sorted({it["name"] for it in tops if not stands_out(shot, it)}), [])
    paints = {}
    for mark in marks:
        paints.setdefault((mark["family"], shot.middle(mark)), {})[mark["paint"]] = mark["name"]
    alike = [sorted(set(names.values())) for names in paints.values() if len(names) > 1]
    expect(f"{look}: marks that look alike", alike, [])

    if not tab.find(":modal"):
        pressed = tab.find("[aria-pressed=true]")
        plain = [it["name"] for it in pressed if paper(shot, it) == shot.at(0, 0)]
        expect(f"{look}: pressed buttons that look plain", plain, [])


def read_every_screen(tab, look, scheme):
    winter = {"kind": "ordinary", "harvest": 1500, "food": 500}
    open_farm(tab, {"seed": 7, "kind": "dry", "granary": [winter]})
    for screen, buttons in [
        ("planner", ["Buy a net for the high terrace"]),
        ("book", ["Farm book"]),
        ("first morning", ["Close", "Start the season", "Pause", "Blue brood"]),
        ("raid", ["Skip to evening"] * 20 + ["Whole flock", "Pip"]),
        ("guide", ["How to play"]),
        ("harvest", ["Close"] + ["Skip to evening"] * 10 + ["To the harvest", "Keep Pip"]),
    ]:
        tab.press(*buttons)
        read_everything(tab, f"{look}, {screen}", scheme)


with open_tab(os.environ["SITE"]) as tab:
    for scheme in ["dark", "light"]:
        tab.resize(1280, 900)
        tab.set_colors(scheme, is_forced=True)
        for read in [read_timeline, read_chosen_brood, read_harvest]:
            read(tab, scheme)
        for width, height in [(1280, 1200), (390, 2400)]:
            tab.resize(width, height)
            read_every_screen(tab, f"{scheme}, {width} wide", scheme)

sys.exit("\n".join(faults) or 0)
