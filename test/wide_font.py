#!/usr/bin/env -S python3 -B
"""Fits a hearing to a phone in DejaVu Serif, which is a quarter wider than the page's own fonts."""
import json
import os
import pathlib
import sys

from chromium import Tab

FONT = "'DejaVu Serif'"

# The last is the narrowest window that hasn't a phone's layout.
WINDOWS = [(844, 390), (667, 375), (390, 700), (360, 640), (640, 304), (568, 320), (832, 900)]

# Lists what's wrong with the layout. Text is measured by its own lines, since it can spill out of
# its element.
FIND_FAULTS = """(() => {
  const all = selector => [...document.querySelectorAll(selector)]
  const contents = element => {
    const range = new Range()
    range.selectNodeContents(element)
    return range.getBoundingClientRect()
  }

  const faults = [], page = document.documentElement
  if (page.scrollHeight > innerHeight || page.scrollWidth > innerWidth) faults.push("the page scrolls")
  for (const [parts, frame] of [
    [".controls button", "button"],
    [".demands li, .gauges :is(dt, .pips), .unspent", "aside"],
    [".speech, .bench .ruling, .retort", ".cloth"],
  ]) {
    for (const part of all(parts).filter(it => it.hasChildNodes())) {
      const [inner, outer] = [contents(part), part.closest(frame).getBoundingClientRect()]
      const spill = Math.max(
        outer.left - inner.left, inner.right - outer.right,
        outer.top - inner.top, inner.bottom - outer.bottom,
      )
      if (inner.width && spill > 0) faults.push(`"${part.innerText}" spills by ${Math.ceil(spill)}`)
    }
  }

  return faults
})()"""


def begin(tab, title, is_appeal):
    tab.begin(title, is_appeal)
    tab.run(f"document.documentElement.style.setProperty('--font-sans', {json.dumps(FONT)})")


def expect_fit(tab, windows):
    for width, height in windows:
        tab.resize(width, height)
        tab.settle()
        faults = tab.run(FIND_FAULTS)
        assert not faults, f"at {width}x{height}: {faults}"


def test_read_back_fits_its_button(tab):
    for title in ["The Goat in the Cabbages", "The Missing Moon"]:
        begin(tab, title, is_appeal=True)
        tab.cut_short()
        assert "No keepsake to spend" in tab.text("#read_back") and tab.text(".unspent") == "0 unspent"
        expect_fit(tab, [(844, 390), (667, 375)])


def concessions_in_the_answer_key():
    keys = pathlib.Path("site/src/disputes/rulings").glob("**/*.txt")
    sections = [section.splitlines() for key in keys for section in key.read_text().split("\n\n")]
    kinds = ("promise |", "admission |", "compliment |")
    return [line.strip() for lines in sections if lines[0].startswith(kinds) for line in lines[1:]]


def catch_or_stop(tab, concessions):
    """Cuts the speech at its concession, or as soon as it can't come to one."""
    while tab.is_rival_speaking():
        _, has_begun, said = tab.text(".said").replace("?", "!").rpartition("! ")
        is_hopeless = has_begun and not any(it.startswith(said) for it in concessions)
        is_in_preface = said.startswith("Forget")
        tab.click("Interrupt!" if said in concessions or is_hopeless and not is_in_preface else "Next word")


def test_every_line_fits(tab):
    concessions, forecasts = concessions_in_the_answer_key(), set()
    for title in ["Goat", "Teapot", "Bell", "Moon"]:
        for is_appeal in [False, True]:
            begin(tab, title, is_appeal)
            while not tab.is_over_after_heron():
                expect_fit(tab, WINDOWS)
                catch_or_stop(tab, concessions)
                expect_fit(tab, WINDOWS)
                if tab.count(".choices"):
                    forecasts.update(tab.text(f"#{it} small") for it in ["prod", "flatter", "read_back"])
                    tab.wait_for("#prod:enabled")
                    tab.click("Read back" if tab.count("#read_back:enabled") else "Flatter")

    # There are five moves, for him and for her, and "No keepsake to spend".
    assert len(forecasts) == 11, forecasts


with Tab() as tab:
    if not tab.run(f"""new FontFace("it", "local({FONT})").load().then(() => true, () => false)"""):
        with open(os.environ["SKIP_FILE"], "w") as reason:
            reason.write(f"{FONT} isn't installed")
        sys.exit()

    test_every_line_fits(tab)
    test_read_back_fits_its_button(tab)
