#!/usr/bin/env -S python3 -B
"""Fits a hearing to a phone in DejaVu Serif, which is a quarter wider than the page's own fonts."""
import json
import os
import sys

from chromium import Tab

FONT = "'DejaVu Serif'"

# Lists what's wrong with the layout. Text is measured by its own lines, since it can spill out of
# its element.
FIND_FAULTS = """(() => {
  const all = selector => [...document.querySelectorAll(selector)]
  const contents = element => {
    const range = new Range()
    range.selectNodeContents(element)
    return range.getBoundingClientRect()
  }

  const faults = [], page = document.documentElement
  if (page.scrollHeight > innerHeight || page.scrollWidth > innerWidth) faults.push("the page scrolls")
  for (const [parts, frame] of [
    [".controls button", "button"],
    [".demands li, .gauges :is(dt, .pips), .unspent", "aside"],
    [".speech, .bench .ruling, .retort", ".cloth"],
  ]) {
    for (const part of all(parts).filter(it => it.hasChildNodes())) {
      const [inner, outer] = [contents(part), part.closest(frame).getBoundingClientRect()]
      const spill = Math.max(
        outer.left - inner.left, inner.right - outer.right,
        outer.top - inner.top, inner.bottom - outer.bottom,
      )
      if (inner.width && spill > 0) faults.push(`"${part.innerText}" spills by ${Math.ceil(spill)}`)
    }
  }

  return faults
})()"""


def begin(tab, title, is_appeal):
    tab.begin(title, is_appeal)
    tab.run(f"document.documentElement.style.setProperty('--font-sans', {json.dumps(FONT)})")


def expect_fit(tab, windows):
    for width, height in windows:
        tab.resize(width, height)
        tab.settle()
        faults = tab.run(FIND_FAULTS)
        assert not faults, f"at {width}x{height}: {faults}"


def test_read_back_fits_its_button(tab):
    for title in ["The Goat in the Cabbages", "The Missing Moon"]:
        begin(tab, title, is_appeal=True)
        tab.cut_short()
        assert "No keepsake to spend" in tab.text("#read_back") and tab.text(".unspent") == "0 unspent"
        expect_fit(tab, [(844, 390), (667, 375)])


with Tab() as tab:
    if not tab.run(f"""new FontFace("it", "local({FONT})").load().then(() => true, () => false)"""):
        with open(os.environ["SKIP_FILE"], "w") as reason:
            reason.write(f"{FONT} isn't installed")
        sys.exit()

    test_read_back_fits_its_button(tab)
