#!/usr/bin/env -S python3 -B
"""Reads the slate's gauges from the screen's pixels, as a player does."""
from chromium import Tab

# Draws each gauge with ● for a pip whose middle stands out from the paper, ○ for an empty outline,
# and ? for anything else. In the usual colors, a drop of oil has a contrast of 2.7 with the paper,
# and an outline has a little less.
READ_GAUGES = """async picture => {
  const bytes = Uint8Array.from(atob(picture), it => it.charCodeAt(0))
  const bitmap = await createImageBitmap(new Blob([bytes]))
  const pen = new OffscreenCanvas(bitmap.width, bitmap.height).getContext("2d")
  pen.drawImage(bitmap, 0, 0)
  const light = (x, y) => {
    const [r, g, b] = [...pen.getImageData(x, y, 1, 1).data].map(it => (it / 255) ** 2.2)
    return 0.05 + 0.2126 * r + 0.7152 * g + 0.0722 * b
  }

  return [...document.querySelectorAll(".pips")].map(pips => [...pips.children].map(pip => {
    const box = pip.getBoundingClientRect(), [x, y] = [box.x + box.width / 2, box.y + box.height / 2]
    const paper = light(x, box.top - 2)
    const contrast = y => Math.max(light(x, y) / paper, paper / light(x, y))
    if (contrast(y) >= 2.5) return "●"
    const has_outline = [1, 2, 3, 4, 5, 6, 7].some(down => contrast(y + down) >= 1.5)
    return contrast(y) < 1.2 && has_outline ? "○" : "?"
  }).join(""))
}"""


def gauges(tab):
    tab.settle()
    picture = tab.send("Page.captureScreenshot", optimizeForSpeed=True)["data"]
    return tab.run(f"({READ_GAUGES})('{picture}')")


def expect_gauges(tab, expected, colors):
    seen = gauges(tab)
    assert seen == expected, f"in {colors} colors the slate shows {seen}, and not {expected}"


def set_colors(tab, colors):
    tab.set_media(
        forced_colors="none" if colors == "usual" else "active",
        prefers_color_scheme="dark" if colors == "dark" else "light",
        prefers_reduced_motion="reduce",
    )


def test_the_teapots_lamp_runs_down(tab, colors):
    tab.begin("The Borrowed Teapot")
    tab.let_finish()
    tab.let_finish()
    expect_gauges(tab, ["●●●●●●●●●●○○", "○○○○", "●○"], colors)
    tab.cut_short()
    expect_gauges(tab, ["●●●●●●●●●○○○", "●○○○", "●○"], colors)


def test_every_gauge_shows_what_a_screen_reader_is_told(tab, colors):
    # Between them, these empty the lamp, and fill the temper and the black marks.
    for is_appeal, hear in [(False, tab.cut_short), (False, tab.let_finish), (True, tab.cut_short)]:
        tab.begin("The Missing Moon" if is_appeal else "The Midnight Bell", is_appeal)
        while not tab.is_over_after_heron():
            hear()
            labels = tab.run('[...document.querySelectorAll(".pips")].map(it => it.ariaLabel)')
            levels = [map(int, label.split(" of ")) for label in labels]
            expect_gauges(tab, ["●" * level + "○" * (most - level) for level, most in levels], colors)


with Tab() as tab:
    for colors in ["usual", "dark", "light"]:
        set_colors(tab, colors)
        for width, height in [(360, 640), (1280, 800)]:
            tab.resize(width, height)
            test_every_gauge_shows_what_a_screen_reader_is_told(tab, colors)
            test_the_teapots_lamp_runs_down(tab, colors)
