// The verdict may scroll down, but never sideways.
import test_tabs { css }
import ../helpers/measuring { contains, phones }
import ../helpers/starting { Screen, begin_hearing }
import ../helpers/steering { play_line }

with test_tabs

test "a verdict's underlines and notes fit each screen, with each note under its ruling" {
  set_time_limit(5m)
  line = each("when fish wear boots!", "when the river runs dry!")
  tab = begin_hearing(:goat, :first, :untimed, phone: phones[0])
  row = play_line(tab, :goat, :first, "You shall have my goat {line}", "")
  for screen in phones[..] + [Screen { width: 1280, height: 600 }] {
    tab.resize(screen.width, screen.height)
    expect not tab.overflows_horizontally(css("html"))
    paper = tab.bounding_box(css(".minutes"))
    expect tab.bounding_boxes(css("u, .miss")).all(box => contains(paper, box))

    (ruling, note) = (tab.bounding_box(css("{row} .ruling")), tab.bounding_box(css("{row} .miss")))
    expect note.x == ruling.x and note.y >= ruling.y + ruling.height
    expect not note.overlaps(tab.bounding_box(css("{row} u")))
  }
}
