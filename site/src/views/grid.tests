import test_tabs { css }
import ../clicking { choose }
import ../reading { chosen_pair }
import ../samples { inbred_line, long_names }
import ../storing { open_with }

with test_tabs

test "the grid says that it scrolls just when it's too wide" {
  set_time_limit(120s)
  (added, width, is_too_wide) =
    each((0, 1400, false), (0, 360, true), (16, 1400, true), (16, 360, true), (4, 1400, false))
  tab = open_with(inbred_line(added))
  tab.resize(width, 800)
  expect tab.overflows_horizontally(css(".scroller")) == is_too_wide
  expect (tab.bounding_box(css(".scroll-hint")).height > 0.0) == is_too_wide
}

test "no names overlap along the grid's edges, or run into its squares" {
  set_time_limit(120s)
  tab = open_with(long_names("W"))
  names = tab.bounding_boxes(css(".crossings th span"))
  corner = tab.bounding_box(css("tbody tr:first-child .itself"))
  expect names.size == 64
  for at, name in names {
    expect not names[..at].any(other => other.overlaps(name))
    expect name.x + name.width <= corner.x or name.y + name.height <= corner.y
  }
}

test "the arrow keys keep the chosen square clear of the names, as the grid scrolls" {
  set_time_limit(120s)
  tab = open_with(inbred_line(16))
  tab.resize(360, 800)
  choose(tab, "Denkyem", "S16")
  for _ in 0..12 {
    tab.press("left")
    expect not tab.bounding_box(css(".cell:focus"))
      .overlaps(tab.bounding_box(css("tbody th.chosen")))
  }

  expect chosen_pair(tab) == "Denkyem × S4"
}
