// The page as a whole: how it opens, and how it fits a screen.
import test_tabs { BoundingBox, BrowserTab, css, wait }
import ./helpers { begin_walk, color_of, drag, figure, open_page, play_alone, shows_burr, top_burr }
import ./rules/plane { vec }
import ./rules/stalks

with test_tabs

test "the page opens on a blue sleeve with three burrs on it" {
  tab = open_page()
  wool = color_of(tab, vec(520.0, 390.0))
  expect wool.b > wool.g > wool.r
  expect shows_burr(tab, top_burr) and shows_burr(tab, stalks.places[0])
  expect figure(tab, "stuck") == 3
}

test "on a phone, the stage and the lens are both in sight, and the burrs are where they were" {
  tab = open_page()
  tab.resize(390, 800)
  wait(200ms)
  expect not tab.overflows_horizontally(css("html"))
  lens = tab.bounding_box(css("#lens"))
  expect lens.y + lens.height <= 800.0
  drag(tab, top_burr, vec(0.0, -200.0))
  expect figure(tab, "stuck") == 2
}

fn foot_of(box: BoundingBox) -> F64 { box.y + box.height }

fn widened(box: BoundingBox, by: F64) -> BoundingBox {
  BoundingBox {
    x: box.x - by,
    y: box.y - by,
    width: box.width + 2.0 * by,
    height: box.height + 2.0 * by,
  }
}

// At each size these parts show whole, without scrolling or overlapping, and the buttons have room.
fn expect_room(tab: BrowserTab, parts: Str) {
  for (width, height) in [(1366, 768), (768, 1024), (800, 390), (390, 800)] {
    tab.resize(width, height)
    expect not tab.overflows_horizontally(css("html"))
    boxes = tab.bounding_boxes(css("{parts}, .controls button, #lens"))
    for index, box in boxes {
      expect box.x >= 0.0 and box.x + box.width <= F64(width)
      expect box.y >= 0.0 and foot_of(box) <= F64(height)
      expect boxes[..index].all(other => not other.overlaps(box))
    }

    controls = tab.bounding_boxes(css(".controls button"))
    for index, box in controls {
      expect controls[..index].all(other => not other.overlaps(widened(box, 4.0)))
    }

    [above, buttons] = tab.bounding_boxes(css("footer > *")) else panic("the footer has two rows")
    expect buttons.y - foot_of(above) >= 8.0
    expect foot_of(tab.bounding_box(css("footer"))) - foot_of(buttons) >= 8.0
  }
}

test "free play, a walk and its result each fit a laptop, a tablet and a phone either way up" {
  set_time_limit(240s)

  // The buttons are larger on a touch screen.
  tab = open_page(has_touch: each(false, true))
  expect_room(tab, "#stage, .hint")
  begin_walk(tab, :thicket)
  expect_room(tab, "#stage, .way, .journey dl div")
  play_alone(tab, :gap, "s")
  expect_room(tab, ".outcome, .way, .journey dl div")
}
