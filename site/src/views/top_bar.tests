import test_tabs { BoundingBox, BrowserTab, css, wait }
import ../helpers { board, open_game, text_of }
import ../picture/camera { Camera }

with test_tabs

fn has_chalk_in(tab: BrowserTab, area: BoundingBox) -> Bool {
  for down in [0.25, 0.5, 0.75] {
    for across in 0..area.width.to_int_clamped() by 4 {
      pixel = tab.color_at(css("#race"), area.x + F64(across), area.y + down * area.height)
      if pixel.a > 0 { return true }
    }
  }

  false
}

// A test can't read a style sheet, so a solid background counts only if it's in the markup.
const bare_slate = `.top-bar [style*="background-color: rgb(29, 38, 41)"]`

fn is_on_bare_slate(tab: BrowserTab, words: Str) -> Bool {
  tab.count(css(bare_slate), showing: words) > 0
}

test "on a phone, no line of the cloud runs through the words at the top" {
  set_time_limit(120s)
  (width, height) = each((640, 360), (390, 800))
  tab = open_game()
  tab.resize(width, height)
  board(tab)
  wait(4s)
  expect text_of(tab, ".clock") == "0:04.0"
  for part in [".place", ".clock", ".dignity", ".route-map"] {
    expect is_on_bare_slate(tab, text_of(tab, part))
      or not has_chalk_in(tab, tab.bounding_box(css(part)))
  }
}

test "in any window, every word at the top is on bare slate, which stops short of the cables" {
  set_time_limit(120s)
  tab = open_game()
  board(tab, position: 2)
  for (long, short) in [(568, 320), (640, 360), (844, 390), (900, 500), (1366, 860)] {
    for (width, height) in [(long, short), (short, long)] {
      tab.resize(width, height)
      expect tab.texts(css(bare_slate)).join(" ") == text_of(tab, ".top-bar")
      expect not tab.overflows_horizontally(css(bare_slate))

      seen = Camera(0.0, F64(width), F64(height))
      expect tab.bounding_boxes(css(bare_slate))
        .all(it => it.y + it.height < -seen.top * seen.scale)
    }
  }
}
