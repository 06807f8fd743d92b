import test_tabs { becomes_true, css, wait }
import ../helpers { board, load, open_game, text_of, wait_for }

with test_tabs

test "with a full roof and no other news, two announcements take turns" {
  set_time_limit(5m)
  tab = open_game()
  tab.resize(390, 440)
  board(tab)
  wait_for(tab, ".advice", "Too light. Linger here!")
  tab.key_down("space")
  expect becomes_true(90s, () => tab.count(css(`.track i[style*="left: 100%"]`)) == 3)
  expect load(tab) == 100

  var heard = List<Text>()
  for _ in 0..4 {
    wait(8s)
    heard.push(text_of(tab, ".notice"))
  }

  full = "“The upper deck is now full. Further hail should wait for the next cabin.”"
  low = "“This cabin is now calling at street level.”"
  expect heard == [full, low, full, low] or heard == [low, full, low, full]
}
