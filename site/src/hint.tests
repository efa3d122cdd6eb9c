import test_tabs { css, wait }
import ./helpers { open_page, press_and_wait }

with test_tabs

test "doing what each hint says leads to the next" {
  set_time_limit(120s)
  tab = open_page()
  for (hint, button) in [
    ("Throw one.", "Throw"),
    ("Press it in.", "Press"),
    ("Pull it straight off.", "Pull straight"),
    ("Now roll one off.", "Roll off"),
  ] {
    expect tab.texts(css(".hint strong")) == [hint]
    tab.click(button)
    wait(3s)
  }

  expect tab.texts(css(".hint strong")) == ["Make a clump."]
  expect tab.name_of(css(".pips")) == "4 of 5 things tried"
  for _ in 0..10 { press_and_wait(tab, "t", 500ms) }

  expect tab.texts(css(".hint strong")) == ["That's the knack."]
  expect tab.has_text(css(".hint"), "Now try Walk home.")
  expect tab.count(css(".pips .done")) == 5
}
