import test_tabs { css, wait }
import ../ghost
import ../steps { headline, refuse_the_book, say_yes, without }

with test_tabs

test "a role that nobody knows or may read is a dead end, until one of the noes is taken back" {
  tab = without("Tom")
  tab.click("No, nor anyone else")
  refuse_the_book(tab)
  expect headline(tab) == "There's no way through yet."
  expect tab.is_visible("Nobody is left to play Sergeant Doyle, who is needed in scene 2.")
  expect tab.count(css(".obstacles li")) == 12

  tab.click(css(`.obstacles [aria-label="Take back: Lachie doesn't know Sergeant Doyle"]`))
  expect headline(tab) == "Does Lachie know the part of Sergeant Doyle?"
}

test "a role that's only in optional scenes is cut, and insisting on them is what's blamed" {
  tab = without("Tom")
  say_yes(tab, 1)
  tab.click("No, nor anyone else")
  wait(1s)
  while tab.count(css(".replies")) > 0 { say_yes(tab, 1) }
  expect tab.count(css(".cuts li")) == 2

  tab.click("Try to keep The Billabong")
  refuse_the_book(tab)
  expect tab.is_visible("Nobody is left to play Swagman, who is needed in scene 3.")
  expect tab.texts(css(".obstacles li")).last() == "Keep 8. The Billabong"
  expect not tab.has_text(css(".obstacles"), "Sergeant Doyle")
  expect tab.has_text(css(".answers"), "Wen knows Sergeant Doyle")
  expect not tab.has_text(css(".answers"), "Swagman")
}

test "each answer is shown once, and all of them can still be forgotten" {
  tab = ghost.without_cy(ghost.play())
  ghost.reply(tab, "Ann", "No")
  ghost.reply(tab, "Bob", "No")
  for name in ["Ann", "Bob"] { ghost.reply_on_reading(tab, name, "No") }

  expect headline(tab) == "There's no way through yet."
  expect tab.texts(css(".obstacles li")) == [
    "Ann doesn't know Ghost",
    "Bob doesn't know Ghost",
    "Ann may not read Ghost from the book",
    "Bob may not read Ghost from the book",
  ]
  expect tab.count(css(".answers li")) == 0
  tab.click("Forget it all")
  expect headline(tab) == "Does Ann know the part of Ghost?"
}

test "with too few people left, it says so without asking anything" {
  tab = without("Tom")
  for name in ["Dev", "Wen", "Priya"] {
    tab.click("Someone else too")
    tab.click(css("[role=menuitem]", text: name))
  }

  expect tab.is_visible("None of your answers is in the way.")
  expect tab.texts(css(".why")) == [
    "Around scene 2, Nell Quill, Mrs Tuckett, Dot and Sergeant Doyle are all on stage or changing at once, and only Lachie, Kirra and Marg could take them.",
  ]
}
