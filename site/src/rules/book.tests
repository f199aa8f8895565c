import ./night { Cover, Decision, Knowledge }
import ./play { Scene }
import ./sample
import ./sketch { actor, role, scene }

fn yes_to(scenes: [SceneId]) -> Knowledge { :by_scene(Map.of(scenes, scene => (scene, true))) }

test "a book keeps all that was said about its own play" {
  play = sample.play()
  cover = Cover { actor: actor(play, "Wen"), role: role(play, "Dot") }
  night = Night {
    out: Set.of([actor(play, "Kirra")]),
    knows: Map.of_pairs([(cover, yes_to([scene(play, "Dot's Proposal")]))]),
    splits: Map.of_pairs([(cover.role, true)]),
    kept: Set.of([scene(play, "The Billabong")]),
    is_settled: true,
  }

  expect Book(play, night).night == night
}

test "a stored answer doesn't come to be about a scene that's added later" {
  var play = sample.play()
  cover = Cover { actor: actor(play, "Wen"), role: role(play, "Dot") }
  proposal = scene(play, "Dot's Proposal")
  var later = copy play
  encore = later.add_scene(play.scene(proposal) else panic("no such scene"))
  night = Night { knows: Map.of_pairs([(cover, yes_to([proposal, encore]))]) }

  var book = Book(play, night)
  book.change_play(it => it = copy later)
  expect book.night.knows[cover] == yes_to([proposal])
}

test "a remark about something that another tab has removed is dropped" {
  var book = Book(sample.play(), Night {})
  (wen, dot) = (actor(book.play, "Wen"), role(book.play, "Dot"))
  book.hear(:is_out(actor(book.play, "Kirra")))
  book.change_play(play => play.remove_actor(wen))
  book.change_play(play => play.remove_role(dot))

  before = copy book
  book.hear(:is_out(wen))
  book.hear(:answer(:knows(Cover { actor: wen, role: dot }), true))
  book.hear(:answer(:may_split(dot), true))
  book.hear(:nobody_else(dot))
  expect book == before
}

test "an answer about reading is taken back by itself, and lasts until everyone is back" {
  var book = Book(sample.play(), Night {})
  (tom, doyle) = (actor(book.play, "Tom"), role(book.play, "Sergeant Doyle"))
  cover = Cover { actor: actor(book.play, "Wen"), role: doyle }
  book.hear(:is_out(tom))
  book.hear(:answer(:knows(cover), false))
  book.hear(:answer(:may_read(cover), true))
  expect book.night.decisions() == [:knowledge(cover), :reading(cover)]

  (remark, left) = each<(Remark, Decision)>(
    (:take_back(:knowledge(cover)), :reading(cover)),
    (:take_back(:reading(cover)), :knowledge(cover)),
    (:is_back(tom), :knowledge(cover)),
    (:new_night, :knowledge(cover)),
  )

  book.hear(remark)
  expect book.night.decisions() == [left]
}

fn without_tom() -> Book {
  play = sample.play()
  Book(play, Night { out: Set.of([actor(play, "Tom")]) })
}

test "a cut replaces the keeping of that scene alone, which doesn't come back" {
  var book = without_tom()
  (yarn, billabong) = (scene(book.play, "The Swagman's Yarn"), scene(book.play, "The Billabong"))
  for id in [yarn, billabong] { book.hear(:keep(id)) }
  book.hear(:cut(billabong))
  expect book.night.decisions() == [:keep(yarn), :cut(billabong)]
  book.hear(:take_back(:cut(billabong)))
  expect book.night.decisions() == [:keep(yarn)]
}

test "a cut lasts until everyone is back, or it's all forgotten" {
  var book = without_tom()
  (tom, dev) = (actor(book.play, "Tom"), actor(book.play, "Dev"))
  billabong = scene(book.play, "The Billabong")
  book.hear(:cut(billabong))
  book.hear(:is_out(dev))
  book.hear(:is_back(tom))
  expect book.night.decisions() == [:cut(billabong)]

  book.hear(each<Remark>(:is_back(dev), :new_night, :forget_all))
  book.hear(:is_out(tom))
  expect book.night.decisions().is_empty() and book.play == sample.play()
}

test "a cut outlasts an edit to its scene, and goes when that's removed" {
  var book = without_tom()
  billabong = copy book.play.scenes[8]
  book.hear(:cut(billabong.id))
  book.change_play(play => play.save_scene(Scene { ..billabong, is_optional: false }))
  expect book.night.decisions() == [:cut(billabong.id)]
  book.change_play(play => play.remove_scene(billabong.id))
  expect book.night.decisions().is_empty()
}

test "making or withdrawing a cut neither settles nor reopens the interview" (is_settled: Bool) {
  var book = without_tom()
  billabong = scene(book.play, "The Billabong")
  if is_settled { book.hear(:settle) }
  before = copy book
  book.hear(:cut(billabong))
  expect book.night.is_settled == is_settled
  book.hear(:take_back(:cut(billabong)))
  expect book == before
}
