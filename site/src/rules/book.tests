import ./night { Cover, Decision, Knowledge }
import ./sample
import ./sketch { actor, role, scene }

fn yes_to(scenes: [SceneId]) -> Knowledge { :by_scene(Map.of(scenes, scene => (scene, true))) }

test "a book keeps all that was said about its own play" {
  play = sample.play()
  cover = Cover { actor: actor(play, "Wen"), role: role(play, "Dot") }
  night = Night {
    out: Set.of([actor(play, "Kirra")]),
    knows: Map.of_pairs([(cover, yes_to([scene(play, "Dot's Proposal")]))]),
    splits: Map.of_pairs([(cover.role, true)]),
    kept: Set.of([scene(play, "The Billabong")]),
    is_settled: true,
  }

  expect Book(play, night).night == night
}

test "a stored answer doesn't come to be about a scene that's added later" {
  var play = sample.play()
  cover = Cover { actor: actor(play, "Wen"), role: role(play, "Dot") }
  proposal = scene(play, "Dot's Proposal")
  var later = copy play
  encore = later.add_scene(play.scene(proposal) else panic("no such scene"))
  night = Night { knows: Map.of_pairs([(cover, yes_to([proposal, encore]))]) }

  var book = Book(play, night)
  book.change_play(it => it = copy later)
  expect book.night.knows[cover] == yes_to([proposal])
}

test "a remark about something that another tab has removed is dropped" {
  var book = Book(sample.play(), Night {})
  (wen, dot) = (actor(book.play, "Wen"), role(book.play, "Dot"))
  book.hear(:is_out(actor(book.play, "Kirra")))
  book.change_play(play => play.remove_actor(wen))
  book.change_play(play => play.remove_role(dot))

  before = copy book
  book.hear(:is_out(wen))
  book.hear(:answer(:knows(Cover { actor: wen, role: dot }), true))
  book.hear(:answer(:may_split(dot), true))
  book.hear(:nobody_else(dot))
  expect book == before
}

test "an answer about reading is taken back by itself, and lasts until everyone is back" {
  var book = Book(sample.play(), Night {})
  (tom, doyle) = (actor(book.play, "Tom"), role(book.play, "Sergeant Doyle"))
  cover = Cover { actor: actor(book.play, "Wen"), role: doyle }
  book.hear(:is_out(tom))
  book.hear(:answer(:knows(cover), false))
  book.hear(:answer(:may_read(cover), true))
  expect book.night.decisions() == [:knowledge(cover), :reading(cover)]

  (remark, left) = each<(Remark, Decision)>(
    (:take_back(:knowledge(cover)), :reading(cover)),
    (:take_back(:reading(cover)), :knowledge(cover)),
    (:is_back(tom), :knowledge(cover)),
    (:new_night, :knowledge(cover)),
  )

  book.hear(remark)
  expect book.night.decisions() == [left]
}
