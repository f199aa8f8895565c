import ./sample
import ./sketch { actor, role, scene }

test "ticking every scene of a role is the whole part, and ticking none is a no to each" {
  play = sample.play()
  cover = Cover { actor: actor(play, "Wen"), role: role(play, "Swagman") }
  (yarn, billabong) = (scene(play, "The Swagman's Yarn"), scene(play, "The Billabong"))
  var night = Night {}, whole = Night {}
  night.answer_scenes(play, cover, [yarn, billabong], [billabong])
  expect night.knows[cover] == :by_scene(Map.of_pairs([(yarn, false), (billabong, true)]))
  night.answer_scenes(play, cover, [yarn, billabong], [billabong, yarn])
  whole.answer(play, :knows(cover), true)
  expect night == whole
  night.answer_scenes(play, cover, [yarn, billabong], [scene(play, "The Trial")])
  expect night.knows[cover] == :by_scene(Map.of_pairs([(yarn, false), (billabong, false)]))
}

test "ruling out the rest leaves alone the sick, the role's own actor and anyone who said yes" {
  play = sample.play()
  dot = role(play, "Dot")
  var night = Night { out: Set.of([actor(play, "Tom")]) }
  night.answer(play, :knows(Cover { actor: actor(play, "Wen"), role: dot }), true)
  night.rule_out_the_rest(play, dot)
  expect night.knows
      .filter((_, said) => said is :nothing)
      .map((cover, _) => play.actors[cover.actor])
    == ["Marg", "Dev", "Priya", "Lachie"]
}

test "ruling out other readers leaves an approval alone, and says nothing of who knows what" {
  play = sample.play()
  dot = role(play, "Dot")
  var night = Night { out: Set.of([actor(play, "Tom")]) }
  night.answer(play, :may_read(Cover { actor: actor(play, "Wen"), role: dot }), true)
  night.rule_out_other_readers(play, dot)
  expect night.reads.map((cover, may) => (play.actors[cover.actor], may))
    == [("Wen", true), ("Marg", false), ("Dev", false), ("Priya", false), ("Lachie", false)]
  expect night.knows.is_empty()
}

test "tidying forgets what was said about anything that has been removed" {
  var play = sample.play()
  (wen, dev, dot) = (actor(play, "Wen"), actor(play, "Dev"), role(play, "Dot"))
  (ghost, dance) = (role(play, "Ghost"), scene(play, "The Woolshed Dance"))
  var night = Night { out: Set.of([wen, actor(play, "Tom")]), kept: Set.of([dance]) }
  night.answer(play, :knows(Cover { actor: wen, role: dot }), true)
  night.answer(play, :knows(Cover { actor: dev, role: ghost }), true)
  night.answer_scenes(play, Cover { actor: dev, role: dot }, play.scenes_with(dot), [dance])
  night.answer(play, :may_read(Cover { actor: wen, role: dot }), true)
  night.answer(play, :may_read(Cover { actor: dev, role: ghost }), false)
  night.answer(play, :may_split(ghost), true)
  night.answer(play, :may_split(dot), true)

  play.remove_actor(wen)
  play.remove_role(ghost)
  play.remove_scene(dance)
  night.tidy(play)
  expect night.decisions() == [:split(dot)] and night.out.size == 1
}
