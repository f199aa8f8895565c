// Interviews during which the play is rewritten, checked against notes of what was really said.
import random
import ../rules/book { Book }
import ../rules/night { Cover, Night }
import ../rules/plan { Plan }
import ../rules/play { Entrance, Play, Scene, SceneId }
import ./interview { next_step }
import ./worlds { small_world }

// Each scene that a cover has answered about, and whether they knew it.
type Notes = Map<(Cover, SceneId), Bool>

fn rewrite(edit book: Book, edit rng: random.Rng) {
  scene = copy book.play.scenes[rng.below(book.play.scenes.size)]
  role = book.play.roles.key_at(rng.below(book.play.roles.size))
  entrances = scene.entrances.filter(it => it.role != role)
  with_role = Scene { ..scene, entrances: entrances + [Entrance { role, on: 60, off: 120 }] }
  match rng.below(5) {
    0 => book.change_play(play => play.save_scene(with_role))
    1 => book.change_play(play => play.save_scene(Scene { ..scene, entrances }))
    2 => book.change_play(play => _ = play.add_scene(with_role))
    3 => book.change_play(play => play.move_scene(scene.id, none))
    else => if book.play.scenes.size > 1 { book.change_play(play => play.remove_scene(scene.id)) }
  }
}

fn expect_only_known_scenes(plan: Plan, notes: Notes) {
  for part, actor in plan.casting.cast {
    if plan.play.roles[part.role].usual_actor == actor { continue }
    expect notes.get((Cover { actor, role: part.role }, part.scene)) == true
  }
}

test "however the play is rewritten, a cover goes on only in scenes that they said they knew" (
  seed: u32,
) {
  (play, night) = small_world(seed)
  var rng = random.new(seed), book = Book(play, Night { out: night.out }), notes = Notes()
  for _ in 0..40 {
    match next_step(book.play, book.night).step {
      :asking(asking) => {
        if asking.fallback is some(plan) { expect_only_known_scenes(plan, notes) }
        is_yes = rng.below(4) > 0
        match asking.question {
          :knows(cover) => for scene in book.play.scenes_with(cover.role) {
            notes[(cover, scene)] = is_yes
          }
          :knows_scenes(cover, scenes) => for scene in scenes {
            // It's new to them, and the draft has them in it.
            expect notes.get((cover, scene)) != true
            expect asking.draft.casting.actor(scene, cover.role) == cover.actor
            notes[(cover, scene)] = is_yes
          }
          :may_split(_) | :may_read(_) => {}
        }

        book.hear(:answer(asking.question, is_yes))
        continue
      }
      :ready(plan) => expect_only_known_scenes(plan, notes)
      :stuck(_) => {}
    }

    rewrite(edit book, edit rng)
  }
}
