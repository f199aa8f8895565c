// Interviews during which the play is rewritten, checked against notes of what was really said.
import random
import ../rules/book { Book }
import ../rules/night { Cover, Night }
import ../rules/plan { Plan }
import ../rules/play { Entrance, Play, Scene, SceneId }
import ../rules/readings
import ../test_support/worlds { small_world }
import ./interview { next_step }

// Each scene that a cover has answered about, and whether they knew it.
type Notes = Map<(Cover, SceneId), Bool>

fn rewrite(edit book: Book, edit rng: random.Rng) {
  scene = copy book.play.scenes[rng.below(book.play.scenes.size)]
  role = book.play.roles.key_at(rng.below(book.play.roles.size))
  entrances = scene.entrances.filter(it => it.role != role)
  with_role = Scene { ..scene, entrances: entrances + [Entrance { role, on: 60, off: 120 }] }
  match rng.below(6) {
    0 => book.change_play(play => play.save_scene(with_role))
    1 => book.change_play(play => play.save_scene(Scene { ..scene, entrances }))
    2 => book.change_play(play => _ = play.add_scene(with_role))
    3 => book.change_play(play => play.move_scene(scene.id, none))
    4 => book.change_play(play => play.save_scene(Scene {
      ..scene,
      bans_books: not scene.bans_books,
    }))
    else => if book.play.scenes.size > 1 { book.change_play(play => play.remove_scene(scene.id)) }
  }
}

fn expect_only_known_scenes(plan: Plan, notes: Notes, readers: Set<Cover>) {
  for part, actor in plan.casting.cast {
    if plan.play.roles[part.role].usual_actor == actor { continue }
    cover = Cover { actor, role: part.role }
    may_read = readers.has(cover) and plan.play.scene(part.scene)?.bans_books == false
    is_read = readings.needs_book(plan.play, plan.night, cover, part.scene)
    expect if is_read { may_read } else { notes.get((cover, part.scene)) == true }
  }
}

test "however the play is rewritten, a cover goes on only in scenes they said they knew, or may read" (
  seed: u32,
) {
  (play, night) = small_world(seed)
  var rng = random.new(seed), book = Book(play, Night { out: night.out }), notes = Notes()
  var readers = Set<Cover>()
  for _ in 0..40 {
    match next_step(book.play, book.night).step {
      :asking(asking) => {
        if asking.fallback is some(plan) { expect_only_known_scenes(plan, notes, readers) }
        is_yes = rng.below(4) > 0
        match asking.question {
          :knows(cover) => for scene in book.play.scenes_with(cover.role) {
            notes[(cover, scene)] = is_yes
          }
          :knows_scenes(cover, scenes) => for scene in scenes {
            // It's new to them, and the draft has them in it.
            expect notes.get((cover, scene)) != true
            expect asking.draft.casting.actor(scene, cover.role) == cover.actor
            notes[(cover, scene)] = is_yes
          }
          :may_read(cover) => if is_yes { readers.add(cover) }
          :may_split(_) => {}
        }

        book.hear(:answer(asking.question, is_yes))
        continue
      }
      :ready(plan) => expect_only_known_scenes(plan, notes, readers)
      :stuck(_) => {}
    }

    rewrite(edit book, edit rng)
  }
}
