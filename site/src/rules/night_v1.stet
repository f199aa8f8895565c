// Answers as browsers first stored them, when a yes didn't say which scenes it was about.
import json { Json }
import ./night { Cover, Night }
import ./play { ActorId, Play, RoleId, SceneId }

pub type KnowledgeV1 = whole_part | nothing | only(List<SceneId>)

pub data NightV1 {
  out: Set<ActorId> = Set(),
  knows: Map<Cover, KnowledgeV1> = Map(),
  splits: Map<RoleId, Bool> = Map(),
  kept: Set<SceneId> = Set(),
  is_settled: Bool = false,
}

pub NightV1 is Json

// Each answer counts for the scenes that its role has in the play that it was stored with.
pub fn NightV1.upgraded(self, play: Play) -> Night {
  var night = Night { out: @out, splits: @splits, kept: @kept, is_settled: @is_settled }
  for cover, said in @knows {
    all = play.scenes_with(cover.role)
    match said {
      :whole_part => night.answer(play, :knows(cover), true)
      :nothing => night.answer(play, :knows(cover), false)
      :only(ticked) => if all.any(scene => ticked.has(scene)) {
        night.answer_scenes(play, cover, all, ticked)
      }
    }
  }

  night
}
