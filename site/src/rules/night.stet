// What's different about tonight: who is out, and what the stage manager has said so far.
import json { Json }
import ./play { ActorId, RoleId, SceneId }

// How much of somebody else's role an actor knows.
pub type Knowledge = whole_part | nothing | only(List<SceneId>)

pub table Knowledge.covers(self, scene: SceneId) -> Bool {
  :whole_part   | _ => true
  :nothing      | _ => false
  :only(scenes) | _ => scenes.has(scene)
}

// An actor in a role that isn't their own.
pub data Cover { actor: ActorId, role: RoleId }

// A question that hasn't been answered has no entry. `splits` says whether a role may be shared
// between actors, and `kept` has the optional scenes that mustn't be cut after all.
pub data Night {
  out: Set<ActorId> = Set(),
  knows: Map<Cover, Knowledge> = Map(),
  splits: Map<RoleId, Bool> = Map(),
  kept: Set<SceneId> = Set(),
}

pub Night is Json
