// Who plays what, and where that puts everyone on the evening's clock. A Casting is only a
// suggestion. It's a Plan that is known to keep the rules.
import ./evening {
  are_shares, has_share, plays, plays_in, counts_what_is_made, is_in_order, is_made, is_share,
  is_timing, times_made,
}
import ./play { ActorId, Play, RoleId, Scene, SceneId }

// One role in one scene, which is the least that can be handed to another actor.
pub data Part { scene: SceneId, role: RoleId }

pub data Casting { cuts: Set<SceneId> = Set(), cast: Map<Part, ActorId> = Map() }

// The play as it goes on when everyone is well.
pub fn Casting.usual(play: Play) -> Casting {
  var casting = Casting {}
  for scene in play.scenes {
    for entrance in scene.entrances {
      actor = play.roles[entrance.role].usual_actor else continue
      casting.cast[Part { scene: scene.id, role: entrance.role }] = actor
    }
  }

  casting
}

pub fn Casting.actor(self, scene: SceneId, role: RoleId) -> ActorId? {
  @cast.get(Part { scene, role })
}

// The scenes in which one actor plays one role.
pub data Share { actor: ActorId, role: RoleId, scenes: List<SceneId> }

// Who plays a role tonight, in the order that they come on. It's empty if all its scenes are cut.
pub fn Casting.shares(self, play: Play, role: RoleId) -> List<Share> {
  claim are_shares(play, self, result) and every share in result { share.role == role }
  claim every actor: ActorId {
    has_share(result, actor, role) == plays(play, self, actor, role)
  }

  @players(play, role).keys().map(actor => @share(play, actor, role))
}

fn Casting.players(self, play: Play, role: RoleId) -> Set<ActorId> {
  claim every actor: ActorId { result.has(actor) == plays(play, self, actor, role) }

  var found = Set<ActorId>()
  for at, scene in play.scenes {
    invariant every actor: ActorId {
      found.has(actor) == any done in play.scenes[..at] { plays_in(self, actor, role, done) }
    }

    if scene.has(role) and not @cuts.has(scene.id) {
      found.add(@actor(scene.id, role) else continue)
    }
  }

  found
}

fn Casting.share(self, play: Play, actor: ActorId, role: RoleId) -> Share {
  claim result.actor == actor and result.role == role
  claim if plays(play, self, actor, role) { is_share(play, self, result) }

  own = play.scenes.filter(
    scene => scene.has(role) and not @cuts.has(scene.id) and @actor(scene.id, role) == actor
  )
  Share { actor, role, scenes: own.map(scene => scene.id) }
}

// The shares of these roles, a role at a time.
pub fn Casting.shares_of(self, play: Play, roles: [RoleId]) -> List<Share> {
  proved require roles.all_distinct(role => role)
  claim are_shares(play, self, result)
  claim every actor: ActorId {
    every role: RoleId {
      has_share(result, actor, role) == (roles.has(role) and plays(play, self, actor, role))
    }
  }

  var found = List<Share>()
  for at, next in roles {
    invariant are_shares(play, self, found)
    invariant every actor: ActorId {
      every role: RoleId {
        has_share(found, actor, role) == (roles[..at].has(role) and plays(play, self, actor, role))
      }
    }

    found.append(@shares(play, next))
  }

  found
}

// Every share that has gone to somebody other than the role's usual actor.
pub fn Casting.covers(self, play: Play) -> List<Share> {
  claim are_shares(play, self, result) and every share in result { play.roles.has(share.role) }
  claim every actor: ActorId {
    every role, details in play.roles {
      has_share(result, actor, role)
        == (plays(play, self, actor, role) and details.usual_actor != actor)
    }
  }

  @shares_of(play, play.roles.keys()).filter(it => it.actor != play.roles[it.role].usual_actor)
}

// An entrance that's played tonight, timed from the top of the show. `change` is its role's.
pub data Appearance { part: Part, on: Int, off: Int, change: Int }

// A cut scene takes no time, so it brings everything after it forward.
pub fn running_time(scenes: [Scene], cuts: Set<SceneId>) -> Int {
  scenes.sum(scene => if cuts.has(scene.id) { 0 } else { Int(scene.length) })
}

// Every entrance that's left after these cuts, in the order that they're made.
pub fn appearances(play: Play, cuts: Set<SceneId>) -> List<Appearance> {
  claim every it: Appearance {
    result.count(other => other == it) == times_made(play, cuts, play.scenes.size, it)
  }

  claim every it: Appearance { result.has(it) == is_made(play, cuts, it) }
  claim is_in_order(result)

  var found = List<Appearance>()
  for at, scene in play.scenes {
    invariant every it: Appearance {
      found.count(other => other == it) == times_made(play, cuts, at, it)
    }

    if cuts.has(scene.id) { continue }
    top = running_time(play.scenes[..at], cuts)
    for done, entrance in scene.entrances {
      invariant every it: Appearance {
        found.count(other => other == it)
          == times_made(play, cuts, at, it)
            + scene.entrances[..done].count(each => is_timing(play, cuts, at, each, it))
      }

      found.push(Appearance {
        part: Part { scene: scene.id, role: entrance.role },
        on: top + entrance.on,
        off: top + entrance.off,
        change: play.roles[entrance.role].change,
      })
    }
  }

  prove every it: Appearance { found.has(it) == is_made(play, cuts, it) } by {
    counts_what_is_made(play, cuts, play.scenes.size, it)
  }

  found.sorted_by(appearance => appearance.on)
}
