// Why the right shares list each entrance once.
part of report

proof fn lists_it_once(plan: Plan, shares: [Share], scene: Scene, entrance: Entrance) {
  require plan.play.scenes.has(scene) and scene.entrances.has(entrance)
  require not plan.casting.cuts.has(scene.id)
  require are_shares(plan.play, plan.casting, shares)
  require every actor: ActorId {
    if plays(plan.play, plan.casting, actor, entrance.role) {
      has_share(shares, actor, entrance.role)
    }
  }

  claim is_listed_once(shares, plan.casting, Part { scene: scene.id, role: entrance.role })

  actor = plan.casting.cast.get(Part { scene: scene.id, role: entrance.role }) else return
  prove plays_in(plan.casting, actor, entrance.role, scene)
  prove every share in shares {
    if share.role == entrance.role and share.scenes.has(scene.id) { share.actor == actor }
  }
}
