// How much upheaval each remedy is. The search looks for the lowest total, so these decide what's
// suggested first, but never what's allowed.
import ../rules/play { Play, RoleId, Scene }

// A large role costs more, so that small ones are handed on first.
pub fn cover(play: Play, role: RoleId) -> Int { 30 + play.stage_time(role) / 60 }

// This is for each of a role's actors after its first, on top of their cover.
pub const split = 30

// What has been confirmed is preferred to what would have to be asked.
pub const question = 6

// This is for each scene that a cover's earlier answer didn't reach. Somebody who knows the rest of
// a part is worth asking before somebody new.
pub const new_scene = 1

// A cut is worth two or three covers. It's better than turning the whole company upside down.
pub fn cut(scene: Scene) -> Int { 60 + scene.length / 10 }

// The number of readings is settled before any price is, so this decides nothing. It only steers
// the search to the castings with few of them first.
pub const reading = 500
