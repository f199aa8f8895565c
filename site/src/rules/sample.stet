// The play that a first visit starts with: a bush melodrama for a company of seven.
import ./play { Play }
import ./sketch { add_scene }

pub fn play() -> Play {
  var play = sketch.company("The Last Coach to Gidgee Creek", [
    ("Marg", [("Nell Quill", 60)]),
    ("Dev", [("Captain Midnight", 90), ("Bank Clerk", 45)]),
    ("Priya", [("Mrs Tuckett", 75), ("Ghost", 120)]),
    ("Tom", [("Sergeant Doyle", 60), ("Swagman", 45)]),
    ("Kirra", [("Dot", 30), ("Magistrate", 90)]),
    ("Lachie", [("Squatter Crane", 75), ("Fiddler", 30)]),
    ("Wen", [("Coach Driver", 30), ("Shearer", 30), ("Telegraph Boy", 20)]),
  ])

  add_first_act(edit play)
  add_scene(edit play, "Interval", "15", [])
  add_second_act(edit play)
  play
}

fn add_first_act(edit play: Play) {
  add_scene(edit play, "Bailed Up", "7", [
    "Coach Driver 0:00-5:00",
    "Nell Quill",
    "Captain Midnight 2:00-5:30",
  ])
  add_scene(edit play, "The Railway Hotel", "9", [
    "Mrs Tuckett 0:00-7:00",
    "Dot 0:00-4:00",
    "Nell Quill 1:30-9:00",
    "Sergeant Doyle 4:30-8:00",
  ])
  add_scene(
    edit play,
    "The Swagman's Yarn",
    "4",
    ["Swagman", "Shearer 0:30-4:00"],
    is_optional: true,
  )
  add_scene(edit play, "Crane Calls In the Debt", "7", [
    "Squatter Crane",
    "Bank Clerk 0:00-3:00",
    "Mrs Tuckett 2:00-6:00",
  ])
  add_scene(
    edit play,
    "The Woolshed Dance",
    "6",
    [
      "Shearer 0:00-4:00", "Dot 0:00-5:00", "Fiddler 1:00-6:00", "Nell Quill 1:00-6:00",
      "Sergeant Doyle 2:00-4:30", "Captain Midnight 3:30-6:00",
    ],
    is_optional: true,
  )
}

fn add_second_act(edit play: Play) {
  add_scene(
    edit play,
    "Dot's Proposal",
    "4",
    ["Dot", "Shearer 1:00-4:00"],
    is_optional: true,
    needs: ["The Woolshed Dance"],
  )
  add_scene(
    edit play,
    "The Lock-Up",
    "8",
    ["Captain Midnight", "Sergeant Doyle 0:00-3:30", "Nell Quill 3:00-7:00"],
    needs: ["Bailed Up"],
  )
  add_scene(
    edit play,
    "The Billabong",
    "5",
    ["Ghost 0:30-4:00", "Swagman"],
    is_optional: true,
    needs: ["The Swagman's Yarn"],
  )
  add_scene(
    edit play,
    "The Trial",
    "10",
    [
      "Magistrate 0:00-8:30", "Captain Midnight 0:00-9:00", "Squatter Crane 1:00-6:30",
      "Nell Quill 3:00-10:00", "Telegraph Boy 7:30-8:30",
    ],
    needs: ["Crane Calls In the Debt", "The Lock-Up"],
  )
  add_scene(
    edit play,
    "The Last Coach",
    "5",
    ["Mrs Tuckett 0:00-3:00", "Nell Quill", "Coach Driver 0:30-5:00", "Captain Midnight 2:30-5:00"],
    needs: ["The Trial"],
  )
}
