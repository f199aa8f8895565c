// Says who can't go on.
import avatar { Avatar }
import icons { Icon }
import widgets/menus
import ../desk
import ../rules/play { ActorId }
import ../rules/sample
import ../words
import ./skyline { Skyline }

fn mark_out(actor: ActorId) { desk.say(:is_out(actor)) }

// The first screen, for while everybody is well.
pub view RollCall() {
  <section class="stage dark roll-call">
    <Skyline/>
    <p class="eyebrow">"The nearest understudy is a day's drive away"</p>
    <h2 id="now" tabindex="-1">"Who can't go on tonight?"</h2>
    <p class="lead">
      "Pick them, and answer a few questions about who knows what. You'll get a casting that works, "
      "the tight costume changes, and any scenes to cut."
    </p>
    if desk.play.actors.is_empty() {
      <p>"There's nobody in the company yet. Add them under “The play”."</p>
    }
    <ul>
      for actor, name in desk.play.actors key actor {
        roles = desk.play.roles_of(actor)
        <li>
          <button class="plain" aria-label="{name} is out" on.click={mark_out(actor)}>
            <Avatar name={name}/>
            <strong>{name}</strong>
            <small>
              if roles.is_empty() { "No role" } else { {words.roles(desk.play, roles)} }
            </small>
          </button>
        </li>
      }
    </ul>
    if desk.play == sample.play() {
      <p class="sample">"This is a sample company. Put in your own under “The play”."</p>
    }
  </section>
}

// The line above the interview, where people can be added to the sick list or taken off it.
pub view WhoIsOut() {
  live well = desk.play.actors.filter((actor, _) => not desk.night.out.has(actor))

  <div class="who-is-out screen-only">
    <span class="eyebrow">"Out tonight"</span>
    for actor, name in desk.play.actors if desk.night.out.has(actor) key actor {
      <button
        class="patient"
        aria-label="{name} is back"
        data-tip="{name} can go on after all"
        on.click={desk.say(:is_back(actor))}
      >
        {name}<Icon name={icons.x}/>
      </button>
    }
    if not @well.is_empty() {
      <menus.Menu class="ghost">
        view label() { <Icon name={icons.plus}/>"Someone else too" }
        for actor, name in @well key actor {
          <menus.MenuItem on.click={mark_out(actor)}>{name}</menus.MenuItem>
        }
      </menus.Menu>
    }
    <button
      class="ghost end"
      data-tip="Everyone is well again. Who knows what is remembered."
      on.click={desk.say(:new_night)}
    >
      <Icon name={icons.sunrise}/>"Start a new night"
    </button>
  </div>
}
