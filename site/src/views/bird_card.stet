// The notebook's page on the bird that's being followed.
import icons { Icon }
import ../bird { lifespan }
import ../controls
import ../profile { Profile }
import ../session
import ../world
import ./line_of_teachers { LineOfTeachers }

fn schooling_of(bird: Profile) -> Text {
  teacher = bird.teacher else return "It has had no teacher."
  "Taught by {teacher}, it’s generation {bird.generation}."
}

fn company_of(bird: Profile, is_in_the_present: Bool) -> Text {
  partner = bird.partner else return "It has no partner."
  if is_in_the_present and bird.has_partners_route {
    return "It flies with {partner}, whose way home is in pink."
  }

  "It flies with {partner}."
}

pub view BirdCard() {
  <section class="bird">
    <h2>"One bird"</h2>
    if session.followed is some(bird) {
      <article tabindex="-1">
        <header>
          <h3>"{bird.name} of {bird.flock.label}"</h3>
          <button
            class="ghost icon small"
            aria-label="Stop following"
            on.click={session.ask(:stop_following)}
          >
            <Icon name={icons.x}/>
          </button>
        </header>
        <p>
          "Season {bird.age} of its {lifespan}. {schooling_of(bird)} {company_of(bird, not controls.is_looking_back)}"
        </p>
        <WayHome bird={bird}/>
        if not controls.is_looking_back { <Carry bird={bird}/> }
        if controls.outlook is :line(open) {
          <LineOfTeachers name={bird.name} traced={open.traced.value} chosen_row={open.chosen_row}/>
        } else if bird.route is not none {
          <button class="small" on.click={session.ask(:trace_line)}>"Trace its line"</button>
        }
      </article>
    } else {
      <p>
        "Press a bird to see what it remembers, or "
        <button class="link" on.click={session.follow_any()}>"pick one for me"</button>
        ". Green birds are newcomers."
      </p>
    }
  </section>
}

view WayHome(bird: Profile) {
  if bird.route is some(route) {
    is_drawn = controls.outlook is not :past(_)
    <p>
      "Its way home{if is_drawn { ", in white," } else { "" }} cost {route.energy.with_commas()} energy:"
    </p>
    <ol class="stops">
      for k, stop in route.stops key k {
        <li>
          if stop.is_gone {
            <del>{stop.landmark.kind.label}</del>
          } else {
            {stop.landmark.kind.label}
          }
        </li>
      }
      <li>"Home"</li>
    </ol>
  } else if controls.is_looking_back or bird.is_displaced {
    <p>"It has no way home yet."</p>
  } else {
    <p>"It has no way home yet, and is learning the landmarks that it passes, in green."</p>
  }
}

view Carry(bird: Profile) {
  <div class="carry">
    <button
      class="small"
      aria-pressed={controls.hand == :bird}
      aria-describedby="carry-note"
      disabled={bird.is_in_basket}
      on.click={controls.act(:toggle_carrying)}
    >
      "Carry it"
    </button>
    <p id="carry-note">
      if bird.is_in_basket {
        "It’s in its basket, so it can’t be carried."
      } else if bird.is_displaced {
        "It was carried, so it won’t learn this way."
      }
    </p>
  </div>
}

test "a bird that waits in its basket isn't said to be flying" {
  waiting = Profile.of(world.World(1, birds_per_flock: 2), 0)
  expect company_of(waiting, true) == "It has no partner."
}
