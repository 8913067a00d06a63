// The notebook's page on each detour that has outlived its cause.
import widgets/toasts
import ../colony
import ../ghosts { Fate, Ghost }
import ../land
import ../place
import ../session
import ../ways

table label_of(fate: Fate) -> Str {
  :remembered      => "In living memory"
  :tradition       => "Tradition"
  :straightened(_) => "Straightened"
}

pub fn class_of(fate: Fate) -> Literal {
  match fate {
    :remembered => "remembered"
    :tradition => "tradition"
    :straightened(_) => "straightened"
  }
}

fn story_of(ghost: Ghost, season: Int) -> Text {
  gone = if season == ghost.season {
    "It has just gone"
  } else {
    "Gone {(season - ghost.season).with_noun("season", "seasons")}"
  }

  match ghost.fate {
    :remembered => "{gone}, and {ghost.followers} birds still bend for it."
    :tradition if ghost.is_on_a_route =>
      "{gone}. A tower has stood here since, and {ghost.followers} bend for it."
    :tradition => "{gone}. No living bird saw it, yet {ghost.followers} bend for it."
    :straightened(since) =>
      "The bend outlasted it by {(since - ghost.season).with_noun("season", "seasons")}."
  }
}

// The corners of a chart that's 100 wide and 20 high, whose top is the most followers it has had.
fn chart_of(trend: [Int]) -> Text {
  most = F64(max(trend.max() else 1, 1))
  width = F64(max(trend.size - 1, 60))
  points = List.filled_by(trend.size, k => {
    "{(F64(k) * 100.0 / width).to_fixed(1)},{(20.0 - F64(trend[k]) * 19.0 / most).to_fixed(1)}"
  })

  "0,20 {points.join(" ")} {(F64(trend.size - 1) * 100.0 / width).to_fixed(1)},20"
}

pub view Detours() {
  <section class="detours">
    <h2>"Pointless bends"</h2>
    if session.ghosts.is_empty() {
      <p>
        "There are none yet. Press × on a tower or a lake that the birds bend for, or drag it away."
      </p>
    }
    for ghost in session.ghosts.reversed() { <Detour ghost={ghost}/> }
  </section>
}

view Detour(ghost: Ghost) {
  live fate = ghost.fate

  task announce {
    restart on @fate

    match @fate {
      :remembered => return
      :tradition =>
        toasts.show("The last bird that knew {ghost.title()} has retired. The bend goes on.")
      :straightened(_) => toasts.show("The bend for {ghost.title()} has been straightened.")
    }
  }

  <article class={class_of(ghost.fate)}>
    <header>
      <h3>{ghost.title()}</h3>
      <span class="fate">{label_of(ghost.fate)}</span>
    </header>
    <svg
      viewBox="0 0 100 20"
      preserveAspectRatio="none"
      role="img"
      aria-label="Its followers over time"
    >
      <polygon points={chart_of(ghost.trend)}/>
    </svg>
    <p>{story_of(ghost, session.season)}</p>
    if ghost.fate is not :straightened(_) {
      <button
        class="small"
        aria-label="Trace a follower of {ghost.title()}"
        on.click={session.ask(:trace_follower(ghost.id))}
      >
        "Trace a follower"
      </button>
    }
  </article>
}

test "each fate has its own story" {
  feature = land.Feature { id: 0, kind: :lake, at: place.loft }
  ghost = Ghost {
    id: 0,
    feature,
    flock: :ashby,
    season: 3,
    first_late_ring: 9,
    first_followers: 40,
    followers: 31,
    trend: [],
    old_ways: ways.Ways.of(colony.Colony(1, 1)),
  }

  expect story_of(ghost, 4) == "Gone 1 season, and 31 birds still bend for it."
  expect story_of(Ghost { ..ghost, fate: :tradition }, 10)
    == "Gone 7 seasons. No living bird saw it, yet 31 bend for it."
  expect story_of(Ghost { ..ghost, fate: :straightened(15) }, 20)
    == "The bend outlasted it by 12 seasons."
}

expect chart_of([40, 20]) == "0,20 0.0,1.0 1.7,10.5 1.7,20"
