// The words that say what to try next, and why it works.
import ./rules/advice { Hindrance, breeze_limit, hindrance }
import ./rules/air { Breeze }
import ./rules/moves { Chore }
import ./session

table instruction(chore: Chore) -> Str {
  :toss   => "Grab the tray and flick it upward, or press Toss. The breeze will take the husks."
  :jiggle => "Shake the tray from side to side, or press Jiggle, to shift the grit and stones."
  :rub    => "Take the mitt off the pole and scrub the green-coated kernels, or press Rub."
  :pick   => "A ringed stone has reached the top. Tap it to flick it out, or press Pick."
  :scoop  => "There's still grain on the ground. Drag along it there, or press Scoop."
  :fill   => "There's room for the next lot. Tap a basket, or press Fill."
  :bag    => "That's ready for the mill. Tap the sack to bag it, or press Bag."
}

table lesson(chore: Chore) -> Str {
  :toss   => "A husk is as big as a kernel but far lighter, so the air soon stops it and carries it off."
  :jiggle => "Small pieces drop into the gaps, so stones ride up and grit sifts out through the weave."
  :rub    => "Each coat that wears through leaves one kernel and one husk."
  :pick   => "Stones are too heavy for the wind and too big for the weave, so they go by hand."
  :scoop  => "Heavy pieces land near and light ones far, so you can take the grain and leave the chaff."
  :fill   => "No two lots are alike, so look at what's in this one before you start."
  :bag    => "What goes into the sack stays there, grain and dirt alike."
}

table remedy(obstacle: Hindrance) -> Str {
  :still_air    => "Husks fall straight back in still air. Turn up the breeze, and then toss."
  :faint_breeze => "Most husks would fall back in the tray. Turn up the breeze, and then toss."
  :shelter      => "The breeze dies away at this end. Carry the tray back toward the pole, and toss."
}

// Thin grain leaves little choice of breeze, so the coach names the limit before every toss.
fn thin_grain_advice(limit: Breeze, breeze: Breeze, obstacle: Hindrance?) -> Text {
  if obstacle == :shelter { return remedy(:shelter) }
  if breeze > limit {
    return "Thin grain would blow away. Turn the breeze down to {limit} or less, and then toss."
  }

  if obstacle is none {
    "Keep the breeze at {limit} or less for thin grain. Flick the tray upward, or press Toss."
  } else {
    "Turn up the breeze for the husks, but keep it at {limit} or less for the thin grain."
  }
}

pub view Coach() {
  live obstacle = hindrance(session.world, session.breeze)
  live thin_limit = breeze_limit(session.world)

  <p id="coach" role="status">
    match (session.advice, session.last_chore) {
      (:next(:toss), _)
        if @thin_limit is some(limit) => "{thin_grain_advice(limit, session.breeze, @obstacle)}"
      (:next(:toss), _) if @obstacle is some(found) => "{remedy(found)}"
      (:next(chore), _) => "{instruction(chore)}"
      (:watch, some(chore)) => "{lesson(chore)}"
      (
        :watch,
        none,
      ) => "Flick up to toss and shake sideways to jiggle. Keep the tray under the grain."
      (:done, _) => "All the grain is in the sack. Start a new harvest to go again."
    }
  </p>
}

pub view Verdict() {
  if session.outcome is some(outcome) {
    <div id="verdict">
      <h2>{outcome.heading()}</h2>
      <p>{outcome.figures()}</p>
    </div>
  }
}
