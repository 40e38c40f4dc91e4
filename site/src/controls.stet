// The bar of buttons under the picture.
import icons { Icon }
import ./rules/air { describe }
import ./rules/moves { Chore }
import ./session

table label(chore: Chore) -> Str {
  :toss   => "Toss"
  :jiggle => "Jiggle"
  :rub    => "Rub"
  :pick   => "Pick"
  :scoop  => "Scoop"
  :fill   => "Fill"
  :bag    => "Bag"
}

table purpose(chore: Chore) -> Str {
  :toss   => "husks blow off"
  :jiggle => "sorts by size"
  :rub    => "frees kernels"
  :pick   => "stones on top"
  :scoop  => "gathers spills"
  :fill   => "the next lot"
  :bag    => "into the sack"
}

pub view Controls() {
  <div class="controls">
    <div class="chores" role="group" aria-label="Chores">
      for chore in Chore.all { <ChoreButton chore={chore}/> }
    </div>
    <p id="waiting" class="sr-only" role="status">
      if not session.waiting.presses.is_empty() {
        "Waiting: {session.waiting.presses.map(press => label(press.chore)).join(", ")}"
      }
    </p>
    <label class="breeze">
      <span>
        <Icon name={icons.wind}/>
        "Breeze "
        <b>"{session.breeze} "</b>
        <small>{describe(session.breeze)}</small>
      </span>
      <input
        type="range"
        aria-label="Breeze"
        min="0"
        max="10"
        value={session.breeze}
        on.input={session.set_breeze(value)}
      />
    </label>
  </div>
}

view ChoreButton(chore: Chore) {
  live times_waiting = session.waiting.presses.count(press => press.chore == chore)

  <button
    aria-label={label(chore)}
    aria-describedby={if @times_waiting > 0 { "waiting-{chore.name}" } else { none }}
    class.advised={session.advice == :next(chore)}
    class.playing={session.chore == chore}
    on.click={session.ask_for(chore)}
  >
    match chore {
      :toss => <Icon name={icons.arrows_up_from_line}/>
      :jiggle => <Icon name={icons.move_horizontal}/>
      :rub => <Icon name={icons.hand}/>
      :pick => <Icon name={icons.pointer}/>
      :scoop => <Icon name={icons.shovel}/>
      :fill => <Icon name={icons.shopping_basket}/>
      :bag => <Icon name={icons.wheat}/>
    }
    <span>{label(chore)} <small>{purpose(chore)}</small></span>
    if @times_waiting > 0 {
      <span id="waiting-{chore.name}" class="waiting">
        if @times_waiting == 1 { "waiting" } else { "{@times_waiting} waiting" }
      </span>
    }
  </button>
}
