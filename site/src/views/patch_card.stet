// One patch's past, and the futures that are still open to it.
import icons { Icon }
import ../rules/cloth { Patch }
import ../rules/colors { Color, Dye, Side }
import ../rules/grid { Spot }
import ../rules/hope
import ../rules/lens
import ../state/session
import ./swatch { Swatch }

pub view PatchCard(spot: Spot) {
  patch = session.game.cloth[spot]

  <section class="panel patch" aria-label="The patch under the stamp">
    <header aria-live="polite" aria-atomic="true">
      <Swatch color={patch.color}/>
      <div>
        <h2>"Patch {grid.name_of(spot)}"</h2>
        <p class="state">{describe(patch, session.game.is_boiled)}</p>
      </div>
    </header>
    <ol class="record" aria-label="Its baths">
      for round, dye in session.game.baths key round {
        fate = fate_in(round, dye, patch)
        <li class={fate.name}><b>{dye.label}</b>" {fate.words}"</li>
      }
    </ol>
    if not session.game.baths_to_come().is_empty() { <Futures spot={spot}/> }
  </section>
}

fn describe(patch: Patch, is_boiled: Bool) -> Text {
  if is_boiled { return patch.color.label }
  wax = if patch.is_waxed { "under wax" } else { "bare" }
  if patch.is_pinned { "{patch.color.label}, {wax}, pinned" } else { "{patch.color.label}, {wax}" }
}

table Fate | words: Str {
  taken    | "taken"
  resisted | "kept out"
  to_come  | "to come"
}

fn fate_in(round: Int, dye: Dye, patch: Patch) -> Fate {
  if round >= session.game.baths_done() { return :to_come }
  if patch.color.has(dye) { :taken } else { :resisted }
}

view Futures(spot: Spot) {
  game = session.game

  <h3 id="reach-heading">"Colors that it can still reach"</h3>
  <ul class="reach" aria-labelledby="reach-heading">
    for color in Color.all {
      can_reach = game.can_reach(spot, color)
      <li class.lost={not can_reach} data-tip={color.label}>
        <Swatch color={color}/>
        <span class="sr-only">{color.label}</span>
        if not can_reach { " " <small><Icon name={icons.x}/>"lost"</small> }
      </li>
    }
  </ul>
  <ul class="plans">
    for color in game.shares.targets(session.advised).filter(color => game.can_reach(spot, color)) {
      <li><b>"{color.label}: "</b>{lens.directions(game, spot, color)}</li>
    }
    for side in Side.all.filter(side => hope.has_given_up(side, game, spot)) {
      <li class="given-up">
        "None of {session.setup.name_of(side)}'s colors can be reached here."
      </li>
    }
  </ul>
}
