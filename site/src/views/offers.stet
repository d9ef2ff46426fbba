// The six colors of a draft. One that's taken keeps its place, so that none moves under the
// pointer.
import ../rules/colors { Color, targets }
import ../state/computer
import ../state/offer_focus
import ../state/session
import ../state/stray_presses
import ./swatch { Swatch }

pub view Offers() {
  opener = session.setup.name_of(session.setup.opener)
  other = session.setup.name_of(session.setup.opener.other())

  <p class="order">
    "{other} picks one color, {opener} picks two, and {other} two more. {opener} gets the last, and opens."
  </p>
  <div class="offers" role="group" aria-label="Colors to pick">
    for color in targets { <Offer color={color}/> }
  </div>
}

view Offer(color: Color) {
  owner = session.game.shares.owner(color)

  // It isn't `disabled`, which would drop the focus after each pick.
  <button
    id={offer_focus.id_of(color)}
    class="plain offer"
    class.taken={owner is not none}
    aria-disabled={owner is not none or session.person_to_pick is none}
    on.click={if not stray_presses.is_repeated_click(event) { pick(color) }}
    on.focus={offer_focus.note_focus(color)}
    on.blur={offer_focus.note_focus(none)}
  >
    <span class="color"><Swatch color={color}/><b>{color.label}</b></span>
    " "
    if computer.intended == :pick(color) {
      <span class="flag">"Picking "</span>
    } else if offer_focus.hinted == color {
      <span class="flag">"Hint "</span>
    }
    if owner is some(side) {
      <span class="holder {side.name}">"Held by {session.setup.name_of(side)}"</span>
    } else {
      <span class="needs">
        for dye in session.game.baths {
          <span class.waxed={not color.has(dye)}>
            <i>
              if color.has(dye) { "bare" } else { "waxed" }
            </i>
            " for {dye.name} "
          </span>
        }
      </span>
    }
  </button>
}

fn pick(color: Color) {
  if session.person_to_pick is not none { session.take_step(:pick(color)) }
}
