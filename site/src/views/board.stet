// The cloth, on two canvases. The lower has the cloth itself, and is painted only when the game
// changes. The upper has whatever follows the pointer.
import browser
import ../paint/liquid
import ../paint/marks
import ../paint/outline { Point }
import ../paint/pens { fresh_pen }
import ../paint/picture
import ../rules/grid { Spot }
import ../rules/score
import ../state/computer
import ../state/hand
import ../state/session
import ../state/stray_presses
import ../state/vat
import ../state/viewing

const resolution = 1400

pub view Board() {
  var pressed_on: Spot? = none

  live aimed = if computer.intended is some(:press(move)) { some(move) } else { hand.move }
  live latest_change = session.history.latest_change()

  task paint_cloth {
    restart on session.history

    await next_draw()
    picture.paint_cloth(document.element("canvas#cloth"), session.game, session.setup.seed)
  }

  task paint_marks {
    restart on session.game, @aimed, hand.cursor, viewing.lens, vat.plunge

    await next_draw()
    pen = fresh_pen(document.element("canvas#marks")) else return
    if vat.plunge is some(plunge) {
      liquid.paint_liquid(pen, plunge.dye, plunge.depth(), plunge.seconds)
      return
    }

    if viewing.lens is some(lens) {
      marks.paint_lens(pen, session.game, lens)
    } else if session.game.is_boiled {
      tally = score.tally(session.game.forecast())
      marks.paint_largest_areas(pen, tally, 5.0)
      marks.paint_area_sizes(pen, tally)
    }

    marks.paint_latest_change(pen, @latest_change)
    if @aimed is some(move) {
      marks.paint_stamp(pen, session.game, move)
    } else if hand.cursor is some(spot) {
      marks.paint_cursor(pen, spot)
    }
  }

  // A stamp is only pressed where it has been aimed. A mouse aims by hovering, and a finger by its
  // first tap. Sliding to another patch before letting go calls the press off.
  fn release(event: PointerEvent) {
    spot = replace(edit @pressed_on, none) else return
    if spot_under(event) != spot { return }
    stray_presses.note_click_on_cloth(event)
    if hand.cursor == spot { hand.press() } else { hand.rest_on(spot) }
  }

  fn hover(event: PointerEvent) {
    if stray_presses.is_tremor(event) { return }
    stray_presses.forget_click_on_cloth()
    hand.hover_over(spot_under(event))
  }

  fn leave() {
    stray_presses.forget_click_on_cloth()
    hand.lift()
  }

  <div class="board">
    <canvas id="cloth" width={resolution} height={resolution} aria-hidden="true"></canvas>
    <canvas
      id="marks"
      width={resolution}
      height={resolution}
      role="application"
      aria-label="The cloth"
      aria-description="The arrow keys move the stamp, and Enter presses it."
      tabindex="0"
      on.pointerdown={
        counts =
          event.button == 0 and not event.ctrl and not stray_presses.is_second_click_on_cloth(event)
        @pressed_on = if counts { spot_under(event) } else { none }
        if spot_under(event) is none { hand.lift() }
      }
      on.pointermove={if not event.touch { hover(event) }}
      on.pointerleave={if not event.touch and not event.pen { leave() }}
      on.pointerup={release(event)}
      on.contextmenu.prevent={hand.turn()}
      on.keydown.enter.prevent={if not stray_presses.is_held(event) { hand.press() }}
      on.keydown.space.prevent={if not stray_presses.is_held(event) { hand.press() }}
    ></canvas>
  </div>
}

fn spot_under(event: PointerEvent) -> Spot? {
  scale = outline.picture_size / event.width
  outline.spot_under(Point { x: event.x * scale, y: event.y * scale })
}
