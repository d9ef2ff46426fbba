// Lowers the cloth into a bath or the boil. The step is taken while the cloth is out of sight.
import math { pi }
import ../rules/colors { Dye }
import ../rules/game { Step }
import ./session

const plunge_seconds = 2.6

// With no dye, it's the boil.
pub data Plunge { dye: Dye?, seconds: F64 = 0.0 }

pub var plunge: Plunge? = none
pub live is_busy = @plunge is not none

// From 0 to 1 and back, with a short stay at the bottom.
pub fn Plunge.depth(self) -> F64 {
  min(0.55 - 0.55 * (2.0 * pi * @seconds / plunge_seconds).cos(), 1.0)
}

pub action immerse(dye: Dye?) {
  skip if running

  step = if dye is none { Step.boil } else { :dip }
  if Window.matches_media("(prefers-reduced-motion: reduce)") {
    session.take_step(step)
    return
  }

  asked = session.history
  @plunge = Plunge { dye }
  await run_until(plunge_seconds / 2.0)

  // Another tab may have moved on meanwhile, even as far as the next bath.
  if session.history == asked { session.take_step(step) }
  await run_until(plunge_seconds)
  @plunge = none
}

fn run_until(end: F64) {
  var last_frame = await Window.next_frame()
  while (@plunge?.seconds else end) < end {
    now = await Window.next_frame()
    if edit @plunge is some(plunge) {
      plunge.seconds = min(plunge.seconds + (now - last_frame) / 1000.0, end)
    }

    last_frame = now
  }
}
