// The line under the cloth, which explains the lens or else tells of the last move or pick.
import ../rules/grid
import ../rules/lens { Lens }
import ../rules/shares { Shares }
import ../state/session
import ../state/viewing

pub view Caption() {
  <div class="caption">
    <p role="status">
      if viewing.lens is some(held) { {explain(held)} } else { {latest_news()} }
    </p>
    if viewing.lens is not none {
      <button class="small" on.click={viewing.clear()}>"Show all"</button>
    }
  </div>
}

fn patches(count: Int) -> Text { count.with_noun("patch", "patches") }

fn explain(held: Lens) -> Text {
  count = patches(lens.spots_in(held, session.game).size)
  match held {
    :reaching(color) if session.game.baths_to_come().is_empty() => "{count} ended {color.name}."
    :reaching(color) => "{count} can still end {color.name}. A number counts the waxings and scrapings that it would take."
    :given_up_by(side) =>
      "{count} can no longer reach any of {session.setup.name_of(side)}'s colors."
  }
}

fn latest_news() -> Text {
  if session.game.is_boiled {
    return "Wherever wax kept a bath out, a little dye crept in through its cracks."
  }

  if session.setup.sharing == :drafted
      and session.game.baths_done() == 0
      and session.game.moves.is_empty() {
    return draft_news(session.game.shares)
  }

  if session.history.steps.is_empty() and session.person_to_move is not none {
    return "Choose Wax or Scrape and a stamp, and then press it onto the cloth."
  }

  move = session.game.moves.last()
    else return "Choose one of the six target colors to see where it can still be reached."
  player = session.setup.player_of(session.game.side_of_move(session.game.moves.size - 1))
  verb = if move.tool == :wax { "waxed" } else { "scraped" }
  count = patches(session.history.latest_change().size)
  "Last move: {player} {verb} {count} with the {move.motif.name} at {grid.name_of(move.spot)}."
}

fn draft_news(shares: Shares) -> Text {
  color = shares.picks.last()
    else return "Read the design and the order of the baths, and pick your colors by them."
  player = session.setup.player_of(shares.side_of_pick(shares.picks.size - 1))
  news = "Last pick: {player} took {color.name}"
  left =
    shares.targets(shares.opener).first_where(it => not shares.picks.has(it)) else return "{news}."
  "{news}, and {left.name} went to {session.setup.player_of(shares.opener)}."
}
