// Sets up the next game.
import widgets/dialog
import ../rules/colors { Side }
import ../rules/designs { Design }
import ../rules/game { Pins }
import ../rules/grid
import ../rules/history { Computer }
import ../rules/opponent { Skill }
import ../rules/shares { Sharing }
import ../state/session
import ./swatch { Swatch }

table Opener | label: Str     | gist_in_draft: Str {
  you        | "You"          | "It picks first"
  computer   | "The computer" | "You pick first"
}

// The computer's levels, and then a friend.
const rivals: List<Skill?> = Skill.all.map(skill => some(skill)) + [none]

pub view NewCloth(on.close) {
  var sharing = session.setup.sharing
  var pins = session.setup.pins
  var rival = session.setup.computer?.skill
  var your_side = if session.setup.is_person(:circle) { Side.circle } else { Side.diamond }
  var opener = Opener.you
  var design = session.setup.design

  fn begin() {
    computer = @rival.map(skill => Computer { side: @your_side.other(), skill })
    you_open = @opener == :you or computer is none
    opening_side = if you_open { @your_side } else { @your_side.other() }
    if session.begin(@sharing, @pins, @design, computer, opening_side) { on.close() }
  }

  <dialog.Dialog aria-label="A new cloth" on.close={on.close()}>
    <form on.submit={begin()}>
      <div class="choices">
        <h2>"A new cloth"</h2>
        <div class="pair">
          <AskSharing answer={edit @sharing}/>
          <AskPins answer={edit @pins}/>
        </div>
        <AskRival answer={edit @rival}/>
        <div class="pair">
          <AskYourSide answer={edit @your_side} sharing={@sharing} has_friend={@rival is none}/>
          if @rival is not none { <AskOpener answer={edit @opener} sharing={@sharing}/> }
        </div>
        <AskDesign answer={edit @design}/>
        <p class="muted">"The order of the baths is drawn by lot."</p>
      </div>
      <footer>
        if session.is_under_way {
          <p class="muted">"The game that's under way will be lost."</p>
        }
        <button type="button" on.click={on.close()}>"Cancel"</button>
        <button class="primary">"Begin"</button>
      </footer>
    </form>
  </dialog.Dialog>
}

view AskSharing(edit answer: Sharing) {
  <Question
    legend="The colors"
    group="sharing"
    options={Sharing.all}
    label_of={it => it.label}
    answer={edit @answer}
  >
    view detail(sharing) { <small>{sharing.gist}</small> }
  </Question>
}

view AskPins(edit answer: Pins) {
  <Question
    legend="The pins"
    group="pins"
    options={Pins.all}
    label_of={it => it.label}
    answer={edit @answer}
  >
    view detail(pins) { <small>{pins.gist}</small> }
  </Question>
}

view AskRival(edit answer: Skill?) {
  <Question
    legend="Play against"
    group="opponent"
    options={rivals}
    label_of={it => it?.label else "A friend"}
    answer={edit @answer}
  >
    view detail(skill) { <small>{skill?.gist else "On this screen"}</small> }
  </Question>
}

// Against a friend you always open, and the question is put in words that suit you both.
view AskYourSide(edit answer: Side, sharing: Sharing, has_friend: Bool) {
  legend = if has_friend { "The side that opens" } else { "Your side" }

  <Question
    legend={legend}
    group="side"
    options={Side.all}
    label_of={side => sharing.name_of(side)}
    answer={edit @answer}
  >
    view detail(side) {
      if sharing == :fixed {
        <span class="targets">
          for color in side.fixed_targets { <Swatch color={color}/> }
        </span>
      } else if has_friend {
        <small>"{sharing.name_of(side.other())} picks first"</small>
      }
    }
  </Question>
}

view AskOpener(edit answer: Opener, sharing: Sharing) {
  <Question
    legend="Who opens"
    group="opener"
    options={Opener.all}
    label_of={it => it.label}
    answer={edit @answer}
  >
    view detail(opener) {
      if sharing == :drafted { <small>{opener.gist_in_draft}</small> }
    }
  </Question>
}

view AskDesign(edit answer: Design) {
  <Question
    class="designs"
    legend="The design that's already in wax"
    group="design"
    options={Design.all}
    label_of={it => it.label}
    answer={edit @answer}
  >
    view detail(design) {
      <Thumbnail design={design}/>
      <small>{design.gist}</small>
    }
  </Question>
}

// A card for each option, with its label above its detail.
view Question<T: Copy + Equal + Owned>(
  legend: Str,
  group: HtmlName,
  options: [T],
  label_of: fn(T) -> Text,
  edit answer: T,
  detail: view(T),
  ...fieldset,
) {
  <fieldset ...>
    <legend>{legend}</legend>
    for i, option in options key i {
      <label class="choice">
        <input
          type="radio"
          name={group}
          aria-label={label_of(option)}
          checked={@answer == option}
          on.change={@answer = option}
        />
        <b>{label_of(option)}</b>
        detail(option)
      </label>
    }
  </fieldset>
}

view Thumbnail(design: Design) {
  <svg viewBox="-0.4 -0.4 9.8 9.8" aria-hidden="true">
    for spot, is_waxed in design.wax() key spot {
      if is_waxed {
        <rect x={grid.column_of(spot)} y={grid.row_of(spot)} width="1" height="1" rx="0.3"/>
      }
    }
  </svg>
}
