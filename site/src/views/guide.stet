// The rules, in three pictures.
import browser
import widgets/dialog
import widgets/shortcuts
import ../paint/picture
import ../rules/colors { Color, Side }
import ../rules/sample
import ../state/keys
import ./swatch { Swatch }

pub view Guide(on.close) {
  <dialog.Dialog aria-label="How to play" on.close={on.close()}>
    <div class="guide">
      <h2 tabindex="-1" autofocus>"Two players, one cloth, three baths of dye"</h2>
      <ol>
        <Stage steps={2} title="Wax or scrape">
          "Take turns to press a small stamp. Each stamp is used once a round, and the patches that it changes are pinned as they are for a while."
        </Stage>
        <Stage steps={16} title="Dip">
          "After each round the cloth goes into a bath. Bare patches take the dye, and waxed ones don't. Scraping never takes dye out."
        </Stage>
        <Stage steps={22} title="Boil">
          "The wax melts away. You score the largest connected area of each of your three colors, and corners don't connect."
        </Stage>
      </ol>
      <ul>
        <Palette title="Pure wants one dye only" colors={Side.circle.fixed_targets}/>
        <Palette title="Blend wants exactly two" colors={Side.diamond.fixed_targets}/>
        <Palette title="Nobody wants none, or all" colors={[Color.cream, :black]}/>
      </ul>
      <p class="pins">
        <b>"Long pins "</b>
        "hold until the next bath. Or choose "
        <b>"Short pins "</b>
        "in New cloth, for a tug of war. In the first two rounds they hold only against the reply, and then either side can work those patches again. "
        "In the last round they hold until the bath."
      </p>
      <p class="draft">
        <b>"Or draft your colors. "</b>
        "Choose Draft in New cloth, and Sun and Moon share out those six colors, with the design and the baths in view. "
        "The side that doesn't open picks one, the opener picks two, and the other picks two. The last goes to the opener. "
        "Each color shows whether it needs a patch bare or waxed for each bath. Picks use up no moves."
      </p>
      <details>
        <summary>"Controls and keys"</summary>
        <p>
          "Click the cloth to press the stamp, and right-click to turn it. With a finger, tap once to aim and again to press, or tap the hem to lift it. "
          "The arrow keys move the stamp, and Enter presses it. "
          "In a draft, click or tap a color to pick it, or go to it with the arrow keys and press Enter."
        </p>
        <shortcuts.Sheet commands={keys.commands}/>
      </details>
      <button class="primary" on.click={on.close()}>"To the cloth"</button>
    </div>
  </dialog.Dialog>
}

view Stage(steps: Int, title: Str, children: view()) {
  <li>
    <canvas
      width="560"
      height="560"
      aria-hidden="true"
      on.mount={picture.paint_cloth(element, sample.after(steps), 0)}
    ></canvas>
    <div><h3>{title}</h3><p>children()</p></div>
  </li>
}

view Palette(title: Str, colors: [Color]) {
  <li>
    <b>{title}</b>
    <div>
      for color in colors {
        <figure><Swatch color={color}/><figcaption>{color.label}</figcaption></figure>
      }
    </div>
  </li>
}
