import browser
import ./paint/picture
import ./rules/designs { Design }
import ./rules/game { Game }

view Page() {
  game = Game([:turmeric, :madder, :indigo], :pure, Design.ceplok.wax())

  <main>
    <canvas
      id="cloth"
      width="1400"
      height="1400"
      style.width="600px"
      role="img"
      aria-label="The cloth"
      on.mount={picture.paint_cloth(element, game)}
    ></canvas>
  </main>
}
