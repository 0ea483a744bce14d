// What the page assumes, and what it leaves out.
import widgets/dialog

pub view About(on.close) {
  <dialog.Dialog aria-label="How it works" on.close={on.close()}>
    <h2>"How it works"</h2>
    <p>"The page models a steady day, with the feed spread evenly through it."</p>
    <p>
      <strong>"The flow "</strong>
      "is what the weakest pumps can lift. Everywhere else the water has to fall, by enough to "
      "cover the pipe's friction and the head that the next part needs."
    </p>
    <p>
      <strong>"The water has settled "</strong>
      "when another lap changes nothing. A loop fails to settle if its oxygen runs out, or if a "
      "waste would climb to 10,000 mg/L."
    </p>
    <p>
      <strong>"The capacity "</strong>
      "is the most fish, at your weight and feeding rate, that meet every limit. The feed cap "
      "looks only at the water, and not at the room in the tanks."
    </p>
    <p>
      <strong>"The growth plan "</strong>
      "grows today's fish by their feed, a day at a time, and judges each day as if its fish, "
      "weight and feed rate were typed under Stock. A thinning takes the fewest fish that keep "
      "every day within limits until the next one."
    </p>
    <p>
      <strong>"A stage that's off "</strong>
      "treats nothing, as all of the water takes its bypass. Its level and inlet head still count, "
      "and pumps that are off lift nothing."
    </p>
    <p>
      <strong>"In the picture, "</strong>
      "water levels are to scale, but the vessels aren't. A cone's head is pressure, so it isn't "
      "drawn as height."
    </p>
    <p class="alert warning">
      "The figures are samples, so replace them with your suppliers' before you rely on them. The "
      "model leaves out carbon dioxide, pH, peaks after meals and the weeks that a new filter "
      "takes to start."
    </p>
    <footer><button class="primary" on.click={on.close()}>"Close"</button></footer>
  </dialog.Dialog>
}
