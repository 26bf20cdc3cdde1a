// The rules, with a worked example.
import widgets/dialog
import widgets/shortcuts { KeyCaps }
import ../rules/effect { Effect }
import ../rules/hull { Hull }
import ./figures { Figures }

const one = Hull.symmetric().nozzles[1].effect()
const other = Hull.symmetric().nozzles[3].effect()

pub view HowToPlay(on.close) {
  <dialog.Dialog aria-label="How to play" on.close={on.close()}>
    <h2 tabindex="-1" autofocus>"How to play"</h2>
    <p>
      "Each of the eight switches fires one nozzle, and one nozzle is dead. Work out which is which, and the autopilot will dock by your diagram, mistakes and all."
    </p>
    <p>
      "A nozzle pushes the capsule away from where it points, and spins it by its lever arm: the squares between its line and the center. A slanted nozzle acts as two straight ones. You fire two at once, so the dials show their sum. On the Trainer:"
    </p>
    <dl class="sum">
      <Term name="Nozzle 2" shown={one}/>
      <Term name="Nozzle 4" shown={other}/>
      <Term name="The dials" shown={one.plus(other)}/>
    </dl>
    <p>
      "That finds the pair, but not which is which. So keep one switch and change its partner. The dead nozzle adds nothing. Six well-chosen tests are always enough."
    </p>
    <p>
      "Stuck? Once in each mission, pick up a label and ask ground control to place it. That costs the third star. It will only place a label that your readings settle: one that’s on the same nozzle in every wiring that fits the log, even if only by elimination. If it declines, you lose nothing, and can ask again. All help is free once the third star is out of reach."
    </p>
    // An example with real letters would be some Lifeboat's cheapest survey.
    <p>
      "In a Lifeboat, a chart prices each pair, and locks six. So plan a survey: six unlocked pairs that link the eight switches into two groups of four. Each group is a chain, like WX XY YZ, or a fan, like WX WY WZ. Any survey finds the wiring. Par is the price of the cheapest, and the tank holds 4 more. Fire any open pairs you like, but the third star needs you to spend par or less."
    </p>
    <p class="wide-only muted">
      <KeyCaps keys="a"/>
      " to "
      <KeyCaps keys="h"/>
      " flip switches, and "
      <KeyCaps keys="t"/>
      " fires the test. "
      "To label a nozzle, type its number and then a letter, or "<KeyCaps keys="x"/>" for dead. "
      "On a chart, the arrow keys move, and "<KeyCaps keys="enter"/>" presses a pair."
    </p>
    <footer><button class="primary" on.click={on.close()}>"Roger"</button></footer>
  </dialog.Dialog>
}

view Term(name: Str, shown: Effect) {
  <div><dt>{name}</dt><dd><Figures shown={shown}/></dd></div>
}
