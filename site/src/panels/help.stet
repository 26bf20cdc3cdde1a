// The rules, with a worked example.
import widgets/dialog
import widgets/shortcuts { KeyCaps }
import ../rules/effect { Effect }
import ../rules/hull { Hull }
import ./figures { Figures }

const one = Hull.symmetric().nozzles[1].effect()
const other = Hull.symmetric().nozzles[3].effect()

pub view Help(on.close) {
  <dialog.Dialog aria-label="How to play" on.close={on.close()}>
    <h2>"How to play"</h2>
    <p>
      "Each of the eight switches fires one nozzle, and one nozzle is dead. Work out which is which, and the autopilot will dock by your diagram, mistakes and all."
    </p>
    <p>
      "A nozzle pushes the capsule away from where it points, and spins it by its lever arm: the squares between its line and the center. A slanted nozzle acts as two straight ones. You fire two at once, so the dials show their sum. On the Trainer:"
    </p>
    <dl class="sum">
      <Term name="Nozzle 2" shown={one}/>
      <Term name="Nozzle 4" shown={other}/>
      <Term name="The dials" shown={one.plus(other)}/>
    </dl>
    <p>
      "That finds the pair, but not which is which. So keep one switch and change its partner. The dead nozzle adds nothing. Six well-chosen tests are always enough."
    </p>
    <p class="wide-only muted">
      <KeyCaps keys="a"/>
      " to "
      <KeyCaps keys="h"/>
      " flip switches, and "
      <KeyCaps keys="t"/>
      " fires the test. "
      "To label a nozzle, type its number and then a letter, or "<KeyCaps keys="x"/>" for dead."
    </p>
    <footer><button class="primary" on.click={on.close()}>"Roger"</button></footer>
  </dialog.Dialog>
}

view Term(name: Str, shown: Effect) {
  <div><dt>{name}</dt><dd><Figures shown={shown}/></dd></div>
}
