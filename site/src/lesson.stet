// The list of things to try, and the explanation behind it.
import icons { Icon }
import widgets/dialog
import widgets/shortcuts

import ./challenges { Challenge }
import ./keys
import ./session

pub view Challenges() {
  live next = Challenge.all.first_where(it => not session.achieved.has(it))

  <section>
    <h2>"Things to try"</h2>
    <ol class="challenges">
      for challenge in Challenge.all {
        is_done = session.achieved.has(challenge)
        <li class.done={is_done} class.next={challenge == @next}>
          <Icon name={if is_done { icons.circle_check } else { icons.circle }}/>
          <span>{challenge.title}</span>
          if is_done { <span class="sr-only">" (done)"</span> }
          if challenge == @next { <small>{challenge.hint}</small> }
        </li>
      }
    </ol>
    <button class="small make" on.click={make_your_own()}>
      <Icon name={icons.coffee}/>"Make your own"
    </button>
  </section>
}

fn make_your_own() {
  session.send(:start_with(:doughnut))
  session.switch_coffee(true)
}

pub view Explanation() {
  var is_open = false

  <button on.click={@is_open = true}><Icon name={icons.lightbulb}/>"Why are they the same?"</button>
  if @is_open {
    <dialog.Dialog
      class="explanation"
      aria-label="Why they're the same"
      on.close={@is_open = false}
    >
      <h2 tabindex="-1" autofocus>"Why a doughnut is a mug"</h2>
      <p>
        "In topology, you may stretch and squash a shape as much as you like, and it counts as the "
        "same shape so long as you never tear it or stick it to itself. A mug's cup is only a deep "
        "dent. Its one real hole is in the handle, and that's the doughnut's hole."
      </p>
      <h3>"What kneading can't change"</h3>
      <p>
        <strong>"Pieces"</strong>
        " are separate lumps. "
        <strong>"Tunnels"</strong>
        " are holes that you could thread a string through. "
        <strong>"Cavities"</strong>
        " are pockets of air with no way out, as in the coconut. If two shapes differ in any of "
        "these, no kneading turns one into the other. Matching isn't always enough, though: two "
        "linked rings have the same counts as two loose ones."
      </p>
      <h3>"How the clay knows"</h3>
      <p>
        "The lump is a few thousand cells, stacked like oranges so that each touches 14 others. "
        "Before a cell is emptied or filled, it looks at just those 14. If the clay among them is "
        "one patch, and so is the air, the move is safe. Two patches of clay would make the cell a "
        "bridge, and two patches of air would make it a plug, so it stays as it is."
      </p>
      <details>
        <summary>"Keyboard shortcuts"</summary>
        <shortcuts.Sheet commands={keys.commands}/>
      </details>
      <footer>
        <button class="primary" on.click={@is_open = false}>"Back to the clay"</button>
      </footer>
    </dialog.Dialog>
  }
}
