// How to play, with a worked example and the keys.
import widgets/dialog { Dialog }
import widgets/shortcuts { KeyCaps }
import ./button { Button, Feature, Trait, shared_count }
import ./dimming
import ./keys
import ./pictures { ButtonPicture, TraitPicture }

pub view Help(on.close) {
  <Dialog class="help" aria-label="How to play" on.close={on.close()}>
    <header>
      <h2>"How to play"</h2>
      <button class="primary" on.click={on.close()}>"Got it"</button>
    </header>
    <p>
      "Put every button in a compartment. A number on a divider says "
      <strong>"exactly how many features"</strong>
      " the buttons on each side share."
    </p>
    <Example/>
    <ul>
      <li>
        <strong>"A pinned tag"</strong>
        " gives you one feature of that compartment's button. A divider with no number tells you nothing."
      </li>
      <li>
        <strong>"Note what you know."</strong>
        " Choose a compartment, and press a feature once for yes or twice for no. The tin dims to show what still fits."
      </li>
      <li>
        <strong>"Cross out a button"</strong>
        " that can't go in an empty compartment. Choose the compartment, press Cross out on the pad, and then choose buttons, or just right-click one. The same again takes a cross off."
      </li>
      <li>
        <strong>"Try an idea"</strong>
        " to see where it leads. All that you add is tacked in with a dashed thread. Keep leaves it there, and Unpick brings back the tray that you began with. If you began by putting a button in an empty compartment, Unpick and cross out also rules that button out there."
      </li>
      <li>
        <strong>"Copy link with my tray"</strong>
        " takes your buttons, notes and crosses to another device, or to a friend. If that handful has already been played there, the page asks before it replaces anything."
      </li>
      <li>
        <strong>"Start at the 0s and 3s."</strong>
        " Across a 0 everything differs, and across a 3 just one thing does."
      </li>
      <li>
        <strong>"You never have to guess."</strong>
        " Only one arrangement works, and Hint shows the way to it, a feature at a time."
      </li>
    </ul>
    <label>
      <input
        type="checkbox"
        role="switch"
        checked={dimming.counts_for_me}
        on.change={dimming.set_counts_for_me(checked)}
      />
      "Also dim buttons that would break a number"
    </label>
    <Keys/>
  </Dialog>
}

const left = Button { color: :red, shape: :round, size: :large, holes: :four_holes }
const right = Button { color: :red, shape: :flower, size: :small, holes: :four_holes }

view Example() {
  <figure>
    <div class="pair">
      <ButtonPicture button={left}/>
      <b>"{shared_count(left, right)}"</b>
      <ButtonPicture button={right}/>
    </div>
    <figcaption>
      for feature in Feature.all {
        is_shared = left.get(feature) == right.get(feature)
        <span class.shared={is_shared}>
          if is_shared { "✓ Same {feature.name}" } else { "✗ Different {feature.name}" }
        </span>
      }
    </figcaption>
  </figure>
}

view Keys() {
  <details>
    <summary>"Keys"</summary>
    <p>
      "The arrows move round the tray, and Tab goes on to the tin. There Enter places a button, or crosses it out after X. These keys make notes:"
    </p>
    <div class="note-keys">
      for trait in Trait.all {
        <span role="group" aria-label={trait.label}>
          <TraitPicture trait={trait}/><KeyCaps keys={keys.key_for(trait)}/>
        </span>
      }
    </div>
    <shortcuts.Sheet commands={keys.general()}/>
  </details>
}
