// The lid, which goes back on the tin once the tray is solved.
import ./deals
import ./play
import ./save_storage
import ./setter { Level }
import ./shelf { Deal }

pub view Lid() {
  todays = Deal { ..deals.current, seed: deals.today }

  <section class="lid" aria-label="Solved">
    <p class="flourish" aria-hidden="true">"✿ ✿ ✿"</p>
    <h2>"All sewn up"</h2>
    <p class="tally">"{play.puzzle.size()} buttons, {hint_tally(play.hints_taken)}"</p>
    <div class="handfuls">
      if not save_storage.shelf.has_won(todays) {
        <a class="button" href={deals.link(todays)}>"Today's handful"</a>
      }
      <button on.click={deals.deal_again()}>"Another handful"</button>
    </div>
    if Level.all.get(Int(deals.current.level) + 1) is some(larger) {
      <a href={deals.link(save_storage.shelf.resume(larger, deals.today))}>
        "Try the {larger.label}"
      </a>
    }
  </section>
}

fn hint_tally(count: Int) -> Text {
  if count == 0 { "without a hint" } else { "with {count.with_noun("hint", "hints")}" }
}
