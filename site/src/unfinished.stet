// The list of games that have been begun and not solved.
import widgets/dialog { Dialog }
import ./deals
import ./save_storage
import ./shelf { Game }

pub view Unfinished(on.close) {
  live games = save_storage.shelf.unfinished()

  <Dialog class="unfinished" aria-label="Unfinished trays" on.close={on.close()}>
    <header>
      <h2>"Unfinished trays"</h2>
      <button on.click={on.close()}>"Close"</button>
    </header>
    if @games.is_empty() {
      <p>"No loose ends! Any tray that you begin and don't finish will wait for you here."</p>
    } else {
      // The list takes the focus if another tab finishes the entry that has it.
      <ol tabindex="-1">
        for game in @games key game.deal {
          <li><Entry game={game} on.click={on.close()}/></li>
        }
      </ol>
    }
  </Dialog>
}

view Entry(game: Game, ...a) {
  is_on_the_table = game.deal == deals.current
  placed = game.board.placed.count(it => it is not none)

  <a class="entry" href={deals.link(game.deal)} aria-current={if is_on_the_table { "page" }} ...>
    <b>{game.deal.level.label}</b>
    <span class="handful">{deals.name(game.deal)}</span>
    <span class="placed">"{placed} of {game.deal.level.size()}"</span>
    if game.trial is not none { <span class="ribbon">"Trying an idea"</span> }
    if is_on_the_table { <span class="mark">"On the table"</span> }
  </a>
}
