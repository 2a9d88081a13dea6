// Reads and writes saves in the browser's storage. save_rules.stet says which of them count.
import json
import page
import storage
import widgets/toasts
import ./old_key
import ./save_rules { Save, assemble, next_save, save_that_counts, still_needed }
import ./shelf { Deal, Shelf }

const prefix = "game/"

fn key_of(save: Save) -> Text { prefix + save.id }

var heard = in_storage([])

// Saves that the browser has refused. The game goes on from them, and they're tried at each move.
var refused = List<Save>()

live all = @heard + @refused
pub live shelf = assemble(old_key.games, @all)

live other_tabs = storage.watch(prefix, on.outside_change: read_again())

fn read_again() { @heard = in_storage(@heard) }

// A save never changes, so only new ones are read. One that's damaged is passed over.
fn in_storage(known: [Save]) -> List<Save> {
  places = Map.of(List.filled_by(known.size, at => at), at => (key_of(known[at]), at))
  Storage.keys(:local).filter(key => key.starts_with(prefix)).filter_map(key => {
    if places.get(key) is some(at) { return known[at] }
    save = try json.try_decode<Save>(try Storage.get(:local, key))
    if key_of(save) == key { save } else { none }
  })
}

// When a link's tray was last laid out in a saved game, which is 0 if none has been.
pub fn link_time(deal: Deal) -> Size? { save_that_counts(@all, deal)?.link_time }

// Saves the game that `play` puts last on the shelf, if it changes anything.
pub fn change(play: fn(edit Shelf), is_link: Bool = false) {
  read_again()
  old_key.read_again()
  var changed = copy @shelf
  play(edit changed)
  if changed == @shelf { return }

  game = changed.games.last() else panic("the game that was played is on the shelf")
  latest = next_save(@all, page.uuid(), game, Clock.now(), is_link)
  needed = still_needed(@all, latest, changed)
  had_failed = not @refused.is_empty()
  @refused = (@refused + [latest]).filter(save => is_among(needed, save) and not store(save))
  if @refused.is_empty() {
    tidy_up(needed, changed)
  } else if not had_failed {
    toasts.show("Your changes couldn't be saved on this device.", kind: :error, duration: 0s)
  }

  @heard = in_storage(needed)
}

fn is_among(saves: [Save], save: Save) -> Bool { saves.any(it => it.id == save.id) }

fn store(save: Save) -> Bool { Storage.set(:local, key_of(save), json.encode(save)) }

// Removes only what this tab has heard of, so never a save that another has just made.
fn tidy_up(needed: [Save], games: Shelf) {
  for save in @heard {
    if not is_among(needed, save) { _ = Storage.set(:local, key_of(save), none) }
  }

  gone = old_key.games
    .map(game => game.deal)
    .filter(deal => save_that_counts(needed, deal) is not none or not games.has_game(deal))
  old_key.take_out(gone)
}
