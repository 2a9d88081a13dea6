// Reads and writes saves in the browser's storage. save_rules.stet says which of them count.
import json
import page
import storage
import widgets/toasts
import ./board { Board }
import ./old_key
import ./puzzle { Puzzle }
import ./save_rules { Save, assemble, next_save, save_that_counts, still_needed }
import ./shelf { Deal, Shelf }
import ./solver { Solved }
import ./trial { Position }

const prefix = "game/"

fn key_of(save: Save) -> Text { prefix + save.id }

var heard = in_storage([])

// Saves that the browser has refused. The game goes on from them, and they're tried at each move.
var refused = List<Save>()

pub live all = @heard + @refused
pub live shelf = assemble(old_key.games, @all)

live other_tabs = storage.watch(prefix, on.outside_change: read_again())

fn read_again() { @heard = in_storage(@heard) }

// A save never changes, so only new ones are read. One that's damaged is passed over.
fn in_storage(known: [Save]) -> List<Save> {
  places = Map.of(List.filled_by(known.size, at => at), at => (key_of(known[at]), at))
  Storage.keys(:local).filter(key => key.starts_with(prefix)).filter_map(key => {
    if places.get(key) is some(at) { return known[at] }
    save = try json.try_decode<Save>(try Storage.get(:local, key))
    if key_of(save) == key { save } else { none }
  })
}

// Another tab may have saved something that this one hasn't been told of yet.
fn latest_shelf() -> Shelf {
  read_again()
  old_key.read_again()
  @shelf
}

// These three save nothing if the saved game is no longer the one that was `seen`.
pub fn save_move(deal: Deal, solved: Solved, seen: Position, next: Position) {
  var games = latest_shelf()
  games.record_move(deal, solved, seen, next)
  if games != @shelf { add(save_of_last_game(games), games) }
}

pub fn save_link(deal: Deal, solved: Solved, seen: Position, next: Position) {
  var games = latest_shelf()
  games.record_move(deal, solved, seen, next)
  if games != @shelf { add(save_of_last_game(games).as_link(), games) }
}

pub fn save_hint(deal: Deal, puzzle: Puzzle, seen: Board) {
  var games = latest_shelf()
  games.record_hint(deal, puzzle, seen)
  if games != @shelf { add(save_of_last_game(games), games) }
}

fn save_of_last_game(games: Shelf) -> Save {
  game = games.games.last() else panic("the game that was played is on the shelf")
  next_save(@all, page.uuid(), game, Clock.now())
}

// Nothing is cleared up until all has been written, so a full storage loses nothing older.
fn add(latest: Save, games: Shelf) {
  needed = still_needed(@all, latest, games)
  has_warned = not @refused.is_empty()
  @refused = write((@refused + [latest]).filter(save => is_among(needed, save)))
  if @refused.is_empty() { clear_up(needed, games) } else if not has_warned { warn() }
  @heard = in_storage(needed)
}

fn is_among(saves: [Save], save: Save) -> Bool { saves.any(it => it.id == save.id) }

// Returns those that the browser refuses.
fn write(saves: [Save]) -> List<Save> {
  var unwritten = List<Save>()
  for save in saves {
    was_written = Storage.set(:local, key_of(save), json.encode(save))
    if not was_written { unwritten.push(save) }
  }

  unwritten
}

fn warn() {
  toasts.show("Your changes couldn't be saved on this device.", kind: :error, duration: 0s)
}

// Removes only what this tab has heard of, so never a save that another has just made.
fn clear_up(needed: [Save], games: Shelf) {
  for save in @heard {
    if not is_among(needed, save) { _ = Storage.set(:local, key_of(save), none) }
  }

  gone = old_key.games
    .map(game => game.deal)
    .filter(deal => save_that_counts(needed, deal) is not none or not games.has_game(deal))
  old_key.take_out(gone)
}
