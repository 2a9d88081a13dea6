// What a save is, and which saves count. save_storage.stet does the reading and writing.
//
// Tabs share the browser's storage with no lock, and a busy tab sees an old copy of it. So no save
// is ever overwritten. Each move adds a save of its one game, and every tab works out the same
// shelf from whichever saves there are.
import json { Json }
import ./shelf { Deal, Game, Shelf }

pub data Save {
  id: Text,
  game: Game,
  // One more than the turn of the save that this one was made from.
  turn: Size,
  // In milliseconds. It's later than any that its tab had seen, even if the clock was put back.
  time: Size,
  // The time at which a link's tray was last laid out in this game.
  link_time: Size,
}

pub Save is Json { is_saved = true }

// The link time of a game that has never had a link's tray, which is earlier than any other.
const never_linked = 0

// Two saves of a game have the same turn only if neither tab had heard of the other's. Then a link
// gives way to a player's own move, and otherwise the later move to the earlier.
fn Save.outranks(self, other: Save) -> Bool {
  if @turn != other.turn { return @turn > other.turn }
  if @link_time != other.link_time { return @link_time < other.link_time }
  if @time != other.time { @time < other.time } else { @id < other.id }
}

pub fn save_that_counts(saves: [Save], deal: Deal) -> read Save? {
  claim (result is none) == saves.all(save => save.game.deal != deal)
  claim if result is some(found) { saves.has(found) and found.game.deal == deal }

  // It's never one that has been played on from, or a link that another tab's move raced with.
  claim every save in saves {
    if result is some(found) and save.game.deal == deal {
      save.turn < found.turn or (save.turn == found.turn and found.link_time <= save.link_time)
    }
  }

  claim never panics

  var best: Size? = none
  for at, save in saves {
    if save.game.deal != deal { continue }
    if best is some(rival) and not save.outranks(saves[rival]) { continue }
    best = at
  }

  saves[try best]
}

fn does_count(saves: [Save], save: Save) -> Bool {
  save_that_counts(saves, save.game.deal)?.id == save.id
}

// `old_games` are those that are still under the old key.
pub fn assemble(old_games: [Game], saves: [Save]) -> Shelf {
  claim never panics

  unplayed = old_games.filter(game => save_that_counts(saves, game.deal) is none)
  played = saves.filter(save => does_count(saves, save)).sorted_by(save => (save.time, save.id[..]))
  Shelf(games: unplayed + played.map(save => save.game))
}

// The save to add when a game has been played.
pub fn next_save(saves: [Save], id: Str, game: Game, now: Moment) -> Save {
  // A move counts over all that its tab had seen, unless a save was edited to have the last turn.
  claim every save in saves {
    if save.game.deal == game.deal and save.turn < 1 << 56 { save.turn < result.turn }
  }

  claim never panics

  last = save_that_counts(saves, game.deal)
  time = max(Size.of(now.ms()) else 0, after(saves.map(save => save.time).max() else 0))
  Save {
    id,
    game,
    turn: after(last?.turn else 0),
    time,
    link_time: last?.link_time else never_linked,
  }
}

// A save that was edited by hand may already have the largest number.
fn after(number: Size) -> Size { Size.of(number + 1) else number }

// A link gives way to a move that another tab made at the same time. This marks the save that lays
// out its tray. Later saves carry the mark on, and `outranks` puts them behind a rival that lacks
// it.
pub fn Save.as_link(self) -> Save {
  // It counts over just as much of what came before.
  claim result.turn == @turn and result.game == @game
  claim never panics

  Save { ..self, link_time: @time }
}

// What has become of a link's tray. It's gone if the game was dropped, or another link came after.
pub type LinkFate = holds | gave_way | gone

pub fn fate_of_link(saves: [Save], laid_out: Save) -> LinkFate {
  now = save_that_counts(saves, laid_out.game.deal) else return :gone
  if now.link_time == laid_out.link_time { return :holds }
  if now.link_time < laid_out.link_time { :gave_way } else { :gone }
}

// The saves that have to stay in storage, once playing has added `latest` and left these games.
pub fn still_needed(saves: [Save], latest: Save, games: Shelf) -> List<Save> {
  claim result.has(latest)

  // Saving one handful never costs another that's on the shelf the save that counts for it.
  claim every game in games.games {
    if game.deal != latest.game.deal and save_that_counts(saves, game.deal) is some(save) {
      result.has(save)
    }
  }

  claim never panics

  saves.filter(save => {
    save.game.deal != latest.game.deal
      and does_count(saves, save)
      and games.has_game(save.game.deal)
  }) + [latest]
}
