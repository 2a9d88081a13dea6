// The "games" key, under which earlier versions of the page saved every game. A game is taken out
// once it has a save of its own or has had to make room, and none is put in, so a tab that's behind
// can lose nothing by rewriting the key.
import json { Json }
import storage
import ./shelf { Deal, Game }

// The game that was played last is at the end.
pub data OldShelf { games: List<Game> = [] }
pub OldShelf is Json

data UnreadShelf { games: List<json.RawJson> }
UnreadShelf is Json

pub fn OldShelf.from_text(text: Str) -> OldShelf? {
  if json.try_decode<OldShelf>(text) is some(whole) { return whole }

  // One game that's damaged mustn't cost the player the rest.
  unread = try json.try_decode<UnreadShelf>(text)
  OldShelf { games: unread.games.filter_map(game => json.try_decode<Game>(game.text())) }
}

live slot = storage.slot("games", OldShelf {}, from_text: OldShelf.from_text)
pub live games = @slot.value.games

pub fn read_again() { @slot.read_again() }

// With nothing to take out, the key isn't written at all.
pub fn take_out(deals: List<Deal>) {
  if not deals.is_empty() {
    @slot.change(it => it.games.retain(game => not deals.has(game.deal)))
  }
}
