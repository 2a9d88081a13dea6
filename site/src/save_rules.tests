import random
import ./board { Board, Note }
import ./button { Trait }
import ./samples { sample, solved_sample }
import ./trial { Position }

fn deal(seed: Int) -> Deal { Deal { level: :thimble, seed } }

fn at(ms: Int) -> Moment { Moment.checked_from_ms(ms) else panic("that's a time") }

// Leaves one note in a handful's tray, or nothing.
fn play(edit games: Shelf, seed: Int, trait: Trait?) {
  solved = solved_sample()
  var board = Board(4)
  if trait is some(it) { board.write(Note { at: 0, trait: it, is_present: true }) }
  games.record_move(deal(seed), solved, games.game(deal(seed), sample).position(), Position(board))
}

test "the saves make the shelf that was played, one to a game, whatever the clock does" {
  set_time_limit(3m)
  var rng = random.new(each(0..2)), games = Shelf(), saves = List<Save>(), has_filled = false
  for step in 0..450 {
    play(
      edit games,
      rng.below(400),
      if rng.below(2) == 0 { Trait.all[rng.below(12)] } else { none },
    )
    game = games.games.last() else panic("a game was played")
    moved = next_save(saves, "{step}", game, at(rng.below(2000) - 500))
    latest = if rng.below(4) == 0 { moved.as_link() } else { moved }

    // Another tab may look before the save that it replaces has gone.
    expect save_that_counts(saves + [latest], game.deal) == latest
    saves = still_needed(saves, latest, games)
    rng.shuffle(edit saves)
    expect assemble([], saves) == games and saves.size == games.games.size
    if saves.size == 200 { has_filled = true }
  }

  expect has_filled
}

fn save(id: Int, seed: Int, turn: Size, time: Size, link_time: Size) -> Save {
  game = Game { deal: deal(seed), board: Board(4), hints_taken: id }
  Save { id: "{id}", game, turn, time, link_time }
}

test "tabs agree on the shelf in whatever order they hear of saves" (
  numbers: List<(Bool, Bool, Bool, Bool)>,
) {
  var saves = List<Save>()
  for id, (seed, turn, time, link_time) in numbers {
    saves.push(save(id, Int(seed), Int(turn), Int(time), Int(link_time)))
  }

  games = assemble([], saves)
  expect assemble([], saves.reversed()) == games
  expect games.games.size == Set.of(saves.map(it => it.game.deal)).size
}

test "a game can be saved whatever numbers were saved before" {
  edited = save(0, 1, 1 << 56, 1 << 56, 1 << 56)
  next = next_save([edited], "next", Game { ..edited.game, hints_taken: 9 }, at(5))
  expect still_needed([edited], next, Shelf(games: [next.game])) == [next]
}

test "a link's tray holds while it's played on, and gives way only to a move that it raced with" {
  game = Game { deal: deal(1), board: Board(4) }
  link = next_save([], "link", game, at(5)).as_link()
  expect fate_of_link([link, next_save([link], "move", game, at(9))], link) == :holds
  expect fate_of_link([link, next_save([], "rival", game, at(each(1, 9)))], link) == :gave_way
  expect fate_of_link([link, next_save([link], "link 2", game, at(9)).as_link()], link) == :gone
  expect fate_of_link([], link) == :gone
}
