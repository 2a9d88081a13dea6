// The card that says what's going on, and what to do next.
import icons { Icon }
import page
import ./advice
import ./board { Board }
import ./choice
import ./dimming
import ./explaining { explain, nudge }
import ./history
import ./moves
import ./play
import ./words { button_name, complaints, place_name }

// The least height of the message, for as long as this board is showing. It's part of what keeps
// Hint under the finger, all of which guide.css explains.
data Hold { height: F64, board: Board }

pub view Guide(...div) {
  var hold: Hold? = none
  live held_height = if @hold is some(it) and it.board == play.board { it.height } else { 0.0 }

  fn press_hint() {
    is_explanation_showing = advice.stage == :explained
    height = if not is_explanation_showing and page.rect("#message") is some(it) {
      it.height
    } else {
      @held_height
    }

    advice.go_on()
    @hold = Hold { height, board: play.board }
  }

  <div class="perch" ...>
    <section class="guide slip" class.hinting={advice.hint is not none} aria-label="Guide">
      <div class="message" id="message" role="status" style.--held="{@held_height}px">
        if advice.hint is some(hint) {
          <p class="hint">
            if advice.stage == :nudged {
              {nudge(play.puzzle, hint)}
            } else {
              {explain(play.puzzle, play.board, hint)}
            }
          </p>
        } else {
          <Situation/>
        }
      </div>
      <div class="actions">
        <button class="primary" disabled={play.is_won} on.click={press_hint()}>
          <Icon name={icons.lightbulb}/>
          {hint_button_label()}
        </button>
        if advice.hint is not none {
          <button class="aside ghost" on.click={advice.dismiss()}>"Hide hint"</button>
        } else if choice.compartment is some(at) and play.board.placed[at] is not none {
          <button class="aside" on.click={moves.put_back(at)}>"Put back"</button>
        }
        <Tool
          name="Undo"
          icon={icons.undo_2}
          disabled={not history.can_undo}
          on.click={moves.undo()}
        />
        <Tool
          name="Redo"
          icon={icons.redo_2}
          disabled={not history.can_redo}
          on.click={moves.redo()}
        />
        <Tool
          name="Start over"
          icon={icons.eraser}
          disabled={play.position.is_blank()}
          on.click={moves.start_over()}
        />
      </div>
      <Idea/>
    </section>
  </div>
}

// The row takes the focus when the button that had it goes.
view Idea() {
  <div class="idea" class.trying={play.is_trying} role="group" aria-label="Trial" tabindex="-1">
    if play.is_trying {
      <button on.click={moves.keep()}><Icon name={icons.check}/>"Keep"</button>
      <button on.click={moves.unpick()}><Icon name={icons.scissors}/>"Unpick"</button>
      if play.position.guess() is some(guess) {
        <button
          class="unpick-and-cross-out"
          data-tip="Crosses out the {button_name(guess.button)} for {place_name(play.puzzle, guess.at)}"
          on.click={moves.unpick_and_cross_out()}
        >
          "Unpick and cross out"
        </button>
      }
    } else {
      <button disabled={play.is_won} on.click={moves.try_an_idea()}>
        <Icon name={icons.spline}/>
        "Try an idea"
      </button>
      <small>"You can unpick it all in one go"</small>
    }
  </div>
}

view Tool(name: Str, icon: icons.Drawing, ...button) {
  <button class="tool ghost icon" aria-label={name} data-tip={name} ...><Icon name={icon}/></button>
}

fn hint_button_label() -> Text {
  hint = advice.hint else return "Hint"
  if advice.stage == :nudged { return "Explain" }
  match hint {
    :wrong_button(_, _) => "Put it back"
    :wrong_note(_) | :wrong_cross(_) => "Rub it out"
    :step(step) => if step.finding is :button(_) { "Place it" } else { "Note it" }
  }
}

view Situation() {
  problems = complaints(play.puzzle, play.board)

  if problems.first() is some(first) {
    <p class="complaint">
      {first}
      if problems.size > 1 { <small>" ({problems.size - 1} more to mend)"</small> }
    </p>
  }
  if problems.is_empty() or choice.current != :nothing { <p class="prompt">{prompt()}</p> }

  // Crossing out a button that was already dimmed changes nothing else that's read aloud.
  if choice.current is :crossing(at) {
    <p class="sr-only">"{play.board.crosses.count(it => it.at == at)} crossed out."</p>
  }
}

fn prompt() -> Text {
  if play.is_won {
    return "Every number adds up, and no other arrangement would do."
  }

  match choice.current {
    :nothing if play.is_trying => "You're trying an idea, so all that you add is only tacked in. Keep it, or unpick it to get back the tray that you began with."
    :nothing => "Each number counts what two buttons share, out of color, shape, size and holes. A pinned tag gives one feature away. Choose a compartment to see what fits."
    :compartment(at) => about_compartment(at)
    :crossing(at) =>
      "{how_many_fit(at)}. Choose any button to cross it out, or to take its cross off."
    :button(button) => {
      homes = dimming.homes_for(button).size
      places = if homes == 0 {
        "no compartment"
      } else {
        homes.with_noun("compartment", "compartments")
      }

      "The {button_name(button)} fits {places}."
    }
  }
}

fn about_compartment(at: Size) -> Text {
  place = place_name(play.puzzle, at)
  if play.board.placed[at] is some(button) { return "{place} holds the {button_name(button)}." }
  suspects = if play.board.crosses.any(it => it.at == at) { "a note, a cross" } else { "a note" }
  match dimming.buttons_for(at).size {
    0 => "{how_many_fit(at)}, so {suspects} or a button must be wrong."
    1 => "{how_many_fit(at)}. Choose it from the tin."
    else => "{how_many_fit(at)}. Choose one, or note a feature."
  }
}

fn how_many_fit(at: Size) -> Text {
  place = place_name(play.puzzle, at)
  match dimming.buttons_for(at).size {
    0 => "Nothing in the tin fits {place}"
    1 => "Just one button fits {place}"
    count => "{count} buttons fit {place}"
  }
}
