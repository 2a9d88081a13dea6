// The title, and the ways to get to another handful.
import icons { Icon }
import ./deals
import ./help { Help }
import ./save_storage
import ./setter { Level }
import ./shelf { Deal }
import ./unfinished { Unfinished }

pub view Masthead() {
  var shows_help = false
  var shows_unfinished = false

  <header>
    <h1>"Buttons " <small>"From the Biscuit Tin"</small></h1>
    <nav aria-label="Size of tray">
      for level in Level.all { <LevelLink level={level}/> }
    </nav>
    <div class="tools">
      if deals.current.seed != deals.today {
        <a
          class="button ghost"
          href={deals.link(Deal { ..deals.current, seed: deals.today })}
          aria-label="Today"
          data-tip="Today's handful"
        >
          <Icon name={icons.calendar}/>
        </a>
      }
      <button aria-label="New handful" on.click={deals.deal_again()}>
        <Icon name={icons.shuffle}/>
        <span class="roomy">"New handful"</span>
      </button>
      <button class="ghost" aria-label="Unfinished" on.click={@shows_unfinished = true}>
        <span class="spool"><Icon name={icons.spool}/></span>
        <span class="word">"Unfinished"</span>
      </button>
      <button
        class="ghost"
        aria-label="Copy link"
        data-tip="Copy a link to this handful"
        on.click={deals.copy_link(deals.current)}
      >
        <Icon name={icons.link}/>
      </button>
      <button
        class="ghost"
        aria-label="How to play"
        data-tip="How to play"
        on.click={@shows_help = true}
      >
        <Icon name={icons.circle_question_mark}/>
      </button>
    </div>
  </header>
  if @shows_unfinished { <Unfinished on.close={@shows_unfinished = false}/> }
  if @shows_help { <Help on.close={@shows_help = false}/> }
}

view LevelLink(level: Level) {
  is_current = level == deals.current.level
  deal = if is_current { deals.current } else { save_storage.shelf.resume(level, deals.today) }
  is_done = save_storage.shelf.has_won(Deal { level, seed: deals.today })

  <a
    id="level-{level.name}"
    href={deals.link(deal)}
    aria-current={if is_current { "page" }}
    data-tip={if is_done { "Today's is solved" }}
  >
    {level.label}
    <small>
      "{level.size()} buttons"
      if is_done {
        <span class="done" role="img" aria-label="Today's is solved">" ✓"</span>
      }
    </small>
  </a>
}
