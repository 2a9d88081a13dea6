// Links that carry a tray.
import icons { Icon }
import router
import widgets/dialog
import widgets/toasts
import ./deals
import ./moves
import ./parcel { are_alike, can_send, pack, unpack }
import ./play
import ./save_rules { fate_of_link, save_that_counts }
import ./save_storage

live is_on_offer = can_send(play.solved, play.board)

pub view Sharing() {
  <button class="sharing plain" disabled={not @is_on_offer} on.click={copy_with_tray()}>
    <Icon name={icons.link}/>
    "Copy link with my tray"
  </button>
}

pub fn copy_with_tray() {
  if @is_on_offer {
    deals.copy_link_with(deals.current, pack(deals.current, play.puzzle, play.board))
  }
}

// The parcel stays in the address until it's been dealt with, so a reload asks again. If another
// tab changes the tray first, this starts again from that tray.
task open_the_parcel {
  restart on deals.parcel_in_address(), deals.current, play.position

  parcel = deals.parcel_in_address() else return
  sent = unpack(deals.current, play.solved, parcel) else {
    toasts.show(
      "The tray in this link couldn't be read. The link may have been cut short.",
      kind: :warning,
      duration: 0s,
    )

    return drop_the_parcel()
  }

  if are_alike(play.puzzle, sent, play.board) { return drop_the_parcel() }
  if not play.position.is_blank() and not await may_replace() { return drop_the_parcel() }
  moves.lay_out(sent)
  if play.board != sent { return }
  drop_the_parcel()
  open_again_if_it_gives_way(parcel)
}

// This tab may not yet have heard of a move that another made while it was loading. The link's tray
// gives way to such a move, so the link has to be opened again, and will then ask.
action open_again_if_it_gives_way(parcel: Text) {
  restart if running

  deal = deals.current
  laid_out = copy save_that_counts(save_storage.all, deal) else return
  await until deals.current != deal or fate_of_link(save_storage.all, laid_out) != :holds
  if deals.current == deal and fate_of_link(save_storage.all, laid_out) == :gave_way {
    router.replace(deals.link_with(deal, parcel))
  }
}

fn drop_the_parcel() { router.replace(deals.link(deals.current)) }

fn may_replace() -> Bool {
  await dialog.confirm(
    "Replace your tray?",
    detail: "You've already {if play.is_won { "solved" } else { "begun" }} this handful, and the link has a different tray. If you take it, Undo brings yours back until you reload.",
    accept: "Take the link's tray",
    decline: "Keep mine",
    is_destructive: true,
  )
}
