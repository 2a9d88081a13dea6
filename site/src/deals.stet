// Which handful is on the table. The address says that, so any handful can be sent to a friend.
import browser
import locale
import router
import widgets/toasts
import ./save_storage
import ./setter { Level }
import ./shelf { Deal, Seed }

// Today's seed is the date's digits, so everyone gets the same handful.
pub var today = seed_for_today()

fn seed_for_today() -> Seed {
  date = locale.local_date(Clock.now()) else return 0
  Seed.of(date.year * 10_000 + date.month * 100 + date.day) else 0
}

// The day changes when the player comes back to the page, and not in the middle of a game.
task watch_the_date {
  loop {
    await Window.wait_for(["focus", "visibilitychange"])
    @today = seed_for_today()
  }
}

// An address that names no handful goes on from the last visit.
var opening = save_storage.shelf.resume(save_storage.shelf.latest_level(), @today)

pub live current = in_address() else @opening

// Otherwise a reload, Back or a friend could find another handful at this address. A link that has
// a parcel is left for sharing.stet to open.
task put_the_deal_in_the_address {
  run while in_address() is none and parcel_in_address() is none

  router.replace(link(@current))
}

fn in_address() -> Deal? {
  level = try Level.from_name(try router.query("tray"))
  seed = try Seed.of(try (try router.query("handful")).to_int())
  Deal { level, seed }
}

pub fn link(deal: Deal) -> Href { "?tray={deal.level.name}&handful={deal.seed}" }

// What comes between a handful's link and the parcel that holds a tray.
const parcel_lead = "&with="

pub fn link_with(deal: Deal, parcel: Str) -> Href {
  "?tray={deal.level.name}&handful={deal.seed}&with={parcel}"
}

pub fn parcel_in_address() -> Text? {
  if router.query("with") is some(parcel) { return parcel }

  // A link that was cut short before its parcel began has an empty one.
  (_, rest) = router.url.cut_text("{link(try in_address())}")
  if rest is some(stub) and not stub.is_empty() and parcel_lead.starts_with(stub) {
    ""
  } else {
    none
  }
}

pub action copy_link(deal: Deal) {
  skip if running

  await copy_address("{link(deal)}", "without your moves")
}

pub action copy_link_with(deal: Deal, parcel: Text) {
  skip if running

  await copy_address("{link_with(deal, parcel)}", "with your buttons, notes and crosses")
}

fn copy_address(query: Text, contents: Text) {
  address = "{window.location.origin}{window.location.pathname}{query}"
  if await Clipboard.write(address) {
    toasts.show("Copied. The link opens this handful, {contents}.", kind: :success)
  } else {
    toasts.show(
      "This browser wouldn't copy it. The link is {address}",
      kind: :warning,
      duration: 0s,
    )
  }
}

const random_seeds = 100_000

// Goes to another handful at the same level.
pub fn deal_again() {
  seed = (@current.seed + 1 + Random.below(random_seeds - 1)) % random_seeds
  router.push(link(Deal { ..@current, seed }))
}

pub fn name(deal: Deal) -> Text {
  if deal.seed == @today { "Today's handful" } else { "Handful No. {deal.seed}" }
}
