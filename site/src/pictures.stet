// Drawings of buttons and of single traits. Each is 100 units wide, with its center at the origin.
import ./button { Button, Trait }

// The gradients that every button uses. The page draws this once.
pub view Paints() {
  <svg class="paints" aria-hidden="true">
    <defs>
      <linearGradient id="gloss" x1="0.15" y1="0" x2="0.85" y2="1">
        <stop offset="0" stop-color="white" stop-opacity="0.5"/>
        <stop offset="0.45" stop-color="white" stop-opacity="0"/>
        <stop offset="0.6" stop-color="black" stop-opacity="0"/>
        <stop offset="1" stop-color="black" stop-opacity="0.22"/>
      </linearGradient>
      <linearGradient id="hollow" x1="0.15" y1="0" x2="0.85" y2="1">
        <stop offset="0" stop-color="black" stop-opacity="0.28"/>
        <stop offset="0.45" stop-color="black" stop-opacity="0"/>
        <stop offset="1" stop-color="white" stop-opacity="0.3"/>
      </linearGradient>
    </defs>
  </svg>
}

// Each color has its own molding on the rim, for people who can't tell the colors apart.
pub view ButtonPicture(button: Button, is_sewn: Bool = false, is_tacked: Bool = false) {
  <svg
    class="button-picture color-{button.color.name} size-{button.size.name}"
    viewBox="-50 -50 100 100"
    aria-hidden="true"
  >
    if is_tacked {
      <path class="tacking" d={edge(button.shape)} pathLength="36"/>
    }
    <path class="body" d={edge(button.shape)}/>
    <path class="gloss" d={edge(button.shape)}/>
    <circle class="molding" r="33.5" pathLength="100"/>
    <circle class="dish" r="26"/>
    <circle class="hollow" r="26"/>
    for i, (x, y) in holes(button.holes) key i { <circle class="hole" cx={x} cy={y} r="6"/> }
    if is_sewn {
      <path class="thread" d={stitches(button.holes)} pathLength="1"/>
    }
  </svg>
}

// A cross stitch, which has a pale edge so that it shows on any button.
pub view CrossPicture() {
  <svg class="cross-picture" viewBox="-50 -50 100 100" aria-hidden="true">
    <path class="halo" d={cross_stitch}/>
    <path d={cross_stitch}/>
  </svg>
}

const cross_stitch = "M-38-38L38 38M38-38L-38 38"

pub view TraitPicture(trait: Trait) {
  <svg class="trait-picture color-{trait.name}" viewBox="-50 -50 100 100" aria-hidden="true">
    match trait.feature {
      :color => {
        <rect class="wound" x="-30" y="-34" width="60" height="68" rx="7"/>
        <path class="strands" d="M-30-10L30-20M-30 6L30-4M-30 22L30 12"/>
        <path class="spool" d="M-33-39H33M-33 39H33"/>
      }
      :shape => <path class="outline" d={edge(trait)} transform="scale(0.84)"/>
      :size => <path class="outline" d={if trait == :small { letter_s } else { letter_l }}/>
      :holes => for i, (x, y) in holes(trait) key i {
        <circle class="dot" cx={x * 2.0} cy={y * 2.0} r="14"/>
      }
    }
  </svg>
}

const letter_s = "M17-19C10-31-17-30-17-13C-17 3 18-3 18 14C18 31-11 32-19 19"
const letter_l = "M-20-38V38H26"

table edge(shape: Trait) -> Str {
  :square => "M-28-41H28Q41-41 41-28V28Q41 41 28 41H-28Q-41 41-41 28V-28Q-41-41-28-41Z"
  :flower => "M-18-31A18 18 0 0 1 18-31A18 18 0 0 1 36 0A18 18 0 0 1 18 31A18 18 0 0 1-18 31A18 18 0 0 1-36 0A18 18 0 0 1-18-31Z"
  else    => "M-45 0A45 45 0 0 1 45 0A45 45 0 0 1-45 0Z"
}

table holes(count: Trait) -> List<(F64, F64)> {
  :two_holes   => [(-11.5, 0.0), (11.5, 0.0)]
  :three_holes => [(0.0, -12.5), (11.0, 6.5), (-11.0, 6.5)]
  else         => [(-9.5, -9.5), (9.5, 9.5), (9.5, -9.5), (-9.5, 9.5)]
}

table stitches(count: Trait) -> Str {
  :two_holes   => "M-11.5 0H11.5"
  :three_holes => "M0-12.5L11 6.5H-11Z"
  else         => "M-9.5-9.5L9.5 9.5M9.5-9.5L-9.5 9.5"
}
