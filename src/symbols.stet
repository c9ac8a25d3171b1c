// The symbols that a picture and its key are drawn with. Sizes are in pixels.
import markup
import ./contact { Contact }
import ./view { Pixel, closed_path }

// How far a probe's symbol reaches to either side, which is the room that names leave for it.
pub const mark_radius = 9.0
pub const dot_radius = 4.0

const dot_rim = 1.0  // The style draws this in white, around the dot's own circle.
const dot: Html = """
  <circle class="touching" r="{dot_radius - dot_rim}"/>
  """

const down_triangle: Html = """
  <path class="bottomed-out" d="M-{mark_radius},-5.5 {mark_radius},-5.5 0,10Z"/>
  """

const up_triangle: Html = """
  <path class="lost" d="M-{mark_radius},5.5 {mark_radius},5.5 0,-10Z"/>
  """

// The shapes differ as well as the colors, so that they can be told apart in gray.
pub fn symbol(contact: Contact) -> Html {
  match contact {
    :touching => dot
    :bottomed_out => down_triangle
    :lost => up_triangle
  }
}

pub fn support_symbol(at: Pixel) -> Html {
  """
    <g class="support" transform="translate({at.pair()})"><circle r="8"/><path d="M-8,0H8M0,-8V8"/></g>

    """
}

pub fn new_support_symbol(at: Pixel) -> Html {
  """
    <g class="new-support" transform="translate({at.pair()})"><rect x="-8" y="-8" width="16" height="16"/><path d="M-5,0H5M0,-5V5"/></g>

    """
}

pub fn keep_out_symbol(corners: [Pixel]) -> Html {
  """
    <path class="keep-out" d="{closed_path(corners)}"/>

    """
}
