// The frame that the plan zooms and pans in. The zoom is kept here and not in state/, since the
// frame changes it too, and only a var's own file can let it.
import extra/zoomable { Zoom, Zoomable }
import extra/zoomable/zoom { Extent }
import ../rules/framing
import ../rules/pieces
import ../state/document
import ../state/pointing { PinchStep }
import ../state/viewing { border }

// The most of the window's height that the plan takes, in percent.
const tallest = 78

// The space that's shown round a piece when it's brought into view.
const surround = 20.0

const most_zoom = 4.0

var zoom = Zoom.new()

pub view PlanFrame(children: view()) {
  <Zoomable
    id="frame"
    zoom={edit @zoom}
    label="Zoom and pan"
    most={most_zoom}
    class="frame"
    class.pinching={pointing.is_pinching}
    style.max-width="{tallest * viewing.full_width / viewing.full_depth}vh"
  >
    children()
  </Zoomable>
}

// Follows a step of a pinch that the frame doesn't hear of by itself.
pub fn follow(step: PinchStep) {
  box = step.frame
  (across, down) = (Extent.new(box.width, box.width), Extent.new(box.height, box.height))
  @zoom.follow(step.motion, across, down, most_zoom)
}

task show_what_was_reached {
  restart on viewing.times_reached

  piece = viewing.selected else return
  if @zoom.scale <= 1.0 { return }
  corners = pieces.outline(document.plan.floor, piece)
  x = middle_showing(corners.map(it => it.x), @zoom.x, viewing.full_width)
  y = middle_showing(corners.map(it => it.y), @zoom.y, viewing.full_depth)
  @zoom = Zoom.new(scale: @zoom.scale, x: x, y: y)

  // The browser may have scrolled the page toward where the piece was hidden. In a low window, the
  // frame fits where the whole board doesn't.
  Window.scroll_into_view("board")
  Window.scroll_into_view("frame")
}

fn middle_showing(places: [F64], middle: F64, length: Int) -> F64 {
  shares = places
    .flat_map(it => [it - surround, it + surround])
    .map(it => (it + F64(border)) / F64(length))
  framing.middle_showing(middle, 1.0 / @zoom.scale, shares.min() else 0.0, shares.max() else 1.0)
}
