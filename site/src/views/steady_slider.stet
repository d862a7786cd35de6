// A slider that a scroll can't move. The browser's own jumps to a finger as soon as it lands,
// before anyone knows whether that finger will drag it or scroll the page.

// A finger that has gone this many pixels further across than up or down is dragging. A browser
// would have begun to scroll by then.
const drag_distance = 16.0

// While a finger may still be scrolling, `moving` holds back the position that it has slid to.
type Doubt = clear | landed | moving(Int?)

pub view SteadySlider(position: Int, on.slide: Int, ...input) {
  var doubt = Doubt.clear
  var start = (0.0, 0.0)

  fn follow(x: F64, y: F64) {
    if (x - @start.0).abs() - (y - @start.1).abs() >= drag_distance {
      @doubt = :clear
    } else if @doubt == :landed {
      @doubt = :moving(none)
    }
  }

  // Once the browser starts to scroll, it sends no more pointer events, though the slider may still
  // follow the finger. So the doubt lasts until the touch ends.
  <input
    type="range"
    ...
    value={position}
    on.pointerdown={@start = (event.client_x, event.client_y)}
    on.touchstart={@doubt = :landed}
    on.pointermove={follow(event.client_x, event.client_y)}
    on.pointerup={if @doubt is :moving(some(held)) { on.slide(held) }}
    on.touchend={@doubt = :clear}
    on.touchcancel={@doubt = :clear}
    on.input={match @doubt {
      :clear => on.slide(value)
      :landed => {}
      :moving(_) => @doubt = :moving(value)
    }}
  />
}
