// A slider that a finger can scroll past. The browser's own jumps to a finger as soon as it lands,
// before anyone can tell whether that's a tap, a drag or the start of a swipe.
import browser

// A finger's way is clear once it has gone this many pixels farther across than up or down, or the
// reverse. By then, a browser that's going to scroll has begun to.
const clear_lead = 16.0

type Touch = lifted | landed(PointerEvent) | dragging | scrolling

// This runs while anything is scrolling. Not every browser says when that ends.
action glide() {
  restart if running

  await sleep(250ms)
}

task watch_scrolling {
  document.on_scroll(_ => glide(), capture: true)
  document.on_scrollend(_ => glide.stop(), capture: true)
  await until false
}

// `on.slide` is given each setting that she chooses, and `on.let_go` follows the last of a run.
pub view Slider(setting: Int, on.slide: Int, on.let_go, ...input) {
  var touch = Touch.lifted
  var has_slid = false

  // The setting under a finger that has only landed.
  var offered: Int? = none

  fn land(event: PointerEvent) {
    @touch = if event.touch or event.pen { :landed(event) } else { :lifted }
    @offered = none
  }

  fn hear(heard: Int) {
    match @touch {
      :lifted | :dragging => slide(heard)
      // A finger that lands on a moving page is there to stop it.
      :landed(_) => if not glide.running { @offered = heard }
      :scrolling => {}
    }
  }

  fn follow(event: PointerEvent) {
    :landed(start) = @touch else return
    if event.id != start.id { return }
    sideways = (event.client_x - start.client_x).abs() - (event.client_y - start.client_y).abs()
    if sideways <= -clear_lead {
      @touch = :scrolling
    } else if sideways >= clear_lead {
      @touch = :dragging
      if @offered is some(offered) { slide(offered) }
    }
  }

  fn lift() {
    if @touch is :landed(_) and @offered is some(offered) { slide(offered) }
    @touch = :lifted
    let_go()
  }

  fn slide(chosen: Int) {
    @has_slid = true
    on.slide(chosen)
  }

  fn let_go() {
    if @has_slid { on.let_go() }
    @has_slid = false
  }

  // The browser cancels the pointer when it starts to scroll, but may slide until the touch ends.
  <input
    type="range"
    value={setting}
    on.pointerdown={land(event)}
    on.pointermove={follow(event)}
    on.pointerup={lift()}
    on.pointercancel={if @touch is not :lifted { @touch = :scrolling }}
    on.touchend={@touch = :lifted}
    on.touchcancel={@touch = :lifted}
    on.input={hear(value)}
    on.change={let_go()}
    ...
  />
}
