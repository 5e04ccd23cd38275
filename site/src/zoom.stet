// How far the player has pinched into the page. The sky takes every finger for steering, so a
// flight couldn't be pinched back out, and is shrunk to fit what's in view instead.
import browser
import ./game

// The corner of what's in view is in the page's pixels.
pub data Zoom { scale: F64 = 1.0, left: F64 = 0.0, top: F64 = 0.0 }

var pinched = Zoom {}

// The other screens are left zoomed, to be read.
pub live to_undo = if game.phase == :flying { @pinched } else { Zoom {} }

pub fn follow() {
  viewport = window.visual_viewport else return
  measure(viewport)
  viewport.on_resize(_ => measure(viewport))
  viewport.on_scroll(_ => measure(viewport))
}

fn measure(viewport: VisualViewport) {
  @pinched = Zoom { scale: viewport.scale, left: viewport.offset_left, top: viewport.offset_top }
}
