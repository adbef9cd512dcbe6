// The browser's own zoom, by which a pinch leaves only part of the window on screen.
import browser

// Where that part starts, and how much of the window's width it has, from 0 to 1.
pub data Pinch { left: F64, top: F64, share: F64 }

// This is none while the whole window is on screen.
pub var current: Pinch? = none

// This goes by the width, since a keyboard changes the height, and a phone that's asked for the
// desktop site has a scale of less than 1 even when it's zoomed in.
pub fn measure() {
  shown = window.visual_viewport else return
  whole = F64(document.document_element.client_width)

  // The window's width is rounded to a whole pixel.
  @current = if shown.width > whole - 1.0 {
    none
  } else {
    Pinch { left: shown.offset_left, top: shown.offset_top, share: shown.width / whole }
  }
}

// The rest of the pause menu may be off the screen, so this follows the pinch, and keeps its size.
pub view PinchNotice() {
  Pinch { left, top, share } = @current else return

  <p class="pinch-notice" role="alert" style.translate="{left}px {top}px" style.scale={share}>
    "The zoom hides part of the dive, so it has to wait. Pinch out, and then carry on."
  </p>
}
