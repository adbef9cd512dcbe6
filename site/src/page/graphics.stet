// A browser wipes its canvases when its graphics restart, and leaves the page to draw them again.
import browser

// This goes up whenever a canvas has been wiped. Each canvas is drawn again when it does.
pub var wipes = 0

task count_wipes {
  // The event doesn't bubble.
  document.on_contextrestored(_ => @wipes += 1, capture: true)
  await until false
}
