// A phone has no scroll bar to show that a panel goes on, so this sign goes at the end of each.
import browser
import icons { Icon }

pub view MoreBelow() {
  var is_at_end = true

  fn observe(end: HTMLElement) {
    IntersectionObserver(entries => {
      for entry in entries { @is_at_end = entry.is_intersecting }
    }).observe(end)
  }

  // The keyboard has no use for the button, since the focus scrolls the panel.
  if not @is_at_end {
    <button class="more" tabindex="-1" on.click={Window.scroll_into_view("end")}>
      "More below"
      <Icon name={icons.chevron_down}/>
    </button>
  }
  <div id="end" on.mount={observe(element)}></div>
}
