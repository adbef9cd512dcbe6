// All that's needed to play a dive again.
import ./camera { Direction }
import ./plane { Depth }
import ./sites { Site }

// A tick is known by the depth that it starts from, so each press is a depth.
pub data Recording { site: Site, direction: Direction, presses: List<Depth>, end: Depth }
  where is_in_order(site, presses, end)

// The presses come one after another, between the start of the dive and its end.
pub fn is_in_order(site: Site, presses: [Depth], end: Depth) -> Bool {
  if end < site.depth { return false }
  for i, press in presses {
    if press < site.depth or press >= end { return false }
    if i > 0 and presses[i - 1] >= press { return false }
  }

  true
}
