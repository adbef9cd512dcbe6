// The player's best dive at each site.
import json { Json }
import ./sites { Site }

pub data Entry { score: Int, code: Text }
Entry is Json

// The entries are kept by the site's name.
pub data Logbook { bests: Map<Text, Entry> = Map() }
pub Logbook is Json

pub fn Logbook.best(self, site: Site) -> Entry? { @bests.get(site.name) }

pub fn Logbook.best_score(self, site: Site) -> Int { @best(site)?.score else 0 }

// Returns whether the dive is a new best. A tie leaves the earlier one.
pub fn Logbook.record(edit self, site: Site, entry: Entry) -> Bool {
  claim result == (entry.score > old @best_score(site))
  claim if result { @best(site) == entry } else { identical(self, old self) }

  // It never lowers a best score, at this site or any other.
  claim every other: Site { @best_score(other) >= (old self).best_score(other) }

  if entry.score <= @best_score(site) { return false }
  @bests[site.name] = entry
  true
}

test "only a higher score replaces the best, and only at its own site" {
  var logbook = Logbook {}
  expect not logbook.record(:island, Entry { score: 0, code: "nothing" })
  expect logbook.record(:island, Entry { score: 50, code: "first" })
  expect not logbook.record(:island, Entry { score: 50, code: "tie" })
  expect logbook.record(:lightning, Entry { score: 20, code: "elsewhere" })
  expect logbook.best(:island) == Entry { score: 50, code: "first" }
  expect logbook.best(:seahorses) is none
}
