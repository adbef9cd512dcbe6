// Keeps the logbook in the browser.
import storage
import ../rules/logbook { Entry, Logbook }
import ../rules/playthrough { Playthrough }
import ../rules/replay_code
import ../rules/sites { Site }

live saved = storage.slot("logbook", Logbook {})

pub fn at(site: Site) -> Entry? { @saved.value.best(site) }

// Returns whether the dive is a new best.
pub fn record(playthrough: Playthrough) -> Bool {
  site = playthrough.site
  entry = Entry {
    score: playthrough.dive.tally.score,
    code: replay_code.write(playthrough.recording()),
  }

  @saved.change(it => it.record(site, entry))
}
