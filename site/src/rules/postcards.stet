// Picks the views that are worth a postcard.
import ./dive { Sight }
import ./plane
import ./tally

const most_cards = 5

// A short dive gets a card for about each second, so that no two look the same.
const sights_per_card = 6

// Cuts the dive into even stretches, and takes a rich view from each. The blank run at the end of a
// lost dive is left out.
pub fn choose(sights: [Sight]) -> List<Sight> {
  claim never panics
  claim result.size <= most_cards and result.is_empty() == sights.is_empty()
  claim every card in result { sights.has(card) }

  last_rich = sights.find_last_where(is_rich) else sights.size - 1
  worthwhile = sights[..last_rich + 1]
  count = min(worthwhile.size.ceil_div(sights_per_card), most_cards)
  var cards = List<Sight>()
  for card in 0..count {
    // Only the later half of a stretch is searched, which keeps neighboring cards apart.
    start = worthwhile.size * (2 * card + 1) / (2 * count)
    end = worthwhile.size * (card + 1) / count
    richest = worthwhile[start..end].max_by(sight => sight.shore)
    cards.push(richest else panic("no stretch is empty"))
  }

  cards
}

fn is_rich(sight: Sight) -> Bool { tally.is_rich(sight.shore, plane.level_at(sight.view.depth)) }
