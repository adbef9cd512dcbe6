// The strip of postcards at the end of a dive.
import browser
import ../picture/patch { Patch }
import ../rules/dive { Sight }
import ../rules/plane { View }
import ../rules/scale
import ./atlas
import ./game { Album }
import ./graphics

pub view Strip(album: Album) {
  <ul class="strip" aria-label="Postcards">
    for i, card in album.cards key card.view.depth {
      <li>
        <button class="plain" aria-pressed={album.shown == i} on.click={game.show_card(i)}>
          <canvas
            width={patch.card_width}
            height={patch.card_height}
            aria-hidden="true"
            on.mount={await develop(element, card.view, album.cards)}
          ></canvas>
          <strong>{zoom_of(card)}</strong>
          <small>{caption_of(card)}</small>
        </button>
      </li>
    }
  </ul>
}

fn zoom_of(card: Sight) -> Text { scale.magnification(card.view.depth) }

fn caption_of(card: Sight) -> Text { "Size of {scale.likeness(plane.level_at(card.view.depth))}" }

// These are the cards' pictures that are ready, by the view that each shows.
var pictures = Map<View, ImageBitmap>()

pub fn is_developed(cards: [Sight]) -> Bool { cards.all(card => @pictures.has(card.view)) }

fn develop(canvas: HTMLCanvasElement, view: View, cards: [Sight]) {
  pen = canvas.get_context("2d") else return
  @pictures.retain((shown, _) => cards.any(card => card.view == shown))
  painting = await atlas.paint(Patch.postcard(view))
  picture = await atlas.to_image(painting.rgba, painting.width)
  @pictures[view] = picture
  loop {
    wipes = graphics.wipes
    pen.draw_image(picture, 0, 0)
    await until graphics.wipes != wipes
  }
}

const margin = 30
const caption_height = 90
const footer_height = 70

// Downloads the whole strip as one picture.
pub fn save(cards: [Sight]) {
  width = margin + cards.size * (patch.card_width + margin)
  height = margin + patch.card_height + caption_height + footer_height
  sheet = OffscreenCanvas(width, height)
  pen = sheet.get_context("2d") else return
  pen.fill_style = "#fbf5e6"
  pen.fill_rect(0, 0, width, height)
  pen.fill_style = "#14233a"
  for i, card in cards {
    left = margin + i * (patch.card_width + margin)
    if @pictures.get(card.view) is some(picture) { pen.draw_image(picture, left, margin) }
    pen.font = "bold 34px Georgia, serif"
    pen.fill_text(zoom_of(card), left, margin + patch.card_height + 46)
    pen.font = "italic 26px Georgia, serif"
    pen.fill_text(caption_of(card), left, margin + patch.card_height + 82)
  }

  score = game.session.dive().tally.score.with_commas()
  signature = "Stay on the Shore · {game.site.title} · {score} points"
  pen.fill_style = "#5b6b82"
  pen.fill_text(signature, margin, height - 24, max_width: width - 2 * margin)
  png = await sheet.convert_to_blob(type: "image/png")
  Files.download(File([png], "stay-on-the-shore.png", type: "image/png"))
}
