// Draws the set on the stage, from whatever tiles are ready.
import browser
import ../picture/lens { Lens }
import ../picture/tiles { Tile }
import ../rules/plane { Level }
import ./atlas { Plate }

pub fn draw(pen: CanvasRenderingContext2D, lens: Lens) {
  // Open water shows wherever there's no tile, as beyond the last ones on a very wide screen.
  pen.fill_style = "#0b3568"
  pen.fill_rect(0, 0, lens.screen.width, lens.screen.height)

  level = lens.level()
  if level > 0 and tiles.visible(lens, level).any(tile => atlas.plate_for(tile) is none) {
    draw_layer(pen, lens, level - 1)
  }

  draw_layer(pen, lens, level)
  opacity = tiles.next_layer_opacity(lens)
  if opacity > 0.0 and level < plane.last_level {
    pen.global_alpha = opacity
    draw_layer(pen, lens, level + 1)
    pen.global_alpha = 1.0
  }
}

fn draw_layer(pen: CanvasRenderingContext2D, lens: Lens, level: Level) {
  for tile in tiles.visible(lens, level) {
    if atlas.plate_for(tile) is some(plate) { draw_tile(pen, lens, tile, plate) }
  }
}

// A tile goes on whole pixels of the screen, so that it meets its neighbors exactly. The fraction
// is taken up in the tile's own image, so the zoom stays smooth.
fn draw_tile(pen: CanvasRenderingContext2D, lens: Lens, tile: Tile, plate: Plate) {
  side = tiles.side_at(tile.level)
  (left, top) = (lens.screen_x(tile.column * side), lens.screen_y(tile.row * side))
  (right, bottom) = (lens.screen_x((tile.column + 1) * side), lens.screen_y((tile.row + 1) * side))
  (x, y) = (left.round(), top.round())
  (width, height) = (right.round() - x, bottom.round() - y)
  scale = F64(plate.grade.pixels) / (right - left)
  (image_x, image_y) = (1.0 + (x - left) * scale, 1.0 + (y - top) * scale)
  image = if tile.level > lens.level() { plate.preview } else { plate.image }
  pen.draw_image(image, image_x, image_y, width * scale, height * scale, x, y, width, height)
}
