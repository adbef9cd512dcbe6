// Keeps the tiles that have been painted, and has workers paint the ones that are wanted next.
import browser
import worker
import ../picture/patch { Painting, Patch }
import ../picture/tiles { Grade, Job, Tile }

pub data Plate { image: ImageBitmap, preview: ImageBitmap, grade: Grade, has_coast: Bool }

fn Plate.close(self) {
  @image.close()
  @preview.close()
}

var plates = Map<Tile, Plate>()
var wishes = List<Job>()
var in_hand = Set<Tile>()

// This goes up whenever a tile arrives, so that a still picture knows to draw itself again.
pub var revision = 0

// This is true while no worker can load the painter.
pub var is_stalled = false

// Tiles that are no longer wished for are kept until there are this many, in case of a turn.
const roomy_size = 400

pub fn plate_for(tile: Tile) -> Plate? { @plates.get(tile) }

pub fn wish_for(take jobs: List<Job>) {
  @wishes = jobs
  if @plates.size > roomy_size { discard_unwanted() }
  hand_out_jobs()
}

fn discard_unwanted() {
  wanted = Set.of(@wishes.map(job => job.tile))
  for tile, plate in @plates {
    if not wanted.has(tile) { plate.close() }
  }

  @plates.retain((tile, _) => wanted.has(tile))
}

fn hand_out_jobs() {
  // One core is left for the page itself.
  painters = (navigator.hardware_concurrency - 1.0).to_int_clamped(1, 8)
  while @in_hand.size < painters {
    job = @wishes.first_where(is_needed) else return
    @in_hand.add(job.tile)
    carry_out(job)
  }
}

fn is_needed(job: Job) -> Bool {
  if @in_hand.has(job.tile) { return false }
  plate = @plates.get(job.tile) else return true

  // Open water and solid black look the same however finely they're painted.
  Int(job.grade) > Int(plate.grade) and (plate.has_coast or plate.grade == :draft)
}

action carry_out(job: Job) {
  overlap if running

  painting = await paint(job.tile.patch(job.grade))
  image = await to_image(painting.rgba, painting.width)
  preview = await to_image(painting.preview, painting.width)
  if @plates.get(job.tile) is some(old_plate) { old_plate.close() }
  @plates[job.tile] = Plate { image, preview, grade: job.grade, has_coast: painting.has_coast }
  @revision += 1
  @in_hand.swap_remove(job.tile)
  hand_out_jobs()
}

pub fn paint(area: Patch) -> Painting {
  loop {
    if await try_to_paint(area) is some(painting) { return painting }

    // The worker's script couldn't be loaded, so give the network a moment.
    await sleep(1s)
  }
}

// These count the tries that the workers have now, and those that have ever given a painting.
var tries_under_way = 0
var paintings_made = 0

fn try_to_paint(area: Patch) -> Painting? {
  made_before = @paintings_made
  if await ask_worker(area) is some(painting) {
    @paintings_made += 1
    @is_stalled = false
    return painting
  }

  // If another worker is still painting, the picture is merely slow.
  await until @tries_under_way == 0 or @paintings_made > made_before
  if @paintings_made == made_before { @is_stalled = true }
  none
}

fn ask_worker(area: Patch) -> Painting? {
  @tries_under_way += 1
  on_exit(() => @tries_under_way -= 1)
  await worker.run(() => patch.paint(area))
}

// Whatever found the painter missing may have been called off since, and a waiting dive may need no
// new tile. So this finds out when the painter is back.
task look_for_painter {
  run while @is_stalled

  loop {
    await sleep(1s)
    _ = await try_to_paint(Tile { level: 0, column: 0, row: 0 }.patch(:draft))
  }
}

pub fn to_image(rgba: [u8], width: Int) -> ImageBitmap {
  await window.create_image_bitmap(ImageData(Uint8ClampedArray(rgba), width))
}
