// Keeps the way that the player wants the pointer to turn, for the next dive that they start.
import json
import storage
import ../rules/camera { Direction }

live saved = storage.slot("pointer", Direction.clockwise, from_text: direction_in)

// Without this, a slot would keep its last value if it were spoiled while the page is open.
fn direction_in(text: Str) -> Direction? {
  json.try_decode<Direction>(text) else Direction.clockwise
}

pub live choice = @saved.value

pub fn choose(direction: Direction) { @saved.set(direction) }
