// A slot sets aside the text that it can't read, or that a save would lose part of, under keys such
// as "progress.unread" and "progress.replaced". Saving over the slot leaves those copies behind.
import page { StorageArea }

pub fn copies_of(area: StorageArea, slot: Str) -> List<Text> {
  Storage.keys(area).filter(key => key.starts_with("{slot}."))
}

// Unlike a save, this works when storage is full.
pub fn erase_with_copies(area: StorageArea, slot: Str) {
  _ = Storage.set(area, slot, none)
  for key in copies_of(area, slot) { _ = Storage.set(area, key, none) }
}

// A slot only does this by itself when it has something new to save.
pub fn set_aside(area: StorageArea, slot: Str) {
  text = Storage.get(area, slot) else return
  if Storage.set(area, "{slot}.unread", text) { _ = Storage.set(area, slot, none) }
}
