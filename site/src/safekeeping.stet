// Where the browser keeps the record.
import page { StorageArea }

pub const record_key = "pressroom"

// Only :unsent outlasts a crash, and the page used to save in :local. This moves a record from
// there, unless there's no room for the copy, and returns the area to use.
pub fn move_to_safe_area() -> StorageArea {
  if Storage.get(:unsent, record_key) is none and Storage.get(:local, record_key) is some(text) {
    if not Storage.set(:unsent, record_key, text) { return :local }
    _ = Storage.set(:local, record_key, none)
  }

  :unsent
}

// A slot sets aside text that it can't read before it saves over it, and a tab of an old build may
// have saved in :local since the move.
fn places_set_aside(in_use: StorageArea) -> List<(StorageArea, Text)> {
  var places = List<(StorageArea, Text)>()
  for area in [StorageArea.local, :unsent] {
    for name in Storage.keys(area) {
      is_left_behind = name == record_key and area == :local and in_use == :unsent
      if is_left_behind or name.starts_with("{record_key}.unread") { places.push((area, name)) }
    }
  }

  places
}

pub fn records_set_aside(in_use: StorageArea) -> List<Text> {
  places_set_aside(in_use).filter_map(((area, name)) => Storage.get(area, name))
}

pub fn erase_set_aside(in_use: StorageArea) {
  for (area, name) in places_set_aside(in_use) { _ = Storage.set(area, name, none) }
}
