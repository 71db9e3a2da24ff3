// Where the browser keeps the record.
import page { StorageArea }

pub const record_key = "pressroom"

// Only :unsent outlasts a crash, and the page used to save in :local. This moves a record from
// there, unless there's no room for the copy, and returns the area to use.
pub fn move_to_safe_area() -> StorageArea {
  if Storage.get(:unsent, record_key) is none and Storage.get(:local, record_key) is some(text) {
    if not Storage.set(:unsent, record_key, text) { return :local }
    _ = Storage.set(:local, record_key, none)
  }

  :unsent
}
