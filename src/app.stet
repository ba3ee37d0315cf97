// The editor's state, and what the user can do to it. This module knows nothing about the screen.

// The part of the screen that takes the keys.
pub type Pane = hex | text

pub type App {
  pub readonly file_name: Text,
  pub readonly bytes: Frozen<List<u8>>,
  pub readonly cursor: Size = 0,
  pub readonly pane: Pane = :hex,
}

pub fn App.new(file_name: Str, take bytes: List<u8>) -> App {
  App { file_name, bytes: Frozen.of(bytes) }
}

pub fn App.size(self) -> Size { @bytes.size }

// Moves the cursor to this offset. It stays where it is if the file has no such byte.
pub fn App.move_to(edit self, offset: Int) {
  if 0 <= offset < @size() { @cursor = offset }
}

// Moves the cursor by so many bytes, stopping at either end of the file.
pub fn App.move_by(edit self, distance: Int) {
  @move_to(max(0, min(@cursor + distance, @size() - 1)))
}

pub fn App.next_pane(edit self) {
  @pane = match @pane {
    :hex => :text
    :text => :hex
  }
}
