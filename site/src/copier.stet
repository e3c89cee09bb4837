// The browser's clipboard. It's behind a port, so that a test can have it refuse.

pub port Copier {
  // Call this from a click or a key press.
  write(text: Str) within forever -> copied | refused
}

pub data WebClipboard {}

pub WebClipboard is Copier {
  fn write(self, text: Str) -> Copier.write {
    if await Clipboard.write(text) { :copied } else { :refused }
  }
}
