// Copies text to the clipboard. It's behind a port, so that a test can refuse.

pub port Copier {
  write(text: Str) within forever -> copied | refused
}

pub data BrowserClipboard {}

pub BrowserClipboard is Copier {
  fn write(self, text: Str) -> Copier.write {
    if await Clipboard.write(text) { :copied } else { :refused }
  }
}
