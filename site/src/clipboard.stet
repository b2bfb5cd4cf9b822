// A test's browser never refuses to copy, so the page copies through a port that a test can
// replace.

pub port Copier {
  copy_text(text: Str) within forever -> copied | refused
}

pub data BrowserClipboard {}

pub BrowserClipboard is Copier {
  fn copy_text(self, text: Str) -> Copier.copy_text {
    if await Clipboard.write(text) { :copied } else { :refused }
  }
}
