// A test's browser never refuses to copy, so the page copies through here, where a test can.

pub port Copier {
  write(text: Str) within forever -> copied | refused
}

pub data ToClipboard {}

pub ToClipboard is Copier {
  fn write(self, text: Str) -> Copier.write {
    if await Clipboard.write(text) { :copied } else { :refused }
  }
}
