// The browser's clipboard. It's behind a port so that a test can have it refuse.
pub port Copier {
  write(text: Str) within forever -> copied | refused
}

pub data BrowserCopier {}

pub BrowserCopier is Copier {
  fn write(self, text: Str) -> Copier.write {
    // A test that has the browser refuse takes this provider's place, and so can't check it.
    claim (result is :copied) == (Clipboard.write(text) returned true)

    if await Clipboard.write(text) { :copied } else { :refused }
  }
}
