// Collects what's printed a piece at a time, for tests that look at all of it.

pub fn printed(print: fn(fn([u8]))) -> Text {
  var bytes = List<u8>()
  print(piece => bytes.extend(piece))
  bytes.into_text() else panic("all that's printed is UTF-8")
}
