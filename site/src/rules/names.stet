// Compares names as a reader of the report would.
import unicode

// Case, spacing and characters that don't show aren't enough to tell two names apart.
pub fn read_alike(a: Str, b: Str) -> Bool {
  claim a != b or result

  a == b or as_read(a) == as_read(b)
}

fn as_read(name: Str) -> Text {
  visible = unicode.split_where(name, unicode.is_default_ignorable).join("")
  unicode.name_key(unicode.words(visible).join(" "))
}

test "names read alike, whatever their case, spacing or hidden characters" {
  edge = each("", " ", "\u{a0}", "\u{200b}", "\u{feff}", "\u{200e}")
  gap = each(" ", "  ", "\t", "\u{a0}", "\u{202f}", " \u{200b} ")
  word = each("Café", "CAFÉ", "Cafe\u{301}", "Ca\u{ad}fé")
  expect read_alike("{edge}{word}{gap}Row{edge}", "Café Row")
}

expect not read_alike("Café Row", each("Cafe Row", "CaféRow", "Café Row 2", "Café"))
