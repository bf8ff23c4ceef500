import ./grid { from_text }

table picture(orientation: Orientation) -> Str {
  :upright      => "abc\ndef"
  :turned_90    => "da\neb\nfc"
  :turned_180   => "fed\ncba"
  :turned_270   => "cf\nbe\nad"
  :mirrored     => "cba\nfed"
  :mirrored_90  => "fc\neb\nda"
  :mirrored_180 => "def\nabc"
  :mirrored_270 => "ad\nbe\ncf"
}

test "each orientation looks as its name says" {
  orientation = each(Orientation.all)
  expect orientation.apply(from_text("abc\ndef")) == from_text(picture(orientation))
}

test "a part moves with the whole" {
  orientation = each(Orientation.all)
  whole = from_text("abcd\nefgh\nijkl")
  part = Rect { x: each(0..=1), y: each(0..=2), width: each(1..=3), height: 1 }
  moved = orientation.move(part, whole.width, whole.height)
  expect orientation.apply(whole).crop(moved) == orientation.apply(whole.crop(part))
}
