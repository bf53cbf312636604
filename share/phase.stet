// How far the draw has come. It's usually made within a moment of closing, so `closed` is seldom
// seen.
pub table Phase | is_frozen: Bool {
  preparing     | false
  open          | false
  closed        | true
  drawn         | true
}
