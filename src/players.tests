test "a receipt that was saved as plain text is kept, and doesn't count as a gift" (text: Text) {
  expect Receipt.upgrade(text) == Receipt { kind: :other, text }
}
