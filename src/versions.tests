expect Version.of("abc").hex() == "ba7816bf8f01cfea414140de5dae2223b00361a396177a9cb410ff61f20015ad"

test "one more byte, anywhere, makes another version" (text: List<u8>) {
  for at in [0, text.size / 2, text.size] {
    for byte in 0..=255 {
      var longer = copy text
      longer.insert(at, u8(byte))
      expect Version.of(longer) != Version.of(text)
    }
  }
}
