import ./sequences { Sequences }

test "however output is split, the emulator gets all of it, in order" (bytes: List<u8>, piece: u8) {
  output = concat([bytes, "\u{1b}[1;", bytes, "\u{1b}\u{1b}[2J", bytes, "\u{1b}[m."])
  var splitter = Sequences.new(), finder = Cues.new(), passed = List<u8>(), found = List<Cue>()
  for chunk in output.chunks(piece % 8 + 1) {
    whole = splitter.keep_whole(chunk)
    found.append(finder.find(whole))
    passed.append(whole)
  }

  expect passed == output and found.any(cue => cue.kind == :erase(:all))
}
