// What makes a script's words safe to read.

part of script

// Whether the words from here to the end are whole keyframes, each with a time that the clock has.
spec fn is_packed(words: [u64], at: Int) -> Bool {
  claim if result { 0 <= at <= words.size }
  decreases max(words.size - at, 0)

  if not (0 <= at < words.size) { return at == words.size }
  words[at] >> tag_bits <= board.end_of_time and is_packed(words, after_keyframe(words, at))
}

spec fn after_keyframe(words: [u64], header: Int) -> Int {
  header + 1 + changes_of(words.get(header) else 0).count_ones()
}

// Adding whole keyframes keeps every place from which the words could be read.
proof fn still_packed(before: [u64], words: [u64], at: Int) {
  require before.is_prefix_of(words), is_packed(words, before.size)

  claim if is_packed(before, at) { is_packed(words, at) }
  decreases max(before.size - at, 0)

  if 0 <= at < before.size { still_packed(before, words, after_keyframe(before, at)) }
}
