import ./samples { name }

// The ways to voice a word's first letter.
fn first(word: Str, may_be_silent: Bool = true) -> List<Voicing> {
  window_at(name(word).letters, 0).voicings(may_be_silent)
}

test "a bare letter may have any short vowel, or none" {
  expect first("زرم") == [:short_a, :short_i, :short_u, :no_vowel]
  expect first("زرم", may_be_silent: false) == [:short_a, :short_i, :short_u]
  expect first(each("زرْم", "زرّم", "ورم")) == [:short_a, :short_i, :short_u]
}

test "a written vowel is the only one" {
  expect first("زَرم") == [:short_a]
  expect first("زْرم", may_be_silent: false) == [:no_vowel]
  expect first("زٰرم") == [:marked_a] and first("آرم") == [:marked_a]
  expect first("إرم") == [:short_i]
}

test "the next letter can settle a vowel" {
  expect first("زار") == [:long_a] and first("زة") == [:short_a]
  expect first("زى") == [:long_a, :long_i]
  expect first("زَى") == [:long_a] and first("زىٰ") == [:long_a] and first("زِى") == [:long_i]
  expect first("زار زار") == first("زار") and first("ز ار") == first("ز")
}

test "a bare و or ي may be a vowel or a consonant" {
  expect first("زور") == [:aw, :parted_a, :short_i, :long_u, :parted_u, :no_vowel]
  expect first("زيْر") == [:ay, :long_i]
  expect first("زو") == [:aw, :long_u, :no_vowel]
  expect first(each("زوَر", "زوار")) == [:short_a, :short_i, :short_u, :no_vowel]
}

test "a written vowel may leave the next letter open" {
  expect first("زُور") == [:long_u] and first("زِير") == [:long_i] and first("زِيّ") == [:long_i]
  expect first("زَير") == [:ay, :parted_a] and first("زَيْر") == [:ay]
  expect first("زُوير") == [:long_u, :parted_u]
}
