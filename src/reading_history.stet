// Which names had other readings under an earlier release. A saved lookup's answers choose among
// the readings that it began with, so it can't go on if those have changed.
import ./arabic { Letter, Name }
import ./readings { Graph }
import ./style { Style }

// This goes up whenever a name gains or loses a reading, which changes what a saved answer means.
pub const version = 6

// Whether this name may have had other readings in an earlier version. `graph` has today's.
pub fn have_changed(name: Name, house: Style, graph: Graph, since: Int) -> Bool {
  since < 2 and has_long_a_on_final_ya(name.letters)
    or since < 3 and has_alif_after_article(name.letters)
    or since < 4 and has_ending_after_false_article(name.letters)
    or since < 5 and graph.has_step(step => step.reading is :undoubled)
    or since < 5 and has_split_prefix(name.letters, house, graph)
    or since < 5 and has_dotted_long_a(name.letters, house, graph)
    or since < 6 and has_rule_with_other_marks(name.letters, house, graph)
    or since < 6 and has_doubled_undotted_ya(name.letters, graph)
}

// Version 1 could read a final يٰ or ىٰ as part of a long i.
fn has_long_a_on_final_ya(letters: [Letter]) -> Bool {
  any at in 1..letters.size {
    (before, last) = (letters[at - 1], letters[at])
    last.ends_word and last.vowel == :long_a and not before.ends_word and match before.vowel {
      none => last.base == 'ي'
      some(vowel) => vowel is :i and last.base is 'ي' | 'ى'
    }
  }
}

// Version 2 left the i of الِا on its lam, whether in a name or in a rule that the name now fits.
fn has_alif_after_article(letters: [Letter]) -> Bool {
  any at in 2..letters.size {
    letters[at - 2].base is 'ا' | 'ٱ'
      and letters[at - 1].base == 'ل'
      and letters[at - 1].vowel == :silent
      and letters[at].base is 'ا' | 'ٱ'
  }
}

// Version 3 never read a ة as t if its word started like the article.
fn has_ending_after_false_article(letters: [Letter]) -> Bool {
  any at in 0..letters.size - 1 {
    word = arabic.word_up_to(at, letters)
    letters[at].base == 'ة' and arabic.starts_like_article(word) and not arabic.has_article(word)
  }
}

// Version 4 applied a prefix whose long vowel the name splits, unless a longer rule won.
fn has_split_prefix(letters: [Letter], house: Style, graph: Graph) -> Bool {
  any at in 0..letters.size {
    (at == 0 or letters[at - 1].ends_word) and house.prefixes.any(prefix => {
      prefix.is_split_by(letters[at..]) and graph.has_step(step => {
        step.at == at and step.reading is not :space and step.size <= prefix.arabic.letters.size
      })
    })
  }
}

// Version 4 took a final يٰ for a consonant, and a rule that has one didn't fit ى.
fn has_dotted_long_a(letters: [Letter], house: Style, graph: Graph) -> Bool {
  has_rule = house.prefixes.any(prefix => has_dotted(prefix.arabic.letters))
    or house.compounds.any(compound => has_dotted(compound.arabic.letters))

  has_dotted(letters)
    or has_rule and graph.has_step(step => {
      step.reading is :prefix | :compound
        and letters[step.at..step.at + step.size].any(letter => letter.base == 'ى')
    })
}

fn has_dotted(letters: [Letter]) -> Bool { letters.any(letter => letter.was_dotted) }

// Version 5 applied no rule that had any other vowel than the name, or يّٰ for its final يٰ.
fn has_rule_with_other_marks(letters: [Letter], house: Style, graph: Graph) -> Bool {
  graph.has_step(step => {
    rest = letters[step.at..]
    fitting: List<Name> = match step.reading {
      :prefix => house.prefixes.filter(rule => rule.starts(rest)).map(rule => rule.arabic)
      :compound => house.compounds.filter(rule => rule.starts(rest)).map(rule => rule.arabic)
      else => []
    }

    fitting.any(rule => rule.letters.size == step.size and has_other_marks(rest, rule.letters))
  })
}

fn has_other_marks(letters: [Letter], rule: [Letter]) -> Bool {
  any at, wanted in rule {
    written = letters[at]
    written.vowel is not none and wanted.vowel is not none and written.vowel != wanted.vowel
      or written.was_dotted and wanted.base == 'ي'
  }
}

// Version 5 took a final ىّ for an alif.
fn has_doubled_undotted_ya(letters: [Letter], graph: Graph) -> Bool {
  graph.has_step(step => {
    step.reading is :doubled and letters[step.at].base == 'ى' and letters[step.at].ends_word
  })
}
