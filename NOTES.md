# Notes

## Rules that must always hold
1. If my subject has an approved spelling, that's the one I get, even if it was approved after I
   began. I'm never given a generated one instead.
2. Stretching a name with ـ changes nothing: not its precedents, its questions or its spelling.
3. I'm never asked about a vowel that I wrote, and no reading replaces it with another. That stops
   where a prefix or compound applies, since its spelling is the editor's: with the sample style, كُفْر
   gives Kafr. "Readings" says which written marks aren't spelled.
4. No question wastes my time: two of its choices can never end in the same English spelling.
5. Only an editor changes the house style or the approved list.
6. A generated spelling is compared with the others before I get it, and the editor is told of near
   duplicates. When an editor approves a spelling for a subject that another was generated for, the
   flag shows that, however many other entries are near it.
7. No other reporter can see or answer my lookups, or take back my answers.
8. If I answer truthfully about how a name is said, only one choice fits, and I end with that
   pronunciation's spelling. I need only the question's `text` and each choice's `reading`. I never
   read `position`, and never put one true mark ahead of another. A question about approved parts
   asks which spelling is theirs instead.
9. A part's spelling that I'm given is on the approved list now, letter for letter, and never
   overrides a vowel that I wrote. A part's dagger alif counts as a fatha too.
10. A change to the approved list never turns my earlier answers into a different generated spelling.
11. Taking back an answer never changes my earlier ones.
12. If I take an answer back and give it again, I'm at the same question or spelling as before.
13. A part is usable for its own words, with any case endings and any marks left out. Rule 9 comes
    first if what's left is read as بْن or الِا, with an i that the part lacks: بْنٰ isn't usable for بْن.
14. An answer that I've taken back affects no comparison after that.

## Other rules

### Names
- A name has at most 100 Arabic letters. A keyboard's hyphen counts as a space. Digits, Latin letters,
  other punctuation, two vowels on one letter, a ة inside a word and a word with no room for a vowel
  are refused.
- The word بْن is read as بِنْ, with or without a case ending.
- A final يٰ or یٰ is read as ىٰ, unless it has a shadda or is a word by itself. A rule that's written
  with one fits both ى and ي there, and a rule's يّٰ fits it too.
- Names are written alike if they differ only in marks, spaces, the seat of a hamza, ة for ه, ى for
  ي, or a leading ال. Any hamza counts as an alif, and a leading أل, إل or آل as ال, so إلياس is
  written like both الياس and ياس. The ال has to leave two letters.

### Subjects
- Two subjects are the same if their labels have the same words, apart from case and stretching. Any
  run of spaces ends a word. A reporter who words an approved subject differently gets a generated
  spelling, with the name's precedents beside it, and the editor gets a flag.
- "Which subject?" isn't a question, so two subjects may be spelled alike.

### Readings
- A word's last letter takes no short vowel. One that's written there is a case ending, and isn't
  spelled. A final iyy is a long i.
- A last letter is doubled if it has a shadda. In a word of just two letters, not counting a prefix
  that applies, it may also be doubled if it's a consonant that follows a short vowel, has no written
  mark and isn't a hamza. That's only asked if the style would spell it twice.
- An unwritten shadda is offered only after a short vowel, on a letter with no written vowel, and
  never on a hamza. A shadda on a first letter, an alif or a ة isn't spelled.
- A word of three letters or more may start with two consonants, if the first is spelled and isn't ع
  or a hamza. Three only meet if that's written.
- An unwritten vowel suits the next letter: it's a before an alif or a ة, and makes one sound with a
  و or ي that has no vowel. An unwritten sukun is never on a و or ي, and أ takes no unwritten i,
  except as a word by itself or before a bare final ى.
- A written i or u before a bare ي or و is a long vowel, unless another bare و or ي, an alif or a ة
  follows.
- No mark on a ة is spelled. An alif that has an a or a sukun is a long a, unless it starts a word
  or follows a prefix.
- An i on the article's lam belongs to the alif after it, so الِاتِّحَاد is read as الْاِتِّحَاد.
- A bare final ى may be a long a or a long i. One with a shadda and no dagger alif has just the readings
  of يّ, though rules and parts take it as ى.
- A hamza that starts a word isn't spelled.
- A ة may be said as t before another word, unless its own word has the article. That's a leading
  ال with no written vowels but those of اَلْ, whatever the style's prefixes are.
- Where several readings give one spelling, the derivation shows one of them, which may not be the
  one that the reporter had in mind.

### Prefixes and compounds
- They apply at the start of a word, from the first word on, and so do usable parts. The longest wins,
  though a longer optional prefix is offered too. A prefix has to leave two letters, and a space
  follows a part.
- A name may leave out a rule's spaces, vowels and hamzas, but may not contradict its vowels. A word's
  ending contradicts nothing. That's a short vowel or sukun that ends one of the name's own words, of
  two letters or more. A fatha and a dagger alif don't contradict each other, but a fatha does
  contradict آ.
- A prefix that ends in a written u and a bare و, or a written i and a bare ي, doesn't apply if the name
  has a vowel or a shadda on that و or ي. A sukun there doesn't count, and both of the prefix's
  letters have to be in one word.
- A rule's spelling has 1 to 40 letters, spaces, apostrophes or keyboard's hyphens, and so does a part's.

### Approved spellings
- An entry's or a part's spelling loses Unicode's format characters (category Cf) as it's approved,
  before its other checks. An entry that was saved with some keeps them until it's replaced.
- An entry's words end at spaces, hyphens and U+2010 to U+2015, both for near duplicates and for parts.
  It keeps the editor's character.

### Parts
- Parts are replaced or withdrawn with their entry. A part's name may have other marks than the
  entry's, but not another hamza. Its spelling keeps the entry's capitals and what's between its words.
- A part fits a name wherever a compound with its Arabic would, even under a longer rule or part. It's
  usable if it also has the name's marks, apart from a word's ending, and covers no word in `afresh`.
  So one that lacks the name's dagger alif fits, but isn't usable.
- A question about parts has their spellings in the order of their characters. If one is another's
  first words, and the rest of the name can spell what it adds, two choices might end alike. Rule 4
  then wins, and the questions take the usual forms.
- A step or a choice names the first entry in today's list whose winning part has that spelling.

### Lookups
- A lookup keeps the version of the style that it began with, but always sees today's approved list.
- An answer to any question but the open one gets 409. Taking back a number below 1 or over 2^63 - 1
  gets 404.
- While a lookup is `approved` or `needs_subject`, answering or taking back changes nothing, and the
  reply is the lookup as it stands.
- Otherwise it gets 409, as `outdated`, while its winning parts offer other spellings or cover other
  letters than when it began, and goes on if they're put back. It gets that for good if it began under
  an earlier release, and its name may have had other readings then.
- If a withdrawn approval leaves a lookup with no questions, it gets 409 and has to be made again.
- A word number in `afresh` may be repeated. One that the name lacks gets 400, even if the subject is
  approved.
- A name that has to be generated gets 409 before there's a style, and 422 if a letter has no mapping.

### Near duplicates
- A spelling is compared when it's first generated for a name and subject, and when it's approved.
  It's near another spelling of the same subject or name, the same spelling that's approved for
  another subject, and one that differs by a single letter or only in vowels, w and y, doubling,
  q for k, a final h, punctuation or the article. That's the word al or el, and a single letter is
  counted without it.
- A generated spelling is also near an entry, as `same_part` if in no other way, if one of the entry's
  parts fits its name, usable or not, and it lacks that part's spelling as whole words. That doesn't
  count if it has the spelling of another fitting part, of any entry, that overlaps that one.
- Changing only an entry's parts raises a flag if a generated spelling differs from them in that way.
  Their order doesn't count as a change.
- A flag shows up to 20 near duplicates as they were then, and stays until an editor dismisses it.
  Its own subject's other generated spellings come first, then approved spellings, then the rest.
- Editors see a flagged spelling's name and subject, whoever looked it up.
- A generated spelling doesn't count while its subject is approved. If that approval is withdrawn, it's
  compared again, so a dismissed flag may come back.
- A generated spelling stays on record after its lookup or its reporter is removed. Once every lookup
  that was given it has taken back its last answer, it leaves with all of its own flags, even one that
  a withdrawal raised, and is new if it's reached again. Other spellings' flags still show it.
- Later comparisons and flags have it with the name, the subject and the place in the record of the
  earliest lookup that was given it and hasn't taken it back, deleted or not. Lookups that shared it
  under an earlier release all count as having written it as the first of them did.
- A batch's entries are compared in order, so one may be flagged for a spelling that a later one
  replaces. A batch can get 422 for taking too long, if its entries are long and very similar or have
  common parts. One entry doesn't, even if 100,000 generated names have its parts.

### Accounts
- Nobody signs up by themselves, and one editor can't remove another. Whoever runs the server can,
  even the last one.
- A removed member's lookups are deleted. The reporters whom a removed editor added stay.
