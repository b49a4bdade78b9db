# Spelling a name consistently

Arabic usually leaves its short vowels unwritten, so one name can reach English in several spellings.
This HTTP service helps a newsroom keep to one. An editor supplies the house style and a list of
approved spellings. A reporter enters an Arabic name and its *subject*, which is the person or place
that it refers to. If that subject is approved, they get its spelling. Otherwise they answer a question
about each reading that the writing leaves open, and get a *generated* spelling. If that's close to
another spelling in use, the editor gets a *flag*.

## A first spelling

Build the server and start it, with a name and a password for its first editor:

    stet build
    EDITOR_NAME=editor EDITOR_PASSWORD='a long password' tmp/main

In a second terminal, in the same folder, log in. The function `api` then sends a request as that
editor, who can also do all that a reporter can.

    field() { sed "s/.*\"$1\":\"\([^\"]*\)\".*/\1/"; }
    TOKEN=$(curl -s 127.0.0.1:8080/login --json '{"name":"editor","password":"a long password"}' | field token)
    api() { route=$1; shift; curl -s -H "Authorization: Bearer $TOKEN" "127.0.0.1:8080$route" "$@"; echo; }

Load the sample style, and approve the spelling of an invented village:

    api /style -X PUT --json @samples/style.json
    api /approved --json '{"entries":[{"subject":"Zarman, village","name":"زرمان","spelling":"Zarmane"}]}'

```json
{"version": 1}
{"added": 1, "replaced": 0, "flagged": 0}
```

Now look up a football club with the same name, whose first vowel isn't written:

    ID=$(api /lookups --json '{"name":"زرْمان","subject":"Zarman, football club"}' | field id)
    api /lookups/$ID

The reply has a question. The replies here are spaced for reading, and a "…" by itself stands for an
id or a time.

```json
{"id": "…", "name": "زرْمان", "subject": "Zarman, football club", "status": "question",
 "question": {
   "number": 1, "text": "Which unwritten mark does ز have?",
   "topic": "mark", "letter": "ز", "position": 1,
   "choices": [
     {"number": 1, "reading": "short a (زَ)", "leads_to": ["Zarman"]},
     {"number": 2, "reading": "short i (زِ)", "leads_to": ["Zirman"]},
     {"number": 3, "reading": "short u (زُ)", "leads_to": ["Zurman"]}]},
 "style_version": 1,
 "precedents": [
   {"subject": "Zarman, village", "name": "زرمان", "spelling": "Zarmane",
    "parts": [], "note": "", "approved_at": "…"}]}
```

The club's name is said with a short a, so give choice 1:

    api /lookups/$ID/answers --json '{"question":1,"choice":1}'

That leaves one spelling, Zarman, and its derivation says where each letter came from:

```json
{"id": "…", "name": "زرْمان", "subject": "Zarman, football club", "status": "generated",
 "spelling": "Zarman",
 "derivation": [
   {"arabic": "ز", "reading": "consonant", "english": "Z", "basis": "rule"},
   {"arabic": "زَ", "reading": "short a", "english": "a", "basis": "chosen"},
   {"arabic": "ر", "reading": "consonant", "english": "r", "basis": "rule"},
   {"arabic": "رْ", "reading": "no vowel", "english": "", "basis": "written"},
   {"arabic": "م", "reading": "consonant", "english": "m", "basis": "rule"},
   {"arabic": "مَا", "reading": "long a", "english": "a", "basis": "rule"},
   {"arabic": "ن", "reading": "consonant", "english": "n", "basis": "rule"}],
 "near_duplicates": [
   {"subject": "Zarman, village", "name": "زرمان", "spelling": "Zarmane",
    "is_approved": true, "likeness": "same_name"}],
 "style_version": 1,
 "precedents": [
   {"subject": "Zarman, village", "name": "زرمان", "spelling": "Zarmane",
    "parts": [], "note": "", "approved_at": "…"}]}
```

One written name now has two spellings, so the editor finds a flag:

    api /flags

```json
{"items": [
   {"id": "…", "subject": "Zarman, football club", "name": "زرْمان", "spelling": "Zarman",
    "is_approved": false, "member": "…", "raised_at": "…",
    "near_duplicates": [
      {"subject": "Zarman, village", "name": "زرمان", "spelling": "Zarmane",
       "is_approved": true, "likeness": "same_name"}]}],
 "next": null}
```

## More to try

A slip can be taken back, latest answer first. This removes Zarman's flag, and then gives Zurman:

    api /lookups/$ID/answers/1 -X DELETE
    api /lookups/$ID/answers --json '{"question":1,"choice":3}'

A subject that's approved gets its spelling at once. With the sample list, the river is al-Zurman:

    api /approved --json @samples/approved.json
    api /lookups --json '{"name":"زرمـــان","subject":"Zurman, river"}'

An approved entry's `parts` are words whose spelling carries into other names. The sample poet, Nezwar
Dalmook, has دلموك as Dalmook, so his brother is Qarzam Dalmook, with no question:

    api /lookups --json '{"name":"قَرْزَم دلموك","subject":"Qarzam Dalmouk, actor"}'

For someone of another family, `afresh` numbers the words that no part should spell:

    api /lookups --json '{"name":"قَرْزَم دلموك","subject":"Qarzam Dalmouk, boxer","afresh":[2]}'

## Running the server

It listens on 127.0.0.1:8080 and keeps its data in data/. `HOST`, `PORT` and `DATA` change those.
Starting it with another `EDITOR_NAME` adds another editor, and an editor adds each reporter:

    api /members --json '{"name":"ann","password":"another long password"}'

To remove an editor who has left, stop the server and start it with their name:

    REMOVE_EDITOR=sam tmp/main

That ends their sessions and their password, and keeps the styles and approvals that they made. The
log says whether it found that editor. They stay removed without the setting, even if `EDITOR_NAME`
still names them, so an editor who comes back needs a new name.

Back up the data before you upgrade. This release opens any earlier one's data, but converts it, so
going back needs that backup. Until the converted data is saved, which takes about a minute for 100,000
lookups, a start takes about 2 s longer.

## Routes

| Route | Who | What |
|-|-|-|
| `POST /lookups` | any member | Looks up `name`, with an optional `subject` and `afresh` |
| `POST /lookups/:id/answers` | its reporter | Answers with the numbers of a `question` and a `choice` |
| `DELETE /lookups/:id/answers/:question` | its reporter | Takes back the latest answer. Any other number from 1 up gets 409, as `not_latest` |
| `GET /lookups`, `GET` or `DELETE /lookups/:id` | its reporter | Lists, shows or deletes their lookups |
| `GET /style`, `GET /approved` | any member | `?name=` lists only that name's precedents |
| `PUT /style` | editor | Saves a new version of the style |
| `POST /approved` | editor | Adds or replaces up to 200 `entries`, all or none |
| `DELETE /approved?subject=` | editor | Withdraws an entry, and compares its subject's generated spellings again |
| `GET /flags`, `DELETE /flags/:id` | editor | Lists or dismisses near duplicates |
| `GET` or `POST /members`, `DELETE /members/:id` | editor | Lists members, adds a reporter by `name` and `password`, or removes one |
| `POST /login` | anyone | Takes `name` and `password`, and returns a `token` |
| `POST /logout`, `POST /password` | any member | The second takes `old_password` and `new_password` |
| `GET /healthz` | anyone | Returns 200 while the server is up |

A list has `items` and `next`. Pass that as `?from=` for the next page, until it's null. A page has 50
items, or from 1 to 200 with `?limit=`.

A lookup has its name's first 50 `precedents`, which are approved entries that are written alike, and
one of these as its `status`:

- `approved`: its subject is on the list, and `spelling` is that entry's.
- `needs_subject`: it has precedents but no subject. Look it up again with one of theirs, or a new one.
- `question`: each choice has its `reading`, and how the spellings that it `leads_to` begin.
- `generated`: it has a `spelling`, its `derivation` and any approved `near_duplicates`. A step's
  `basis` says if it was `written` in the name, `chosen` among readings, or follows from a `rule`. A part's
  step is `approved`, and has its entry's `subject`.

## Questions

A question has one of four forms. Its `letter` and `position` are where its doubt begins, and a
name's letters are counted from 1, without its spaces.

- **About one letter,** if that tells the choices apart: "Which unwritten mark does ر have?" If a
  choice offers doubling, each other choice that gives the letter a vowel says that it isn't doubled:
  "not doubled (ر), and short a (رَ)". If the name has the letter more than once, the question gives
  its number, and the choices don't repeat it: "Which unwritten mark does م (letter 3) have?" The last
  letter of a word of two, as in عِز, may be asked about too: "not doubled (ز)" or "doubled (زّ)".
- **About the letters that matter,** where different readings have spelled the same so far: "How are
  ز and ع said?" A choice lists the ways to say them, with semicolons between, and fits if any one
  way is wholly true: "short a (زَ), and no vowel (عْ); or no vowel (زْ)". A letter that the name has
  twice is given its number.
- **About the next English letter,** if the second form would need more than 12 marks or sounds in
  one choice, or more than 4 points of doubt in one way: "What is character 6 of the English
  spelling, after “Zaaaa”?" With the sample style, that takes a run such as four ع in a row. It comes
  sooner in a style that spells many things alike, and also serves if two rules would be worded alike.
- **About approved parts,** if they differ: "Which spelling of دلموك (word 2) is theirs?" Each spelling
  has one choice, such as "Dalmook, as approved for “Nizwar Dalmouk, poet”". Its `topic` is `rule`.

## Parts

An entry may have up to 10 `parts`, as the poet does in [samples/approved.json](samples/approved.json).
Each has a `name` and a `spelling`, which are consecutive whole words of the entry's own.

- A part applies as a compound does, and beats one of the same length. But it has to have each mark
  that the reporter wrote, apart from a word's ending. So دلموك doesn't apply to دَلْمُوك, and a part
  that's written with all its marks applies most widely. Its dagger alif counts as a fatha too.
- A generated spelling that differs from a part that fits its name is near that entry, as `same_part`,
  unless it follows another family's part. The editor gets a flag, whichever of the two came first.
- A saved lookup gets 409, as `outdated`, while its winning parts offer other spellings than they did
  when it began.

## The style

[samples/style.json](samples/style.json) is a whole style. It may have 2,000 prefixes and compounds in
all, which are called its *rules*.

- `letters` gives each consonant one to four spellings. With several, the reporter is asked. One for
  ة is what follows its a, and `joined_ending` is the same for a ة that joins the next word.
- `vowels` spells the short and long vowels and the two diphthongs.
- `doubling` says which doubled consonants are spelled twice: `all`, `single_letters` or `off`.
- `prefixes` are starts of words. One that `assimilates` takes a sun letter's sound, as in ash-Sharz.
  If it `is_optional`, the reporter is asked whether it applies.
- `compounds` are whole words with a fixed spelling. Their `joiner` to the next word is `space`,
  `hyphen` or `nothing`.

## Limits

### For a reporter

- A final ی with no mark is ي, so موسی can't give Mousa.
- A final يّٰ, with a shadda, is a doubled y, so زَرْسِيّٰ gives Zarsiyya.
- A final ى is never the diphthong, so دبى can't give Dubei. Type its dots: دُبَيْ.
- An article inside a word isn't recognized, so نورالدّين gets a question with no true choice. Type the
  space, or have the editor add a compound or a part.
- No letter is offered as silent, so عمرو needs a compound or an approval to give Amr.
- ئ isn't taken for ي, so بير finds neither the precedents nor the rule of بئر. A rule's ة and ي don't
  fit ه and ى, so one for قلعة or وادي doesn't fit قلعه or وادى.
- Punctuation and Arabic vowels tell two labels apart, so "Zurman,river" misses the approval of
  "Zurman, river".
- Parts whose spellings can run into each other, as Abd and Abd El do before El Zarm and Zarm, may
  take more than one question.
- Taking an answer back works out the earlier questions about parts again. After 20 such words in a
  row, that takes 0.1 s if each has 100 different spellings, and gets 422 if each has 1,000.
- A spelling of thousands of bytes gets 413. That takes dozens of words that long parts or compounds
  spell.

### For an editor who writes rules and parts

- A rule's letter that has no vowel beats a written one, so with the sample style كُفْر gives Kafr.
  For Kufr, write the rule as كَفْر. The exception is the و or ي of a long vowel that ends a prefix:
  بُو doesn't apply to بُوَيْضَة.
- A part without marks doesn't apply to a word of one letter that has a vowel, such as وَ.
- A part doesn't fit a name that adds a hamza or a space, so ابراهيم misses إبراهيم, and عبدالله misses
  عبد الله, with no flag. Write the entry and its part with their hamzas and spaces, which fits both.
- A part or compound with a shadda applies to a name without it, so the part جَمَّال as Jammal can spell
  جَمَال. Use `afresh` for a part, or approve Jamal as a part too, so that the reporter is asked. For a
  compound, add a second one, or approve the subject.
- A part after a compound that's joined by `nothing` keeps its capital, as in AbuDalmook, and is
  flagged against that same part. Approve both words as one part.
- A part's own spelling can't have a typeset hyphen. To make al-Zurman a part, give the entry the
  keyboard's hyphen too.
- Any number of entries may share a part, but each different spelling of it takes time: about 20 ms
  a word for 1,000 of them, and 0.4 s for 10,000, where a long name can be refused.
- An entry is compared with each generated name that has one of its parts. For 100,000 names, that
  takes about 0.1 s, or 0.5 s if each has ten of them. A batch gets 422 after about 1 s, so send fewer
  at once. 200 entries take about 0.3 s if they share two parts with 1,000 names.

### For an editor who reads flags

A generated spelling is *on record* once a reporter has been given it, and later ones are compared with
that record and the approved list.

- Only a spelling's last h counts as final, so Qarzah Zarm isn't near Karza Zarm unless they share a
  name or a subject.
- Replacing an approved spelling raises no flag for the old one, though reporters may have been given
  it. Only generated spellings stay on record.
- Withdrawing an entry or dropping a part doesn't flag the spellings that followed it.
- A recorded spelling isn't compared again when its name is written another way. If a part fits only
  the later way, the reporter is told of the near duplicate, but there's no flag.
- A flag doesn't say that it stops at 20, and may leave out the spelling that differs from a part.
  Take one that shows 20 as incomplete.
- A spelling that's taken back stays on record, with its flag as it was, if another lookup has it or
  was deleted while it had it. So does one that was recorded before answers could be taken back.
- A shared spelling's quota and earlier flags stay with its first reporter, even if they take it back,
  and a dismissed flag isn't raised again for the second. So a flag's spelling may be in use by someone
  whom it doesn't name.

### For someone who writes a client

- A late copy of a request with no `idempotency-key` can meet a question number that has come round
  again, and then answers that question or takes its answer back. One with a key gets its first reply,
  so give each request its own.

### For whoever runs the server

- A member may keep 100,000 lookups, and be the first to be given 100,000 spellings. Memory can run
  out before such a quota does, and a request that adds data then gets 507. One reporter's quota of
  long, similar names needs about 6 GB. Dismiss flags, delete lookups, or give the server more memory
  (`STET_MEMORY`).

## What's proved, and what's tested

`stet prove --thorough` checks the proofs, which cover every input. `stet test --thorough --scripts`
runs the tests, which try some. These gaps are common to all the proofs:

- The proofs trust the server library's store and sign-in, and stop before a reply is written as JSON.
- That valid requests are accepted, and that nothing panics, is only tested.
- A request that repeats an `idempotency-key` gets its first reply again, even if the approved list
  has changed or that answer has been taken back since.

The rules below are in a reporter's words, and have the same numbers in [NOTES.md](NOTES.md). The "plain
model" is a second, simple version of the rules for reading Arabic, which the tests use.

1. **If my subject has an approved spelling, that's the one I get.**

   It's **proved** that if my subject is on the approved list, my lookup shows that spelling and no
   question. **Only tests** check which labels count as the same subject, and which names are
   precedents for each other.

2. **Stretching a name with ـ changes nothing.**

   It's **proved** that two texts that differ only in ـ are read as the same name, and as the same
   subject. **Only tests** check the same for a style's letters, and for presentation forms that hold
   a ـ.

3. **I'm never asked about a vowel that I wrote, and no reading replaces it.**

   It's **proved** that a question about the marks of one letter or of several never asks for the mark
   of a letter that has a written vowel. A generated spelling is just what its derivation's steps
   spell. They spell each written vowel as the lookup's style does, apart from a capital, and give its
   letter no other. [src/written_vowels.stet](src/written_vowels.stet) says that exactly, and where it
   stops:
   - Under a prefix or compound, it's only proved that the rule has the same vowel on that letter, or
     none, taking a fatha and a dagger alif as the same. The spelling is then the editor's, so كُفْر
     gives Kafr. A question may still ask whether such a rule applies.
   - A part's step has the editor's spelling too, and is covered below, with approved parts.
   - A case ending or a mark on a ة needn't be spelled, and an alif inside a word may be a long a.
   - A question about the next English letter is about no one mark, and one of its choices may be how
     a written vowel is spelled.

   **Only tests** check reading the marks from the text, which takes بْن as بِنْ and a final يٰ as ىٰ.
   The same goes for putting a question into words, which rule applies, and the order of the steps and
   their consonants.

4. **Every choice of a question leads to a different spelling.**

   It's **proved** that two choices of a question never end in the same spelling, in any style. My
   answer saves the choice that was shown under its number. If I take nothing back, my generated
   spelling fits every choice that I made. After taking one back, that's only tested. It's **checked
   on every call** that picking a part such as Abu doesn't end in the spelling of a longer one that
   was offered, such as Abu Al. **Only tests** check that there are always two choices or more, that
   `leads_to` is true, and that each spelling that the plain model gives a short name is reached in
   just one way, with or without parts.

5. **Only an editor changes the house style or the approved list.**

   It's **proved** that no route changes the style or the approved list for anyone but an editor.
   **Only tests** check that an editor who is removed is shut out, and that no editor can remove
   another.

6. **A generated spelling is compared before I get it, and the editor is told of near duplicates.**

   It's **proved** that the request that gives me a generated spelling puts it on record, and raises a
   flag with whatever the search for near duplicates found, unless it's on record already. No lookup
   is `generated` before that, but a choice's `leads_to` may be a whole spelling that hasn't been
   compared. The search's index leaves out no near duplicate, apart from `same_part` ones, which are
   found another way. **Only tests** check which spellings count as near, the search itself, a flag's
   order, and flags for approvals, changes to parts and withdrawals. Random histories are compared
   with a scan of every spelling on record, and fixed ones are run through races and disk faults.

   It's **proved** that a spelling only leaves the record when an answer is taken back. Its own flags
   then go, and no other flag changes. **Only tests** check that taking back my slip does remove it
   and its flag, and that it stays if another lookup has it, or if it was recorded before answers
   could be taken back.

7. **No other reporter can see or change my lookups.**

   It's **proved** that only I can read or change my lookup. What it shows, or why it's refused,
   depends on nothing but itself, the style and the approved list. **Only tests** check that no route
   tells one reporter of another's lookup. That leaves out a reporter who has used up their quota of
   new spellings, and so can tell which are on record already.

8. **If I answer truthfully about how a name is said, I end with that pronunciation's spelling.**

   **Only tests** check that, by its wording alone, one choice fits each pronunciation and leads to
   its spelling. That's tried in ten styles, for every pronunciation of short names and for some of
   long ones. Questions about parts are only tested by examples.

9. **A part's spelling that I'm given is approved now, and never overrides a vowel that I wrote.**

   It's **proved** that in a generated spelling, each part's step spells, letter for letter, a part
   that's on the approved list now. That part has as many letters as the step, and each vowel that I
   wrote on them, apart from a case ending or a mark on a ة. Its dagger alif counts as my fatha.
   **Only tests** check that the letters themselves match, a written sukun or shadda, `afresh`, that
   every part is found, which one wins, and whose subject is named.

10. **A change to the approved list never turns my answers into a different generated spelling.**

    It's **proved** that with the same answers, a lookup has the same generated spelling under any two
    approved lists that give it one. **Only tests** check when it gets 409 instead, and that its
    choices keep their numbers.

11. **Taking back an answer never changes my earlier ones.**

    It's **proved** that I can only take an answer back by the latest one's number. I'm then at a
    question with that number, and my lookup has the same name, subject, style and parts. Any other
    reply means that nothing changed. **Only tests** check that my earlier answers are still the ones
    that I gave. That's tried for every answer about short names, with or without parts, and some
    about long ones.

12. **If I take an answer back and give it again, I'm at the same question or spelling as before.**

    It's **checked on every call** that the question that I'm back at offers the answer that I took
    back. It's **proved** that giving that answer again then leads to the same question or spelling,
    if the approved list hasn't changed. **Only tests** check that the choices and their numbers are
    as before.

13. **A part is usable for its own words, with any case endings and any marks left out.**

    **Only tests** try that on random words, and with every mark on a last letter, for prefixes and
    compounds too. The exception is a word that becomes بْن or الِا without a mark, since those are
    read with an i that the part lacks.

14. **An answer that I've taken back affects no comparison after that.**

    **Only tests** check that after a random history, later flags are just as if the answers that were
    taken back had never been given. A spelling that lookups shared under an earlier release may keep
    its first name.

Which readings Arabic writing allows is only tested, against the plain model, which shares no
code with the graph of readings. The tests of questions take their pronunciations from that model.
How older data is converted, which older lookups get 409, which parts an entry may have, where an
approved spelling's words end, and that it loses its format characters, are only tested too. So is
approving in time, which [slow/full_quota.stet](slow/full_quota.stet) tries with 100,000 names. Quotas
are checked at run time, on every change.
