# Reviews

## 2027-01-08, at 2fa3ee9

I found one bug, in parts, and none in taking an answer back. Each case starts on fresh data, with
the sample style.

### Bug: a part that's written with its case ending is missed, and nobody is told

- **Input:** approve نِزْوَارُ بْنُ دَلْمُوكٍ as Nezwar bin Dalmook for "poet", with the part نِزْوَارُ as
  Nezwar. Then look up قَرْزَمُ بْنُ نِزْوَارٍ for "son". The word is the same, with the ending that
  grammar gives a father's name.
- **Right answer:** Qarzam Bin Nezwar. README.md says that a part needs each mark that the reporter
  wrote "apart from a word's ending", and that one "written with all its marks applies most widely".
- **What it did:** it gave Qarzam Bin Nizwar, with an empty `near_duplicates` and no flag. There's no
  flag if the lookup comes first, either. Fewer marks do better: the part نِزْوَار gives Qarzam Bin
  Nezwar, and the bare نزوار at least raises a flag.
- A final sukun does the same: with the part دَلْمُوكٍ as Dalmook, قَرْزَمْ دَلْمُوكْ gives Qarzam Dalmouk.
- NOTES.md allows this, if a case ending counts as a vowel that the name "contradicts". So the two
  pages disagree, and the editor who follows README.md's advice is the one who loses the spelling.

### For the owner to decide

In 2 to 4, زرمان is approved as Zarmane for the village, and is looked up for the club.

1. **Should a part that's typed without its hamza fit a name that has it?** With the part ابراهيم as
   Ebrahim, إِبْرَاهِيم قَرْزَم gives Ibrahim Qarzam, with no near duplicate or flag. Precedents do
   ignore that hamza.
2. **Should a late copy of a request be refused, now that question numbers come round again?** Pick 1
   and 1, take back 2, and pick 4, for Zarman. A late copy of that DELETE then takes back the corrected
   answer too, and Zarman's flag goes, though the reporter has the spelling. Likewise, pick 2 and 1,
   take both back and pick 4: a late copy of the old answer 2 is accepted for the new question 2. These
   were sent without an `idempotency-key`.
3. **Should a repeated `idempotency-key` give a spelling that was taken back?** Reach Zirman with a key
   on the last answer, take that back, and send it again with the same key. The reply is `generated`,
   with Zirman, but the lookup stays at question 2 and there's no flag. This limit was accepted before
   a spelling could leave the record.
4. **Should a shared spelling be flagged afresh when its first reporter takes it back?** Two reporters
   get Zirman, and the first takes it back. The flag still names only the first, as NOTES.md asks. If
   the editor had dismissed it as a slip before the second got it, there's no flag at all.
5. **Should README.md give a limit on a spelling's size?** With the part ز as "Ḥḍṣṭ" ten times over, a
   name of 70 words ز gets 413, "an index key can't be longer than 8192 bytes". 60 words work, and so
   do 100 with "Hdst". No real name comes close.

These limits can also leave a wrong spelling in print with no flag. They behave as README.md says, and
the owner has accepted them: كُفْر giving Kafr, a replaced approval, a withdrawn part, and a recorded
spelling whose name is later written another way.

### What I tried, through the built server

- About 100 real names and odd words, with hamzas, tanwin, dagger alifs, ligatures and stretching.
- About 20,000 drawn names, under drawn styles with overlapping parts, prefixes and compounds. Each
  answer was taken back, and the reply was always the earlier one. `leads_to` was true, and no spelling
  was reached twice. Two choices were worded alike only where an editor had given two optional prefixes
  that differ by just a final space.
- Taking back as another reporter, an editor and a stranger, with odd numbers, 16 times at once, and
  after approvals, withdrawals and new parts.
- Eight callers answering and taking back shared spellings, with seven kills of the server. The flags
  always matched the lookups' spellings.
- The previous release's data, data behind a link, a second server on the same data and a journal
  that's cut short. The last two refuse to start.
- Names of 100 letters, forwards and back. The slowest reply took 0.04 s, or 0.5 s in a style that
  spells many things alike.
- A reporter's full quota of 100,000 lookups, withdrawing a subject with 5,000 spellings (0.3 s),
  removing that reporter, restarting (8 s), and paging through 105,200 flags.

## 2027-01-08, a second review, at 4ea50a6

I looked where the review above didn't, and found four more bugs. The first three give no warning.
Each case starts on fresh data, with the sample style.

### Bug 1: a part is missed if the name leaves out its dagger alif

- **Input:** approve نزوار عبد الرحمن as Nezwar Abdelrahman for "poet", with the part عَبْد الرَّحْمَٰن as
  Abdelrahman. Its م has a fatha and a dagger alif (U+0670). For a new subject, look up
  قَرْزَم عَبْد الرَّحْمَن, which has all the same marks but the dagger alif.
- **Right answer:** Qarzam Abdelrahman. The part has each mark that the reporter wrote, and README.md
  says that one "written with all its marks applies most widely".
- **What it did:** it gave Qarzam Abdul Rahman, with an empty `near_duplicates` and no flag, whichever
  came first. A part with no marks at least raises a flag.
- The parts هَٰرُون, إِسْحَٰق and طَٰهَٰ are missed in the same way. So are compounds: with Abdullah's written
  as عَبْد اللَّٰه, the name عَبْدُ اللَّهِ gives Abdul Lah.
- Leaving out one other mark does it too: the part بْنُ is missed in بنُ.

### Bug 2: a final ى with a shadda is read as a long a

- **Input:** look up قُصَىّ, مَىّ or حَىّ الزَّرْم. Each leaves the dots off a final ي, as is common in Egypt.
- **Right answer:** Qusayy, Mayy and Hayy al-Zarm, as with the dots. A long a can't be doubled, and
  NOTES.md says that "a last letter is doubled if it has a shadda".
- **What it did:** it gave Qusa, Ma and Ha al-Zarm, with no question. None of the 14 ways to answer
  for قصىّ ends in a y, though عَلِىّ does give Ali.
- NOTES.md also says that a shadda on an alif isn't spelled, but it calls only a *bare* final ى a
  possible long a.

### Bug 3: a typeset hyphen hides a near duplicate

- **Input:** approve الزرمان as al‑Zurman for "river", with a non-breaking hyphen (U+2011) or U+2010, as
  pasted copy may have. Look up ظُرْمَان for "hotel".
- **Right answer:** Zurman, near that entry as `similar_spelling`, and a flag. NOTES.md counts spellings
  that differ only in "punctuation or the article" as near, and with a keyboard's hyphen they are.
- **What it did:** it gave Zurman, with an empty `near_duplicates` and no flag.
- The part Shalhoun of Kafr‑Shalhoun also gets 400 with either hyphen, though words end at hyphens.

### Bug 4: once a word is common enough, even one entry with that part can't be approved

- **Input:** approve entries whose parts give محمد five spellings, أحمد two, and حسين and يوسف four each.
  Generate 60,000 names for different subjects, with random answers. Each is محمد, one of the other
  three, and a drawn family name. Then approve one new entry, with the part محمد as Mohammed, which is
  one of the five.
- **Right answer:** 200. That's within one reporter's quota, and README.md's remedy for a batch that
  takes too long is to "send fewer at once".
- **What it did:** 422, as `over_cpu`, for a batch of one. With أحمد as a second part, one entry got 422
  at 45,000 names, 10 entries at 10,000, and 200 entries at 300, where README.md says "1,000 or so".
  These numbers depend on the machine's speed.

### For the owner to decide

1. **Should a shadda tell two fully vowelled names apart?** With the part جَمَّال as Jammal, جَمَال قَرْزَم
   (Jamal) gives Jammal Qarzam, with no question or flag. With a compound سَلَام as Salam, سَلَّام (Sallam)
   gives Salam. The rules allow both, but elsewhere a vowel with no shadda rules doubling out.
2. **Should a part that's typed as one word fit a name that has the space?** With the part عبدالله as
   Abdallah, قَرْزَم عبد الله gives Qarzam Abdullah, with no flag. Precedents ignore that space.
3. **Should a flag say that it's cut short?** If 30 generated spellings differ from a new part, its flag
   shows 20, with no sign of the other 10. If 20 approved entries are near it too, the flag for its new
   part shows only those, and not the spelling that needs correcting.
4. **Should a final ى be offered as the diphthong?** دُبَيْ gives Dubei, but دُبَىْ gives Duba with no
   question, and no answers for دبى reach Dubei.
5. **Should README.md warn about an article inside a word?** نُورالدّين offers only a, i or u for its silent
   ل, as in Nouraladdin, so no choice is true. It follows from "no letter is offered as silent".
6. **How should a part follow a compound whose `joiner` is `nothing`?** With أبو joined that way, and the
   part دلموك as Dalmook, أبو دلموك gives AbuDalmook. It's then flagged as differing from that same part.
7. **Should README.md say how much memory the quota needs?** With `STET_MEMORY=200M`, one reporter's
   3,187 lookups of long, similar names filled the store, and the next got 507. At that rate, one quota
   needs about 6 GB.

### What else I tried, through the built server, and found nothing wrong with

- Data from four older releases, back to the first, opened by today's build. Each of 4,000 lookups got
  409, or kept its spelling or its choices' `leads_to` and went back to question 1. Styles, entries,
  flags and sessions were kept, and new lookups began as they do on fresh data.
- 25 fully marked words as parts, each looked up with every subset of its marks. Only bug 1 showed.
- Accounts: names that differ in case, changing a password, logging out, a removed reporter's name given
  to someone new, and `EDITOR_NAME` and `REMOVE_EDITOR` naming a reporter or a removed editor.
- Another reporter's `idempotency-key` and page cursor, and the log. None gave a lookup away.
- Misspelled and repeated JSON fields, a letter that's mapped twice, and saving the style as it's shown.
- Looking up, paging through and withdrawing subjects with `+`, `&`, `%`, İ or 200 emoji, and the order
  of one batch's 199 flags.
- A full store. Logging in, taking back, dismissing, withdrawing and removing the reporter all worked,
  and so did new lookups and a restart afterwards.
