# Reviews

## 2027-01-08, at 2fa3ee9

I found one bug, in parts, and none in taking an answer back. Each case starts on fresh data, with
the sample style.

### Bug: a part that's written with its case ending is missed, and nobody is told

- **Input:** approve نِزْوَارُ بْنُ دَلْمُوكٍ as Nezwar bin Dalmook for "poet", with the part نِزْوَارُ as
  Nezwar. Then look up قَرْزَمُ بْنُ نِزْوَارٍ for "son". The word is the same, with the ending that
  grammar gives a father's name.
- **Right answer:** Qarzam Bin Nezwar. README.md says that a part needs each mark that the reporter
  wrote "apart from a word's ending", and that one "written with all its marks applies most widely".
- **What it did:** it gave Qarzam Bin Nizwar, with an empty `near_duplicates` and no flag. There's no
  flag if the lookup comes first, either. Fewer marks do better: the part نِزْوَار gives Qarzam Bin
  Nezwar, and the bare نزوار at least raises a flag.
- A final sukun does the same: with the part دَلْمُوكٍ as Dalmook, قَرْزَمْ دَلْمُوكْ gives Qarzam Dalmouk.
- NOTES.md allows this, if a case ending counts as a vowel that the name "contradicts". So the two
  pages disagree, and the editor who follows README.md's advice is the one who loses the spelling.

### For the owner to decide

In 2 to 4, زرمان is approved as Zarmane for the village, and is looked up for the club.

1. **Should a part that's typed without its hamza fit a name that has it?** With the part ابراهيم as
   Ebrahim, إِبْرَاهِيم قَرْزَم gives Ibrahim Qarzam, with no near duplicate or flag. Precedents do
   ignore that hamza.
2. **Should a late copy of a request be refused, now that question numbers come round again?** Pick 1
   and 1, take back 2, and pick 4, for Zarman. A late copy of that DELETE then takes back the corrected
   answer too, and Zarman's flag goes, though the reporter has the spelling. Likewise, pick 2 and 1,
   take both back and pick 4: a late copy of the old answer 2 is accepted for the new question 2. These
   were sent without an `idempotency-key`.
3. **Should a repeated `idempotency-key` give a spelling that was taken back?** Reach Zirman with a key
   on the last answer, take that back, and send it again with the same key. The reply is `generated`,
   with Zirman, but the lookup stays at question 2 and there's no flag. This limit was accepted before
   a spelling could leave the record.
4. **Should a shared spelling be flagged afresh when its first reporter takes it back?** Two reporters
   get Zirman, and the first takes it back. The flag still names only the first, as NOTES.md asks. If
   the editor had dismissed it as a slip before the second got it, there's no flag at all.
5. **Should README.md give a limit on a spelling's size?** With the part ز as "Ḥḍṣṭ" ten times over, a
   name of 70 words ز gets 413, "an index key can't be longer than 8192 bytes". 60 words work, and so
   do 100 with "Hdst". No real name comes close.

These limits can also leave a wrong spelling in print with no flag. They behave as README.md says, and
the owner has accepted them: كُفْر giving Kafr, a replaced approval, a withdrawn part, and a recorded
spelling whose name is later written another way.

### What I tried, through the built server

- About 100 real names and odd words, with hamzas, tanwin, dagger alifs, ligatures and stretching.
- About 20,000 drawn names, under drawn styles with overlapping parts, prefixes and compounds. Each
  answer was taken back, and the reply was always the earlier one. `leads_to` was true, and no spelling
  was reached twice. Two choices were worded alike only where an editor had given two optional prefixes
  that differ by just a final space.
- Taking back as another reporter, an editor and a stranger, with odd numbers, 16 times at once, and
  after approvals, withdrawals and new parts.
- Eight callers answering and taking back shared spellings, with seven kills of the server. The flags
  always matched the lookups' spellings.
- The previous release's data, data behind a link, a second server on the same data and a journal
  that's cut short. The last two refuse to start.
- Names of 100 letters, forwards and back. The slowest reply took 0.04 s, or 0.5 s in a style that
  spells many things alike.
- A reporter's full quota of 100,000 lookups, withdrawing a subject with 5,000 spellings (0.3 s),
  removing that reporter, restarting (8 s), and paging through 105,200 flags.
