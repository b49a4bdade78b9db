# Notes

## Open questions
- **What is "the same subject"?** Two villages can share a written name, so the name can't say.
  Here a subject is a short label, such as "Zarman, village in the northern hills", and two are the
  same if their labels are.
- **Is "which subject?" a question?** Two subjects may be spelled alike, so its choices needn't lead
  to different spellings. Here it isn't one. A reporter who gave no subject for a name that has
  precedents is shown them, and has to state a subject before anything is generated.

## Rules that must always hold
1. If my subject has an approved spelling, that's the one I get, even if it was approved after I
   began. I'm never given a generated one instead.
2. Stretching a name with ـ changes nothing: not its precedents, its questions or its spelling.
3. I'm never asked about a vowel that I wrote, and no reading replaces it with another.
4. No question wastes my time: two of its choices can never end in the same English spelling.
5. Only an editor changes the house style or the approved list.
6. A generated spelling is compared with the others before I get it, and the editor is told of near
   duplicates.
7. No other reporter can see or answer my lookups.
