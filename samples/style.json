{
  "letters": {
    "ء": [""], "ب": ["b"], "ت": ["t"], "ث": ["th"], "ج": ["j", "g"], "ح": ["h"], "خ": ["kh"],
    "د": ["d"], "ذ": ["dh"], "ر": ["r"], "ز": ["z"], "س": ["s"], "ش": ["sh"], "ص": ["s"],
    "ض": ["d"], "ط": ["t"], "ظ": ["z"], "ع": [""], "غ": ["gh"], "ف": ["f"], "ق": ["q"],
    "ك": ["k"], "ل": ["l"], "م": ["m"], "ن": ["n"], "ه": ["h"], "و": ["w"], "ي": ["y"],
    "ة": [""], "پ": ["p"], "ڤ": ["v"]
  },
  "vowels": {
    "a": "a", "i": "i", "u": "u",
    "long_a": "a", "long_i": "i", "long_u": "ou",
    "ay": "ei", "aw": "aw"
  },
  "joined_ending": "t",
  "doubling": "single_letters",
  "prefixes": [
    {"arabic": "اَلْ", "english": "al-"},
    {"arabic": "عبد ال", "english": "Abdul "},
    {"arabic": "بُو", "english": "Bou ", "is_optional": true}
  ],
  "compounds": [
    {"arabic": "أبو", "english": "Abu"},
    {"arabic": "بيت", "english": "Beit"},
    {"arabic": "تل", "english": "Tell"},
    {"arabic": "عبد الله", "english": "Abdullah"},
    {"arabic": "كفر", "english": "Kafr", "joiner": "hyphen"}
  ]
}
