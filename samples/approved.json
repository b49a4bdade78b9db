{
  "entries": [
    {
      "subject": "Zarman, village in the northern hills",
      "name": "زرمان",
      "spelling": "Zarmane",
      "note": "As the village council writes it."
    },
    {"subject": "Zurman, river", "name": "الزرمان", "spelling": "al-Zurman"},
    {"subject": "Kafr-Shalhoun, market town", "name": "كفر شلهون", "spelling": "Kafr-Shalhoun"},
    {"subject": "Tell Qarzeil, ruins", "name": "تل قرزيل", "spelling": "Tell Qarzeil"},
    {
      "subject": "Nizwar Dalmouk, poet",
      "name": "نِزْوار دلموك",
      "spelling": "Nezwar Dalmook",
      "parts": [
        {"name": "نِزْوار", "spelling": "Nezwar"},
        {"name": "دلموك", "spelling": "Dalmook"}
      ]
    }
  ]
}
