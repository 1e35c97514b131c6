expect [1, 10, 11, 12, 21, 22, 23, 24, 113].map(n => ordinal(n))
  == ["first", "tenth", "11th", "12th", "21st", "22nd", "23rd", "24th", "113th"]
