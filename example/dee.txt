researcher: Dee

set: chien domestique
  Swahili: mb  w  a
  Shona:   mb  w  a[H]
