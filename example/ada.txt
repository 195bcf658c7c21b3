researcher: Ada

set: dog
  Swahili: -    mb  w  a
  Ganda:   e[H] mb  w  a[HL]

set: two
  Swahili: mb  i     l  i
  Ganda:   b   i[H]  r  i
