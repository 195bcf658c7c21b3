researcher: Ben

set: dog
  Swahili: m  b  w  a
  Lingala: m  b  w  a[H]
  Zulu:    n  j  -  a[H]

set: two
  Swahili: m  b  i  l  i
  Zulu:    -  b  i  l  i[H]
