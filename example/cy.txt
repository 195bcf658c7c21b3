researcher: Cy
accents: á=H â=HL a=L

set: dog
  Lingala:  ḿb  w  â
  Tswana:   nč  -  a[LH]
