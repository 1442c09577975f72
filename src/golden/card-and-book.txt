object: Clay tablet
origin: Iraq
document card 1930: Index card
  cites: book
  firsthand 1930 location: France
document witness 1950: A visitor's diary
  cites: card
  firsthand 1950 location: France
document book 1975: Handbook
