object: Bronze lamp

document note: Note said to be in the family

document receipt 1950: Receipt
  cites: note
  firsthand 1940..1950 owner: Bo
  firsthand 1950 location: France

document inventory 1960: House inventory
  firsthand 1930..1960 owner: Ana
