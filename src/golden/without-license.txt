object: Gilded coffin
origin: Egypt

document license 1965-05: Export license
  secondhand 1920..1964 location: Egypt
  firsthand 1965-05 location: Switzerland
  firsthand 1965-05 sale: Cairo dealer -> Galerie Nord

document memoir 1998: A restorer's memoir
  firsthand 1968 location: France

document invoice 2017-07-03: Invoice
  firsthand 2017-07-03 sale: Galerie Nord -> City Museum
