object: Clay tablet

document card 1930: Collector's index card
  cites: handbook
  firsthand 1930 owner: Ana
  firsthand 1930 sale: ? -> ?

document handbook 1975: Handbook of tablets
  firsthand 1975 publication: Handbook, no. 7
