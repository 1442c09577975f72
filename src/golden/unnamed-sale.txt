object: Bronze mirror

document will 1940: Ana's will
  firsthand 1920..1940 owner: Ana
  secondhand 1910..1920 owner: Ana

document ledger 1930: Auction ledger
  firsthand 1930 sale: ? -> ?

document deed 1935: Deed of gift
  firsthand 1935 gift: ? -> Bo
