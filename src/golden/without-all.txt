object: Glass flask
origin: Syria

document label 1955: Dealer's label
  firsthand 1955 location: France
