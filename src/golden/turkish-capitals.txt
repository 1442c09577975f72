object: Silver jug
origin: Türkiye
origin: Italy
document ledger 1950: Family ledger
  firsthand 1920..1940 owner: Ali Işık
document policy 1955: Insurance policy
  firsthand 1920..1940 owner: ALİ IŞIK​
document dig 1965: Excavation report
  firsthand 1965 location: TÜRKİYE
document note 1968: Dealer's note
  firsthand 1968 location: Italy‎
