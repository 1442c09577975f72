object: Bronze mirror

document note: A dealer's note, now lost

document letter 1931: A cousin's letter
  secondhand 1930 holder: Bo

document diary 1940: Diary
  cites: note, letter
  firsthand 1925..1931 owner: Ana
  firsthand 1930 holder: Bo

document memoir 1950: Memoir
  cites: note, letter
  firsthand 1925..1931 owner: Ana
  firsthand 1930 holder: Bo
