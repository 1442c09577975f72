# An invented dossier.
object: Marble head of a youth

document dealer-note: A dealer's note, now lost

document letter 1931-03-10: Ana Rossi to her brother
  firsthand 1925..1931-03-10 owner: Ana Rossi
  firsthand 1930..1931-03-10 holder: Galerie Weiss

document invoice 1931-05-02: Invoice of Galerie Weiss
  firsthand 1931-05-02 sale: Ana Rossi -> Edward Hale
  firsthand 1930..1931-05-02 holder: Galerie Weiss

document register 1955: City Museum loan register
  firsthand 1950..1955 loan: Edward Hale -> City Museum

document survey 1962: Heads in Private Hands
  cites: letter, dealer-note
  firsthand 1962 publication: Heads in Private Hands, plate 12
  secondhand 1890 owner: Count Orsi
  secondhand 1925..1931 owner: Ana Rossi

document catalog 1985-06-12: Marlow's sale catalog, lot 41
  cites: letter, invoice, dealer-note
  secondhand 1890 owner: Count Orsi
  secondhand 1910..1931 owner: Ana Rossi
  secondhand 1960..1985 owner: Edward Hale

document affidavit 1998: Statement of Clara Voss
  firsthand 1968..1974 owner: Clara Voss
