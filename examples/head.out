Marble head of a youth

EARLIEST FIRSTHAND RECORD
  Written 1931-03-10  letter  firsthand  1925..1931-03-10 owner: Ana Rossi
  Written 1931-03-10  letter  firsthand  1930..1931-03-10 holder: Galerie Weiss
  The oldest claim, with no firsthand record from its time:
    survey   secondhand  1890 owner: Count Orsi
    catalog  secondhand  1890 owner: Count Orsi

OWNERSHIP
  GAP before 1890

  1890  Count Orsi
    1 independent source in 2 documents; not firsthand; not corroborated.
    No record of how it was acquired.
    survey   secondhand  1890 owner: Count Orsi  source 1, sharing letter, dealer-note
    catalog  secondhand  1890 owner: Count Orsi  source 1, sharing letter, dealer-note

  GAP between 1890 and 1910

  1910..1931-03-10  Ana Rossi
    1 independent source in 3 documents; firsthand only for 1925..1931-03-10; not corroborated.
    No record of how it was acquired.
    letter   firsthand   1925..1931-03-10 owner: Ana Rossi  source 1
    survey   secondhand  1925..1931 owner: Ana Rossi        repeats letter
    catalog  secondhand  1910..1931 owner: Ana Rossi        repeats letter but adds dates

  GAP between 1931-03-10 and 1931-05-02

  1931-05-02  Ana Rossi
    1 independent source in 1 document; firsthand throughout; not corroborated.
    No record of how it was acquired.
    invoice  firsthand  1931-05-02 sale: Ana Rossi -> Edward Hale  source 1

  1931-05-02  Edward Hale
    1 independent source in 1 document; firsthand throughout; not corroborated.
    invoice  firsthand  1931-05-02 sale: Ana Rossi -> Edward Hale  source 1

  GAP between 1931-05-02 and 1960

  1960..1985  Edward Hale
    1 independent source in 1 document; not firsthand; not corroborated.
    No record of how it was acquired, except in an earlier spell.
    catalog  secondhand  1960..1985 owner: Edward Hale  source 1

  1968..1974  Clara Voss
    1 independent source in 1 document; firsthand throughout; not corroborated.
    No record of how it was acquired.
    affidavit  firsthand  1968..1974 owner: Clara Voss  source 1

  GAP after 1985

CUSTODY
  GAP before 1930

  1930..1931-05-02  Galerie Weiss
    2 independent sources in 2 documents; firsthand throughout; corroborated only for 1930..1931-03-10.
    letter   firsthand  1930..1931-03-10 holder: Galerie Weiss  source 1
    invoice  firsthand  1930..1931-05-02 holder: Galerie Weiss  source 2

  GAP between 1931-05-02 and 1950

  1950..1955  City Museum
    1 independent source in 1 document; firsthand throughout; not corroborated.
    register  firsthand  1950..1955 loan: Edward Hale -> City Museum  source 1

  GAP after 1955

PUBLICATIONS AND SIGHTINGS
  1962  Heads in Private Hands, plate 12
    1 independent source in 1 document; firsthand throughout; not corroborated.
    survey  firsthand  1962 publication: Heads in Private Hands, plate 12  source 1

CONFLICTS
  Two owners at once:
    1960..1985  Edward Hale  according to catalog
    1968..1974  Clara Voss   according to affidavit

DOCUMENTS
  letter       1931-03-10  Ana Rossi to her brother
  invoice      1931-05-02  Invoice of Galerie Weiss
  register     1955        City Museum loan register
  survey       1962        Heads in Private Hands         cites letter, dealer-note
  catalog      1985-06-12  Marlow's sale catalog, lot 41  cites letter, invoice, dealer-note
  affidavit    1998        Statement of Clara Voss
  dealer-note  undated     A dealer's note, now lost
