# Reviews

## 2027-01-08, of 9168638

### What was tried
- By hand: the edges of a cutoff, dates cut short by their document's, unnamed sides, each gap that
  README.md and NOTES.md name, and `--without` beside citations, sources and verdicts.
- Odd text and input: case, accents, invisible characters, comments, UTF-16, an empty file, a link,
  a dossier given twice, the report piped back in, a full disk, and bad arguments.
- 20,000 random dossiers, each also reversed, with exact and blurred copies added, and with a
  document set aside. None panicked, no copy changed a spell, gap or count of sources, and setting
  aside always gave the history of a dossier in which that document says nothing. In a few,
  reversing the lines moved a vague mention to another spell that it suits, or regrouped rival sales.
- Four shapes of 5,000 documents, with up to 100,000 mentions. The slowest took 1.5 s.

### Bugs, worst first
Each input also needs a line `object: X`.

**1. The country of origin counts as abroad if it's written in Turkish capitals.** With
`--cutoff 1970`:

    origin: Türkiye
    document dig 1965: Dig
      firsthand 1965 location: TÜRKİYE

- Right: "Not shown." TÜRKİYE is how Türkiye is written in capitals, and README.md says that
  countries are matched ignoring case. Nothing has the object abroad.
- Seen: "Documented at the time: 1 independent source in 1 document.", against NOTES.md's rule 11.
- Names fail in the same way. `1920..1940 owner: Ali Işık` and `1920..1940 owner: ALİ IŞIK` give two
  spells and "Two owners at once", where there's one owner.

**2. So it does if an invisible character was pasted with it.** With `--cutoff 1970`, where
`<U+200E>` stands for a left-to-right mark, as text copied from a web page or a PDF can have:

    origin: Italy
    document dig 1965: Dig
      firsthand 1965 location: Italy<U+200E>

- Right: "Not shown.", or a refusal of the line. The researcher sees one spelling, as README.md asks.
- Seen: a statement that contradicts itself, since the mark is left out of the row.

      Origin: Italy
      Documented at the time: 1 independent source in 1 document.
        dig  firsthand  1965 location: Italy  source 1

- A zero-width space (U+200B) or a soft hyphen (U+00AD) gives that verdict too. Owners of 1920..1940
  named `Ana` and `Ana<U+200E>` give "Two owners at once", with "Ana" in both rows.

**3. A copy of an anonymous deal is reported as a second conflict.**

    document a 1950: A
      firsthand 1920..1940 owner: Ana
    document b 1950: B
      firsthand 1930-05-02 sale: ? -> ?
    document c 1985: C
      cites: b
      secondhand 1930 sale: ? -> ?

- Right: one conflict, as there is with `? -> Bo`. NOTES.md says that in a conflict, a mention that
  says no more than another tells of the same event.
- Seen: "Two owners at once" twice, for b's sale and for c's. A vaguer copy of `loan: Bo -> ?` in
  Bo's custody does the same.

**4. A spell of one month is printed as a period from that month to itself.**

    document a 1931-03-10: A
      firsthand 1931 owner: Bo
    document b 1950: B
      secondhand 1931-03 owner: Bo

- Right: `1931-03  Bo`, as any other single date is printed.
- Seen: `1931-03..1931-03  Bo`. Only the wording is wrong.

### For the owner to decide
Each was seen. README.md or NOTES.md allows it, but it could hurt a user.

1. **Should hearsay be able to hide a doubted loan?** With Ana the owner in 1920..1940 and Bo in
   1975, a witness's `1930 loan: Bo -> Museum` is doubted. Add a catalog that cites the witness and
   says `secondhand 1910..1980 loan: Bo -> Museum`, and CONFLICTS says "None." NOTES.md judges only
   the longer loan, but its rule 9 promises "I'm told, however long the loan ran".
2. **Should any other text for a country earn the best verdict, with no warning?** Beside
   `origin: Italy`, a witness's `location: Italy?`, `Italy.`, `Italy # says the dealer` or `unknown`
   is "Documented at the time". So is `location: Italy` beside `origin: Italy # probably`,
   `Italy and Greece`, or `Italy，Greece` with a full-width comma. So are `Peru` beside `Perú`, `ΕΛΛΑΔΑ`
   beside `Ελλάδα`, and `Côte d’Ivoire` beside `Côte d'Ivoire`.
3. **Should discrediting a letter make its story look stronger?** Two witnesses to 1925..1931 who
   cite the letter are "1 independent source" and "not corroborated". With `--without letter` they're
   "2 independent sources" and "corroborated throughout". This is open in NOTES.md.
4. **Should a lone copy of a set-aside letter be marked?** It's a plain "source 1", and can
   corroborate a spell. "Sharing letter" needs two copies, so only "Cited by" shows the link.
5. **Should a set-aside document's own citations be printed?** A witness of 1950 cites a card of
   1930, which cites a book of 1975. With `--without card --cutoff 1970` the witness is only "Recalled
   later", CONFLICTS says "None.", and nothing shows why. NOTES.md asks a like question.
6. **Should a document that cites a later one be the earliest firsthand record?** One dated 1900 that
   cites a book of 1975 is, and only CONFLICTS warns of it. A cutoff's verdict distrusts such a date.
7. **Should dates that can't all be true pass within a year?** `1931 sale: Ana -> Bo`, with Bo the
   owner in 1931-03 and Ana in 1931-09, gives "None." README.md warns of it.
