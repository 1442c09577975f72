# Reviews

Bugs 1, 2, 5 and 6 below have since been fixed, and questions 1, 3 and 5 answered. The rest stand.

## 2027-01-08, of 9168638

### What was tried
- By hand: the edges of a cutoff, dates cut short by their document's, unnamed sides, each gap that
  README.md and NOTES.md name, and `--without` beside citations, sources and verdicts.
- Odd text and input: case, accents, invisible characters, comments, UTF-16, an empty file, a link,
  a dossier given twice, the report piped back in, a full disk, and bad arguments.
- 20,000 random dossiers, each also reversed, with exact and blurred copies added, and with a
  document set aside. None panicked, no copy changed a spell, gap or count of sources, and setting
  aside always gave the history of a dossier in which that document says nothing. In a few,
  reversing the lines moved a vague mention to another spell that it suits, or regrouped rival sales.
- Four shapes of 5,000 documents, with up to 100,000 mentions. The slowest took 1.5 s.

### Bugs, worst first
Each input also needs a line `object: X`.

**1. The country of origin counts as abroad if it's written in Turkish capitals.** With
`--cutoff 1970`:

    origin: Türkiye
    document dig 1965: Dig
      firsthand 1965 location: TÜRKİYE

- Right: "Not shown." TÜRKİYE is how Türkiye is written in capitals, and README.md says that
  countries are matched ignoring case. Nothing has the object abroad.
- Seen: "Documented at the time: 1 independent source in 1 document.", against NOTES.md's rule 11.
- Names fail in the same way. `1920..1940 owner: Ali Işık` and `1920..1940 owner: ALİ IŞIK` give two
  spells and "Two owners at once", where there's one owner.

**2. So it does if an invisible character was pasted with it.** With `--cutoff 1970`, where
`<U+200E>` stands for a left-to-right mark, as text copied from a web page or a PDF can have:

    origin: Italy
    document dig 1965: Dig
      firsthand 1965 location: Italy<U+200E>

- Right: "Not shown.", or a refusal of the line. The researcher sees one spelling, as README.md asks.
- Seen: a statement that contradicts itself, since the mark is left out of the row.

      Origin: Italy
      Documented at the time: 1 independent source in 1 document.
        dig  firsthand  1965 location: Italy  source 1

- A zero-width space (U+200B) or a soft hyphen (U+00AD) gives that verdict too. Owners of 1920..1940
  named `Ana` and `Ana<U+200E>` give "Two owners at once", with "Ana" in both rows.

**3. A copy of an anonymous deal is reported as a second conflict.**

    document a 1950: A
      firsthand 1920..1940 owner: Ana
    document b 1950: B
      firsthand 1930-05-02 sale: ? -> ?
    document c 1985: C
      cites: b
      secondhand 1930 sale: ? -> ?

- Right: one conflict, as there is with `? -> Bo`. NOTES.md says that in a conflict, a mention that
  says no more than another tells of the same event.
- Seen: "Two owners at once" twice, for b's sale and for c's. A vaguer copy of `loan: Bo -> ?` in
  Bo's custody does the same.

**4. A spell of one month is printed as a period from that month to itself.**

    document a 1931-03-10: A
      firsthand 1931 owner: Bo
    document b 1950: B
      secondhand 1931-03 owner: Bo

- Right: `1931-03  Bo`, as any other single date is printed.
- Seen: `1931-03..1931-03  Bo`. Only the wording is wrong.

### For the owner to decide
Each was seen. README.md or NOTES.md allows it, but it could hurt a user.

1. **Should hearsay be able to hide a doubted loan?** With Ana the owner in 1920..1940 and Bo in
   1975, a witness's `1930 loan: Bo -> Museum` is doubted. Add a catalog that cites the witness and
   says `secondhand 1910..1980 loan: Bo -> Museum`, and CONFLICTS says "None." NOTES.md judges only
   the longer loan, but its rule 9 promises "I'm told, however long the loan ran".
2. **Should any other text for a country earn the best verdict, with no warning?** Beside
   `origin: Italy`, a witness's `location: Italy?`, `Italy.`, `Italy # says the dealer` or `unknown`
   is "Documented at the time". So is `location: Italy` beside `origin: Italy # probably`,
   `Italy and Greece`, or `Italy，Greece` with a full-width comma. So are `Peru` beside `Perú`, `ΕΛΛΑΔΑ`
   beside `Ελλάδα`, and `Côte d’Ivoire` beside `Côte d'Ivoire`.
3. **Should discrediting a letter make its story look stronger?** Two witnesses to 1925..1931 who
   cite the letter are "1 independent source" and "not corroborated". With `--without letter` they're
   "2 independent sources" and "corroborated throughout". This is open in NOTES.md.
4. **Should a lone copy of a set-aside letter be marked?** It's a plain "source 1", and can
   corroborate a spell. "Sharing letter" needs two copies, so only "Cited by" shows the link.
5. **Should a set-aside document's own citations be printed?** A witness of 1950 cites a card of
   1930, which cites a book of 1975. With `--without card --cutoff 1970` the witness is only "Recalled
   later", CONFLICTS says "None.", and nothing shows why. NOTES.md asks a like question.
6. **Should a document that cites a later one be the earliest firsthand record?** One dated 1900 that
   cites a book of 1975 is, and only CONFLICTS warns of it. A cutoff's verdict distrusts such a date.
7. **Should dates that can't all be true pass within a year?** `1931 sale: Ana -> Bo`, with Bo the
   owner in 1931-03 and Ana in 1931-09, gives "None." README.md warns of it.

## 2027-01-08, of 222d56a

A second look at the same code. The four bugs above are still open, and aren't repeated here.

### What was tried
- 40,000 random dossiers crowded into one year, half with documents written in that year, checking
  each report against itself: the order of spells and gaps, what's "only for" which dates, and the
  rows under "Two at once". None panicked, and no spell was on the wrong side of a gap.
- 20,000 true histories of sales, loans and locations, with blurred dates and copies that leave out
  names. None raised a conflict.
- By hand: the rows of the other conflicts, rival accounts of one deal, slips in typing a line, odd
  dates, and a dossier read from a pipe, a closed input or a file whose name isn't UTF-8.
- Seven tangled shapes of 1,000 to 2,000 documents. The slowest, 1,000 rival sales, took 5 s.

### Bugs, worst first
Each input also needs a line `object: X`.

**5. A word-for-word copy counts as a second source, if it's dated in the year that it tells of and
more exactly than its original.**

    document catalog 1931: Sale catalog
      firsthand 1931 sale: Ana -> Bo
    document review 1931-06-12: Review of the sale
      cites: catalog
      firsthand 1931 sale: Ana -> Bo

- Right: "1 independent source", "not corroborated" and "repeats catalog", as when the review is
  dated 1931 or 1932. By README.md, a document repeats one that it cites if it witnessed no more.
  The review's "1931" means by 12 June, but so does that of a catalog that it could cite by then.
- Seen: "2 independent sources in 2 documents" and "corroborated only for 1931", for Ana and for Bo.
  With `location: France` in place of the sales, a cutoff's verdict counts 2 sources too.
- A secondhand copy changes the spells and gaps, which NOTES.md rules out:

      document invoice 1931: Invoice
        firsthand 1931 owner: Bo
      document diary 1950: Diary
        firsthand 1931-09..1940 owner: Bo
      document news 1931-06-12: Newspaper
        cites: invoice
        secondhand 1931 owner: Bo

  Without `news` there's one spell, with 2 sources. With it there are two, with "GAP between 1931
  and 1931-09", and its row says "repeats invoice but adds dates" beside the very same date.

**6. A conflict quotes documents that have no part in it.**

    document deed 1905: Deed
      firsthand 1905 owner: Ana
    document register 1940: Loan register
      firsthand 1940 loan: Bo -> Museum
    document catalog 1985: Catalog
      secondhand 1900..1950 owner: Ana

- Right: two rows, the register's and the catalog's. NOTES.md says "The rows are the loan, and the
  mentions of an owner that could share a day with it", and 1905 can't.
- Seen: the deed is quoted too, so one catalog's hearsay seems to have a witness behind it.

      Bo is said to have lent it while someone else owned it:
        1940        loan: Bo -> Museum  according to register
        1905        owner: Ana          according to deed
        1900..1950  owner: Ana          according to catalog

- With `1940 sale: Ana -> ?` in place of the loan, the deed of 1905 is quoted under "Ana is said to
  have owned it after parting with it". With `1902 sale: ? -> Ana`, it's quoted under "before
  acquiring it". It says neither.

**7. A spell is "firsthand only for" its own whole period.**

    document letter 1931-03-10: Letter
      firsthand 1931 owner: Bo
    document diary 1950: Diary
      firsthand 1931..1940 owner: Bo

- Right: a line that shows which part has no witness, or else "firsthand throughout", as it is
  with the diary alone.
- Seen: `1931..1940  Bo`, and under it "firsthand only for 1931, 1931..1940". Bug 5's "corroborated
  only for 1931" is likewise under a spell of `1931`. Only the wording is wrong.

### For the owner to decide
Each was seen, and each could hurt a user.

8. **Should a copy that reverses a sale pass?** Take `1920..1931 owner: Ana` and an invoice's
   `1931 sale: Ana -> Bo`. Add a catalog that cites the invoice and says `1931 sale: Bo -> Ana`.
   It's read as buying back, so CONFLICTS says "None.", though its row says "repeats invoice". And
   Ana's spell loses "No record of how it was acquired", though nothing says how she had it in 1920.
9. **Should OWNERS SINCE show that a spell is disputed?** With `1960..2000 owner: Ana` and
   `1975 sale: ? -> ?`, the statement for 1970 has just "1960..2000  Ana; firsthand throughout", and
   the gap after it. Only the sections further down tell of the sale.
10. **Should two lenders of one loan be a conflict?** Witnesses to `1950..1960 loan: Ana -> Museum`
    and to `1950..1960 loan: Bo -> Museum` give "corroborated throughout" and "None."
11. **Should lending it after selling it be doubted?** `1930 sale: Bo -> Cy` and
    `1940 loan: Bo -> Museum` give "None.", even with Cy the owner in 1935 and in 1950.
12. **Are Weiß and Weiss one name?** Owners of 1920..1940 named `Hans Weiß` and `Hans Weiss` are one
    spell, "corroborated throughout", and both documents are quoted as saying "Weiß".
13. **Should these slips be refused?** Each exits with 0, and gives no warning.
    - `1930 sale: Ana --> Bo` is a sale by "Ana -", so Ana's owning it in 1940 raises no conflict.
    - `document book: 1975: Book` is undated, so a letter of 1931 that cites it isn't reported.
    - `--cutoff 1970 --cutoff 1980` answers for 1980 alone.
