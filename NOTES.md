# Notes

## Open questions
- **Is a lender the owner?** Taken as no, since a dealer can lend what a client owns. If a credit
  line shows ownership too, the researcher enters that as a mention of its own.
- **Do a purchase and a later sale by one person document the years between?** Taken as no. Those
  years are a gap until a document speaks of them.
- **What makes a record firsthand?** The researcher marks it so. A document that cites nothing may
  still be hearsay. A record counts from when it was written, and not from the date that it recalls.
- **Are dates such as "the 1960s" or "about 1930" needed?** Only a year, a month or a day is read.

## Rules that must always hold
1. Ten catalogs repeating one letter count as one source.
2. A loan never changes the owner.
3. A gap is never filled by assuming that the last owner, or holder, kept the object.
4. Every spell lists the documents behind it, and no mention is left out.
5. If two people are said to own it, or to hold it, at once, I'm told, and neither is dropped.
6. Neither hearsay nor a later recollection makes the earliest firsthand record look older.
