# provenance

Builds an antiquity's history from a dossier of dated documents. It prints spells of ownership and
of custody with the documents behind each, collapses claims that were copied from one source, and
shows the gaps, the conflicts and the earliest firsthand record.

    stet build
    tmp/main examples/head.txt

That prints [examples/head.out](examples/head.out). With no file, it reads standard input. It exits
with 0 if it printed a history, even one with conflicts, 1 for a mistake in the dossier, 2 for bad
arguments or a file that can't be read, and 3 if output was lost.

## The dossier

    object: Marble head of a youth

    document letter 1931-03-10: Ana Rossi to her brother
      firsthand 1925..1931 owner: Ana Rossi

    document catalog 1985: Marlow's sale catalog, lot 41
      cites: letter
      secondhand 1910..1931 owner: Ana Rossi

Each document has an id, the date it was written and a title. Under it go the ids that it `cites`,
with commas between, and its mentions of the object. A mention is `firsthand` if the writer saw it
or took part, and otherwise `secondhand`. A document with no mentions, such as a lost letter, needs
no date. Indenting is optional, and a line that begins with `#` is a comment.

| After the dates | Is evidence that |
|-|-|
| `owner: A` | A owned it |
| `holder: A` | A physically had it |
| `sale: A -> B`, `gift: A -> B`, `bequest: A -> B` | A and then B owned it, on that one date |
| `loan: A -> B` | B physically had it |
| `publication: WHERE`, `sighting: WHERE` | it was published or seen there |

A date is `1931`, `1931-05` or `1931-05-02`, where `1931` means some time in that year. A period
such as `1925..1931` means all the time from one date to the other. Write `?` for a side of `->`
that isn't named, and give each anonymous collection a name of its own.

## The history

For that dossier, the spell of ownership is:

    1910..1931  Ana Rossi
      1 independent source in 2 documents; firsthand only for 1925..1931; not corroborated.
      No record of how it was acquired.
      letter   firsthand   1925..1931 owner: Ana Rossi  source 1
      catalog  secondhand  1910..1931 owner: Ana Rossi  repeats letter but adds dates

- A document **repeats** another behind the same spell if it cites it, directly or through others,
  and witnessed no more of the spell than that one did.
- Secondhand accounts **sharing** a cited document are one source, even if that document is lost.
- A time is **corroborated** if two independent sources both speak for it.
- A **gap** is a time for which no owner, or no holder, is documented.
- **Conflicts** are two owners or holders at once, owning it after parting with it or before
  acquiring it, rival accounts of a transfer, lending what someone else owned without holding it,
  and citing a later document. A missing document may explain some. The program never picks a side.

## How far it's checked

Proved, for every input:
- A loan is never read as evidence of an owner. Only `owner` and the named sides of a transfer are.
- Joining periods into spells adds no day that none of them could include, and loses no period.
- A secondhand account isn't taken as an original beside a document that it cites, unless they cite
  each other, and an account that cites none of the others always is. Following the citations and
  counting the sources are only tested.
- Two spells are found to overlap exactly when their names differ and each certainly began before
  the other ended.
- The earliest firsthand records are exactly those that no firsthand record certainly predates.

Checked on every run: no spell is without a document.

Only tested: reading the dossier, listing each mention under its spell, placing the gaps,
corroboration, the other conflicts and the printed text. On generated dossiers, the tests check that
ten copies change no spell or count of sources, that loans leave the ownership section the same, and
that each day that nobody speaks of is in a printed gap.
