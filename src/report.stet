// Writes an object's history for the researcher to read.
import printf
import unicode
import ./abroad
import ./dates { Date }
import ./dossier { Document, DocumentIndex, Dossier, Mention }
import ./doubts { Doubt }
import ./earliest
import ./events { Role }
import ./late_citations { LateCitation }
import ./overlaps { Side }
import ./sources { Repeat, Support }
import ./spells { Spell }
import ./timeline { Gap }
import ./assessments { Assessment }

fn indented(lines: [Text]) -> List<Text> {
  lines.map(line => if line.is_empty() { "" } else { "  {line}" })
}

fn aligned(rows: [List<Text>]) -> List<Text> {
  unicode.format_table(rows, []).lines().map(line => "{line.trim_end()}")
}

// Puts a blank line between each two that aren't empty.
fn paragraphs(parts: [List<Text>]) -> List<Text> {
  parts.filter(part => not part.is_empty()).join([""])
}

// Lines under a heading. If there are none, the heading is left out too.
fn headed(heading: Str, body: [Text]) -> List<Text> {
  if body.is_empty() { return [] }
  var lines: List<Text> = [heading]
  lines + indented(body)
}

// A section that's printed even if it's empty.
fn section(heading: Str, body: [Text]) -> List<Text> {
  if body.is_empty() { headed(heading, ["None."]) } else { headed(heading, body) }
}

fn ids(dossier: Dossier, documents: [DocumentIndex]) -> Text {
  documents.map(document => dossier.documents[document].id).join(", ")
}

fn mention_row(dossier: Dossier, mention: Mention, note: Str = "") -> List<Text> {
  basis = if mention.is_firsthand { "firsthand" } else { "secondhand" }
  [
    dossier.documents[mention.document].id,
    basis,
    "{mention.period.label()} {mention.event.label()}",
    note,
  ]
}

fn repeat_note(dossier: Dossier, repeat: Repeat, mention: Mention) -> Text {
  if repeat.originals.is_empty() { return "not counted again" }
  warning = if repeat.adds_dates(mention) { " but adds dates" } else { "" }
  "repeats {ids(dossier, repeat.originals)}{warning}"
}

fn evidence_lines(dossier: Dossier, support: Support) -> List<Text> {
  var rows = List<List<Text>>()
  for at, source in support.sources {
    for member in source.members {
      var note = "source {at + 1}"
      if not member.shares.is_empty() { note.add(", sharing {ids(dossier, member.shares)}") }
      for mention in member.testimony.mentions { rows.push(mention_row(dossier, mention, note)) }
    }
  }

  for repeat in support.repeats {
    for mention in repeat.testimony.mentions {
      rows.push(mention_row(dossier, mention, repeat_note(dossier, repeat, mention)))
    }
  }

  aligned(rows)
}

fn tally(source_count: Size, document_count: Size) -> Text {
  counted = source_count.with_noun("independent source", "independent sources")
  "{counted} in {document_count.with_noun("document", "documents")}"
}

fn spell_lines(dossier: Dossier, role: Role, spell: Spell, is_acquired_above: Bool) -> List<Text> {
  // The count that's printed is that of the sources, which is 1 for ten catalogs and their letter.
  claim result.size >= 2
  claim (
    "  "
      + decimal_with_commas(
        sources.weigh(dossier, spell.mentions, dossier.aside_about(spell.name, role)).sources.size
      )
      + " independent source"
  ).is_prefix_of(result[1])
  claim if sources.repeat_one_letter(
    dossier,
    spell.mentions,
    dossier.aside_about(spell.name, role),
  ) {
    result[1].starts_with("  1 independent source in ")
  }

  Assessment { support, firsthand, corroborated } = assessments.assess(dossier, role, spell)
  extents = "{firsthand.label("firsthand")}; {corroborated.label("corroborated")}"
  var lines: List<Text> = [
    "{spell.period.label()}  {spell.name}",
    "  {tally(support.sources.size, spell.documents().size)}; {extents}.",
  ]

  if role == :owner and not spell.lists_acquisition() {
    exception = if is_acquired_above { ", except in an earlier spell" } else { "" }
    lines.push("  No record of how it was acquired{exception}.")
  }

  lines + indented(evidence_lines(dossier, support))
}

fn gap_line(gap: Gap) -> Text {
  match (gap.after, gap.before) {
    (some(after), some(before)) => "GAP between {after.label} and {before.label}"
    (some(after), none) => "GAP after {after.label}"
    (none, some(before)) => "GAP before {before.label}"
    (none, none) => "GAP throughout"
  }
}

// An object isn't always on show, and a dossier needn't give any location.
fn shows_gaps(role: Role, found: [Spell]) -> Bool {
  match role {
    :owner | :holder => true
    :location => not found.is_empty()
    :venue => false
  }
}

fn timeline_lines(dossier: Dossier, role: Role, found: [Spell]) -> List<Text> {
  var parts = List<List<Text>>(), acquirers = Set<Text>()
  for entry in timeline.arrange(found) {
    match entry {
      :spell(spell) => {
        parts.push(spell_lines(dossier, role, spell, acquirers.has(spell.name)))
        if spell.lists_acquisition() { acquirers.add(spell.name) }
      }
      :gap(gap) => if shows_gaps(role, found) { parts.push([gap_line(gap)]) }
    }
  }

  paragraphs(parts)
}

// Documents share a row only if they give the same dates, so that none seems to say more than it
// does.
fn quoted_rows(
  dossier: Dossier,
  mentions: [Mention],
  what: fn(Mention) -> Text,
) -> List<List<Text>> {
  mentions
    .group_by(mention => (mention.period.label(), what(mention)))
    .map(((dates, told), own) => {
      documents = Set.of(own.map(mention => mention.document)).keys()
      [dates, told, "according to {ids(dossier, documents)}"]
    })
}

fn side_rows(dossier: Dossier, side: Side) -> List<List<Text>> {
  quoted_rows(dossier, side.quoted, mention => side.name else mention.event.label())
}

fn overlap_lines(dossier: Dossier, role: Role, found: [Spell]) -> List<Text> {
  var lines = List<Text>()
  for overlap in take overlaps.find(dossier, role, found) {
    rows = side_rows(dossier, overlap.one) + side_rows(dossier, overlap.other)
    lines.append(headed("Two {role.name}s at once:", aligned(rows)))
  }

  lines
}

fn doubt_lines(dossier: Dossier, doubt: Doubt) -> List<Text> {
  heading: Text = match doubt.reason {
    :owner_after_parting(name) => "{name} is said to have owned it after parting with it:"
    :owner_before_acquiring(name) => "{name} is said to have owned it before acquiring it:"
    :transfers_disagree => "Accounts of a transfer disagree:"
    :unexplained_lender(name) => "{name} is said to have lent it while someone else owned it:"
  }

  rows = quoted_rows(dossier, doubt.quoted, mention => mention.event.label())
  headed(heading, aligned(rows))
}

fn late_citation_line(dossier: Dossier, late: LateCitation) -> Text {
  LateCitation { citing, cited } = late
  verb = if dossier.documents[citing].cites.has(cited) { "cites" } else { "indirectly cites" }
  "{ids(dossier, [citing])} {verb} {ids(dossier, [cited])}, which was written later."
}

fn mention_lines(dossier: Dossier, mentions: [Mention]) -> List<Text> {
  aligned(mentions.map(mention => mention_row(dossier, mention)))
}

fn earliest_lines(dossier: Dossier) -> List<Text> {
  records = earliest.find(dossier)
  var lines = aligned(
    records.map(record => ["Written {record.written.label}"] + mention_row(dossier, record.mention))
  )
  if records.is_empty() { lines.push("None.") }

  older = mention_lines(dossier, earliest.older_claims(dossier))
  lines + headed("The oldest claim, with no firsthand record from its time:", older)
}

fn verdict_lines(dossier: Dossier, cutoff: Date) -> List<Text> {
  require not dossier.origins.is_empty()

  // The verdict that's printed is the one that was found.
  claim not result.is_empty() and match abroad.judge(dossier, cutoff) {
    some(verdict) => result[0].starts_with(verdict.grade.label)
    none => result == ["Not shown."]
  }

  verdict = abroad.judge(dossier, cutoff) else return ["Not shown."]
  support = verdict.support(dossier)
  documents = Set.of(verdict.mentions.map(mention => mention.document))
  ["{verdict.grade.label}: {tally(support.sources.size, documents.size)}."]
    + indented(evidence_lines(dossier, support))
}

fn owner_line(dossier: Dossier, spell: Spell) -> Text {
  firsthand = assessments.assess(dossier, :owner, spell).firsthand.label("firsthand")
  documents = ids(dossier, spell.documents())
  "{spell.period.label()}  {spell.name}; {firsthand}; according to {documents}"
}

// The sections that a cutoff adds.
fn cutoff_sections(dossier: Dossier, owners: [Spell], cutoff: Date) -> List<Text> {
  last_at_origin = mention_lines(dossier, abroad.last_at_origin(dossier))
  whereabouts = ["Origin: {dossier.origins.join(", ")}"]
    + verdict_lines(dossier, cutoff)
    + headed("Last said to be in a country of origin:", last_at_origin)
  ownership = timeline.since(timeline.arrange(owners), cutoff).map(entry => match entry {
    :spell(spell) => owner_line(dossier, spell)
    :gap(gap) => gap_line(gap)
  })

  paragraphs([
    section("ABROAD BEFORE {cutoff.label}", whereabouts),
    section("OWNERS SINCE {cutoff.label}", ownership),
  ])
}

fn date_label(document: Document) -> Text { document.written?.label else "undated" }

fn set_aside_entry(dossier: Dossier, index: DocumentIndex) -> List<Text> {
  var citing = List<DocumentIndex>()
  for at, other in dossier.documents {
    if other.cites.has(index) { citing.push(at) }
  }

  document = dossier.documents[index]
  heading = "{document.id} {date_label(document)}: {document.title}"
  var lines: List<Text> = [heading.trim_end()]
  if not citing.is_empty() { lines.push("  Cited by {ids(dossier, citing)}") }
  mentions = dossier.mentions_aside.filter(mention => mention.document == index)
  lines + indented(mention_lines(dossier, mentions))
}

fn set_aside_lines(dossier: Dossier) -> List<Text> {
  var lines = List<Text>()
  for index in 0..dossier.documents.size {
    if dossier.is_set_aside(index) { lines.append(set_aside_entry(dossier, index)) }
  }

  lines
}

fn document_lines(dossier: Dossier) -> List<Text> {
  var rows = List<List<Text>>()
  for index, document in dossier.documents {
    if dossier.is_set_aside(index) { continue }
    cited = document.cites.filter(other => not dossier.is_set_aside(other))
    cites = if cited.is_empty() { "" } else { "cites {ids(dossier, cited)}" }
    rows.push([document.id, date_label(document), document.title, cites])
  }

  aligned(rows)
}

pub fn write(dossier: Dossier, cutoff: Date? = none) -> Text {
  require cutoff is none or not dossier.origins.is_empty()

  owners = spells.find(dossier, :owner)
  holders = spells.find(dossier, :holder)
  locations = spells.find(dossier, :location)
  venues = spells.find(dossier, :venue)
  conflicts = overlap_lines(dossier, :owner, owners)
    + overlap_lines(dossier, :holder, holders)
    + overlap_lines(dossier, :location, locations)
    + doubts.find(dossier, owners).flat_map(doubt => doubt_lines(dossier, doubt))
    + late_citations.find(dossier).map(late => late_citation_line(dossier, late))

  lines = paragraphs([
    [dossier.object],
    headed("SET ASIDE", set_aside_lines(dossier)),
    if cutoff is some(date) { cutoff_sections(dossier, owners, date) } else { [] },
    section("EARLIEST FIRSTHAND RECORD", earliest_lines(dossier)),
    section("OWNERSHIP", timeline_lines(dossier, :owner, owners)),
    section("CUSTODY", timeline_lines(dossier, :holder, holders)),
    headed("LOCATION", timeline_lines(dossier, :location, locations)),
    headed(
      "DEALS WITH NO NAMED OWNER OR HOLDER",
      mention_lines(dossier, spells.left_over(dossier)),
    ),
    section("PUBLICATIONS AND SIGHTINGS", timeline_lines(dossier, :venue, venues)),
    section("CONFLICTS", conflicts),
    section("DOCUMENTS", document_lines(dossier)),
  ])

  lines.map(line => "{printf.replace_control_chars(line)}\n").join("")
}
