// Why every testimony goes back to an original, and why originals are independent.
part of sources

spec fn leans_on(dossier: Dossier, teller: Testimony, other: Testimony) -> Bool {
  dossier.draws_on(teller.document, other.document) and match teller.basis {
    :hearsay => true
    :witness(_, joined) => every period in joined { other.basis.covers(period) }
  }
}

// What `repeats` works out.
spec fn retells(dossier: Dossier, teller: Testimony, other: Testimony) -> Bool {
  leans_on(dossier, teller, other)
    and (other.document < teller.document or not leans_on(dossier, other, teller))
}

proof fn leaning_chains(dossier: Dossier, a: Testimony, b: Testimony, c: Testimony) {
  claim if leans_on(dossier, a, b) and leans_on(dossier, b, c) { leans_on(dossier, a, c) }

  if leans_on(dossier, a, b) and leans_on(dossier, b, c) {
    citations.chains_join(dossier.documents, a.document, b.document, c.document)
  }
}

proof fn retelling_chains(dossier: Dossier, a: Testimony, b: Testimony, c: Testimony) {
  claim if retells(dossier, a, b) and retells(dossier, b, c) { retells(dossier, a, c) }

  leaning_chains(dossier, a, b, c)

  // If c leans on a too, all three are in a circle, and their ages decide.
  if leans_on(dossier, c, a) {
    leaning_chains(dossier, b, c, a)
    leaning_chains(dossier, c, a, b)
  }
}

spec fn traced_back(dossier: Dossier, testimonies: [Testimony], teller: Testimony) -> Testimony {
  last = testimonies.last() else return teller
  so_far = traced_back(dossier, testimonies[..testimonies.size - 1], teller)
  if retells(dossier, so_far, last) { last } else { so_far }
}

proof fn tracing_ends(dossier: Dossier, testimonies: [Testimony], teller: Testimony) {
  spec original = traced_back(dossier, testimonies, teller)
  claim original == teller or (testimonies.has(original) and retells(dossier, teller, original))
  claim every other in testimonies { not retells(dossier, original, other) }
  if testimonies.last() is some(last) {
    before = testimonies[..testimonies.size - 1]
    so_far = traced_back(dossier, before, teller)
    tracing_ends(dossier, before, teller)
    retelling_chains(dossier, teller, so_far, last)
  }
}

// Whether a testimony has mentions, which are all from its document and on the same footing.
spec fn Testimony.is_faithful(self) -> Bool {
  not @mentions.is_empty()
    and (every mention in @mentions {
      mention.document == @document and mention.is_firsthand != (@basis is :hearsay)
    })
    and match @basis {
      :hearsay => true
      :witness(periods, joined) => not joined.is_empty() and every period in periods {
        any mention in @mentions { mention.period.covers(period) }
      }
    }
}

proof fn originals_are_independent(
  dossier: Dossier,
  bases: Bases,
  one: Testimony,
  other: Testimony,
) {
  require one.is_faithful(), other.is_faithful()
  require not retells(dossier, one, other), not retells(dossier, other, one)
  require one == other
    or one.document != other.document
    or (one.basis is :hearsay) != (other.basis is :hearsay)
  claim every a in one.mentions {
    every b in other.mentions {
      one == other or are_kin(dossier, bases, one, other) or are_independent(dossier, a, b)
    }
  }

  // If one is hearsay that leads to the other, they're in a circle, so they share its document.
  if dossier.draws_on(one.document, other.document) {
    citations.leads_to_itself(dossier.documents, one.document)
    citations.chain_starts_inside(dossier.documents, one.document, other.document)
  }
}

// A testimony whose mentions all repeat a letter may have copied it.
proof fn repeating_is_reading(
  dossier: Dossier,
  bases: Bases,
  matter: [Mention],
  teller: Testimony,
  letter: Int,
) {
  require teller.is_faithful(), has_every_witness(bases, matter)
  require every mention in teller.mentions { repeats_letter(dossier, mention, letter, matter) }
  claim grouping.reads(dossier, bases, teller, letter)
}

pub proof fn two_sources_corroborate(
  dossier: Dossier,
  mentions: [Mention],
  support: Support,
  date: Date,
) {
  require are_all_independent(dossier, support.sources),
    support.two_speak_for(date, support.sources.size)
  require every source in support.sources {
    every mention: Mention {
      if source.has(mention) { mentions.has(mention) }
    }
  }

  claim is_corroborated(dossier, mentions, date)
  prove every source in support.sources {
    every member in source.members {
      every mention in member.testimony.mentions { source.has(mention) and mentions.has(mention) }
    }
  }
}
