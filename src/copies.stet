// A copy's own date doesn't make its original's dates more exact. "1931" in a review of June 1931
// would mean by June, but if the review took it from a catalog of 1931, it means the whole year.
import ./citations
import ./dates { Period }
import ./dossier { Document, Dossier, Mention, each_alone }

// Whether a mention has its own dates, or vaguer ones that it could have from one that it cites.
pub spec fn is_backed(mention: Mention, mentions: [Mention], documents: [Document]) -> Bool {
  mention.own_period().covers(mention.period)
    and (mention.period == mention.own_period() or any original in mentions {
      citations.leads(documents, mention.document, original.document)
        and original.own_period().covers(mention.period)
    })
}

// A mention's dates as they're worded, if it took them from one of `others`, and otherwise as they
// stand. `is_same_matter` picks those that it could be copying. A witness isn't a copy of hearsay.
pub fn period_beside(
  dossier: Dossier,
  mention: Mention,
  others: [Mention],
  is_same_matter: pure fn(Mention) -> Bool,
) -> Period {
  claim mention.period.covers(result)
  claim result == mention.period
    or (result == mention.period.as_stated() and any original in others {
      dossier.draws_on(mention.document, original.document) and original.period.covers(result)
    })

  // Most mentions have nothing to get back, and nor has one that's already known to be a copy.
  if not mention.period.is_cut_short() { return mention.period }
  is_copy = others.any(
    original => dossier.leads_to(mention.document, original.document)
      and mention.period.cuts_short(original.period)
      and (original.is_firsthand or not mention.is_firsthand)
      and is_same_matter(original)
  )

  if is_copy { mention.period.as_stated() } else { mention.period }
}

// The dossier's mentions, where each that says no more than one that it cites has that one's dates.
pub fn with_originals_dates(dossier: Dossier) -> List<Mention> {
  proved require every mention in dossier.mentions { mention.period == mention.own_period() }
  claim each_alone(result) == dossier.mentions
  claim every mention in result { is_backed(mention, result, dossier.documents) }

  dossier.mentions.map(mention => Mention {
    ..mention,
    period: period_beside(
      dossier,
      mention,
      dossier.mentions,
      original => original.event.implies(mention.event),
    ),
  })
}
