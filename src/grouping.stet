// Groups the original testimonies of a spell into independent sources.
import graph
import ./dossier { DocumentIndex, Dossier }
import ./sources { Member, Source, Testimony }
import ./witnesses { Bases }

// Whether a testimony leads to a document, and saw no more than it did.
pub spec fn reads(dossier: Dossier, bases: Bases, testimony: Testimony, cited: Int) -> Bool {
  dossier.draws_on(testimony.document, cited) and match testimony.basis {
    :hearsay => true
    :witness(periods, _) => every period in periods {
      Size.of(cited) is some(document)
        and bases.get(document) is some(basis)
        and basis.covers(period)
    }
  }
}

// Whether two testimonies may both have copied the same document.
pub spec fn are_kin(dossier: Dossier, bases: Bases, a: Testimony, b: Testimony) -> Bool {
  any cited in 0..dossier.documents.size {
    reads(dossier, bases, a, cited) and reads(dossier, bases, b, cited)
  }
}

// Whether no testimony in `family` shares a document with one outside it.
spec fn keeps_to_itself(
  dossier: Dossier,
  bases: Bases,
  family: [Testimony],
  originals: [Testimony],
) -> Bool {
  every a in originals {
    every b in originals {
      if are_kin(dossier, bases, a, b) { family.has(a) == family.has(b) }
    }
  }
}

pub spec fn are_distinct(testimonies: [Testimony]) -> Bool {
  every one in 0..testimonies.size {
    every other in 0..one { testimonies[one] != testimonies[other] }
  }
}

// The positions of the testimonies that may have copied a document.
fn readers_of(
  dossier: Dossier,
  bases: Bases,
  originals: [Testimony],
  cited: DocumentIndex,
) -> List<Size> {
  claim every at in result {
    at < originals.size and reads(dossier, bases, originals[at], cited)
  }

  claim every at in 0..originals.size {
    if reads(dossier, bases, originals[at], cited) { result.has(at) }
  }

  basis = bases.get(cited) else :hearsay
  var readers = List<Size>()
  for at, testimony in originals {
    if dossier.leads_to(testimony.document, cited) and testimony.basis.could_come_from(basis) {
      readers.push(at)
    }
  }

  readers
}

// Makes one source of the members that have the same root.
fn gather(members: [Member], roots: [Size]) -> List<Source> {
  require roots.size == members.size
  claim every source in result {
    not source.members.is_empty() and every member in source.members { members.has(member) }
  }

  claim every member in members {
    any source in result { source.members.has(member) }
  }

  claim every one in 0..result.size {
    every other in 0..result.size {
      every a in result[one].members {
        every b in result[other].members {
          any x in 0..members.size {
            any y in 0..members.size {
              members[x] == a and members[y] == b and (roots[x] == roots[y]) == (one == other)
            }
          }
        }
      }
    }
  }

  var sources = Map<Size, Source>()
  for at, member in members {
    invariant every root, source in sources {
      not source.members.is_empty() and every member in source.members {
        any done in 0..at { members[done] == member and roots[done] == root }
      }
    }

    invariant every done in 0..at {
      sources.get(roots[done]) is some(source) and source.members.has(members[done])
    }

    sources.get_or_insert(roots[at], Source { members: [] }).members.push(member)
  }

  sources.values()
}

// Secondhand testimonies that lead to the same document are one source, even if the dossier doesn't
// record what that document says, as with a lost letter. A witness joins them if it saw no more
// than that document did, as when the letter that it would repeat is set aside.
pub fn group_into_sources(dossier: Dossier, bases: Bases, originals: [Testimony]) -> List<Source> {
  proved require are_distinct(originals)

  // The sources are made of all the originals, and nothing else.
  claim every source in result {
    not source.members.is_empty()
      and every member in source.members { originals.has(member.testimony) }
  }

  claim every original in originals {
    any source in result {
      any member in source.members { member.testimony == original }
    }
  }

  // Testimonies that share a document are never counted apart.
  claim every one in 0..result.size {
    every other in 0..result.size {
      every a in result[one].members {
        every b in result[other].members {
          if a.testimony == b.testimony or are_kin(dossier, bases, a.testimony, b.testimony) {
            one == other
          }
        }
      }
    }
  }

  // Testimonies are only counted together if shared documents link them.
  claim every family: List<Testimony> {
    if keeps_to_itself(dossier, bases, family, originals) {
      every source in result {
        every a in source.members {
          every b in source.members { family.has(a.testimony) == family.has(b.testimony) }
        }
      }
    }
  }

  var members = originals.map(testimony => Member { testimony, shares: [] })
  var groups = graph.UnionFind()
  for cited in 0..dossier.documents.size {
    invariant are_members_of(members, originals), joins_only_kin(groups, dossier, bases, originals)
    invariant joins_readers(groups, dossier, bases, originals, cited)

    readers = readers_of(dossier, bases, originals, cited)
    if readers.size < 2 { continue }
    for at, reader in readers {
      invariant are_members_of(members, originals),
        joins_only_kin(groups, dossier, bases, originals)
      invariant joins_readers(groups, dossier, bases, originals, cited)
      invariant every done in 0..at {
        groups.smallest_in_set(readers[done]) == groups.smallest_in_set(readers[0])
      }

      prove are_kin(dossier, bases, originals[readers[0]], originals[reader])
      _ = groups.union(readers[0], reader)
      members[reader].shares.push(cited)
    }
  }

  gather(members, groups.labels(members.size))
}

spec fn are_members_of(members: [Member], originals: [Testimony]) -> Bool {
  members.size == originals.size
    and every at in 0..members.size { members[at].testimony == originals[at] }
}

// Whether the readers of each of the first `count` documents are in one group.
spec fn joins_readers(
  groups: graph.UnionFind,
  dossier: Dossier,
  bases: Bases,
  originals: [Testimony],
  count: Int,
) -> Bool {
  every cited in 0..count {
    every a in 0..originals.size {
      every b in 0..originals.size {
        if reads(dossier, bases, originals[a], cited)
            and reads(dossier, bases, originals[b], cited) {
          groups.smallest_in_set(a) == groups.smallest_in_set(b)
        }
      }
    }
  }
}

spec fn joins_only_kin(
  groups: graph.UnionFind,
  dossier: Dossier,
  bases: Bases,
  originals: [Testimony],
) -> Bool {
  every family: List<Testimony> {
    every a in 0..originals.size {
      every b in 0..originals.size {
        if keeps_to_itself(dossier, bases, family, originals)
            and groups.smallest_in_set(a) == groups.smallest_in_set(b) {
          family.has(originals[a]) == family.has(originals[b])
        }
      }
    }
  }
}
