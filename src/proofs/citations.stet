// Facts about chains of citations.
part of citations

proof fn leads_by(documents: [Document], from: Int, to: Int, chain: Chain) {
  require leads_within(documents, from, to, chain.links)
  claim leads(documents, from, to)
}

pub proof fn leads_to_itself(documents: [Document], document: Int) {
  claim leads(documents, document, document)
}

proof fn leads_one_further(documents: [Document], from: Int, via: Int, to: Int) {
  require leads(documents, from, via), cites(documents, via, to)
  claim leads(documents, from, to)
  prove every chain: Chain {
    if leads_within(documents, from, via, chain.links) { leads(documents, from, to) }
  } by {
    leads_by(documents, from, to, Chain { links: max(chain.links, 0) + 1 })
  }
}

proof fn leads_further(documents: [Document], from: Int, via: Int, to: Int, links: Int) {
  require leads(documents, from, via), leads_within(documents, via, to, links)
  decreases max(links, 0)
  claim leads(documents, from, to)
  prove every last in 0..documents.size {
    if links > 0 and leads_within(documents, via, last, links - 1) and cites(documents, last, to) {
      leads(documents, from, to)
    }
  } by {
    leads_further(documents, from, via, last, links - 1)
    leads_one_further(documents, from, last, to)
  }
}

pub proof fn chains_join(documents: [Document], from: Int, via: Int, to: Int) {
  require leads(documents, from, via), leads(documents, via, to)
  claim leads(documents, from, to)
  prove every chain: Chain {
    if leads_within(documents, via, to, chain.links) { leads(documents, from, to) }
  } by {
    leads_further(documents, from, via, to, chain.links)
  }
}

pub proof fn chain_starts_inside(documents: [Document], from: Int, to: Int) {
  claim if leads(documents, from, to) { from == to or 0 <= from < documents.size }
  prove every chain: Chain {
    if leads_within(documents, from, to, chain.links) { from == to or 0 <= from < documents.size }
  } by {
    starts_inside(documents, from, to, chain.links)
  }
}

proof fn starts_inside(documents: [Document], from: Int, to: Int, links: Int) {
  require leads_within(documents, from, to, links)
  decreases max(links, 0)
  claim from == to or 0 <= from < documents.size
  prove every via in 0..documents.size {
    if links > 0 and leads_within(documents, from, via, links - 1) { 0 <= from < documents.size }
  } by {
    starts_inside(documents, from, via, links - 1)
  }
}

// Whether all that a marked document cites is marked too.
spec fn is_closed(flags: [Bool], documents: [Document]) -> Bool {
  every via in 0..flags.size {
    every to: Int {
      if flags[via] and cites(documents, via, to) { 0 <= to < flags.size and flags[to] }
    }
  }
}

proof fn no_chain_escapes(flags: [Bool], documents: [Document], from: Int, to: Int, links: Int) {
  require 0 <= from < flags.size, flags[from], is_closed(flags, documents)
  require leads_within(documents, from, to, links)
  decreases max(links, 0)
  claim 0 <= to < flags.size and flags[to]
  prove every via in 0..documents.size {
    if links > 0 and leads_within(documents, from, via, links - 1) {
      via < flags.size and flags[via]
    }
  } by {
    no_chain_escapes(flags, documents, from, via, links - 1)
  }
}

// Each document that a search finds is cited by one that it found before.
proof fn found_by_a_chain(found: [u32], documents: [Document], from: Int, at: Int) {
  require 0 <= at < found.size
  require every later in 0..found.size {
    found[later] == from
      or any earlier in 0..later { cites(documents, found[earlier], found[later]) }
  }

  decreases at
  claim leads(documents, from, found[at])

  prove every earlier in 0..at {
    if cites(documents, found[earlier], found[at]) { leads(documents, from, found[at]) }
  } by {
    found_by_a_chain(found, documents, from, earlier)
    leads_one_further(documents, from, found[earlier], found[at])
  }
}
