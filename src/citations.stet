// Follows citations from each document to all that it draws on.
part proofs/citations

import graph
import ./dossier { Document }

pub spec fn cites(documents: [Document], from: Int, to: Int) -> Bool {
  0 <= from < documents.size and any cited in documents[from].cites { cited == to }
}

// Whether a chain of at most `links` citations leads from one document to the other.
spec fn leads_within(documents: [Document], from: Int, to: Int, links: Int) -> Bool {
  from == to
    or (links > 0 and any via in 0..documents.size {
      leads_within(documents, from, via, links - 1) and cites(documents, via, to)
    })
}

spec data Chain { links: Int }

// Whether a chain of any length does. Each document leads to itself.
pub spec fn leads(documents: [Document], from: Int, to: Int) -> Bool {
  opaque
  any chain: Chain { leads_within(documents, from, to, chain.links) }
}

// Whether `flags` marks just the documents that `from` leads to.
pub spec fn is_lineage(flags: [Bool], documents: [Document], from: Int) -> Bool {
  flags.size == documents.size
    and every to in 0..documents.size { flags[to] == leads(documents, from, to) }
}

fn edges_of(documents: [Document]) -> List<(Int, Int)> {
  claim every edge in result { cites(documents, edge.0, edge.1) }
  claim every from in 0..documents.size {
    every to in documents[from].cites { result.has((from, to)) }
  }

  var edges = List<(Int, Int)>()
  for from, document in documents {
    for to in document.cites { edges.push((from, to)) }
  }

  edges
}

fn lineage(documents: [Document], citations: graph.Graph, from: Size) -> List<Bool> {
  proved require citations.node_count == documents.size
  proved require every via in 0..documents.size {
    every to: u32 {
      if citations.has_edge(via, to) { cites(documents, via, to) }
    }
  }

  proved require every via in 0..documents.size {
    every to: Int {
      if cites(documents, via, to) {
        0 <= to < documents.size and citations.has_edge(via, u32(to))
      }
    }
  }

  claim is_lineage(result, documents, from)

  var flags = List.filled(documents.size, false)

  // allow(slow-guard): the list of starts that it checks has one item.
  _found = citations.mark_reached(edit flags, [from], (_, _) => true)
  prove every at in 0.._found.size { leads(documents, from, _found[at]) } by {
    found_by_a_chain(_found, documents, from, at)
  }

  prove every to in 0..flags.size {
    if leads(documents, from, to) { flags[to] }
  } by {
    prove every chain: Chain {
      if leads_within(documents, from, to, chain.links) { flags[to] }
    } by {
      no_chain_escapes(flags, documents, from, to, chain.links)
    }
  }

  flags
}

pub fn lineages(documents: [Document]) -> List<List<Bool>> {
  // Every chain of citations is followed to its end, and none is made up.
  claim result.size == documents.size
  claim every from in 0..result.size { is_lineage(result[from], documents, from) }

  citations = graph.Graph.from_edges(documents.size, edges_of(documents))
    else panic("only documents in the dossier are cited")

  var found = List<List<Bool>>()
  for from in 0..documents.size { found.push(lineage(documents, citations, from)) }

  found
}
