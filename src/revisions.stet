// Reads the editors' revision, and checks all that can be checked without the catalog.
import json { Json }
import unicode
import ./fates { Fate, Materials, Periods }
import ./tree { Term, TermId }

pub type Revision {
  pub readonly new_terms: List<Term>,
  // Where each new or moved term belongs.
  pub readonly moves: List<Move>,
  // The terms that are merged or split, and so are to be retired.
  pub readonly old_terms: Map<Text, Fate>,
}
  // No object is sent to a term that's to be retired.
  claim every id: TermId { not (is_target(id, @old_terms) and @old_terms.has(id)) }
  claim every term in @new_terms { not term.is_retired }

// Whether a merge or a split may give objects this term.
pub spec fn is_target(id: TermId, old_terms: Map<Text, Fate>) -> Bool {
  any _, fate in old_terms { fate.has_target(id) }
}

pub data Move is Json { term: TermId, parent: TermId? }
pub data Invalid { message: Text }

data RevisionFile is Json {
  create: List<NewTerm> = [],
  move: List<Move> = [],
  merge: List<Merge> = [],
  split: List<Split> = [],
}

type Name = Text where not unicode.trim(it).is_empty(), "can't be blank"
data NewTerm { id: TermId, parent: TermId?, nl: Name, en: Name }
data Merge { term: TermId, into: TermId }

data Split {
  term: TermId,
  by_date: Periods?,
  by_material: List<MaterialGroup>?,
  ignore: List<Name>?,
}

data MaterialGroup { into: TermId, materials: List<Name> }
  where not materials.is_empty(), "lists no materials"

pub fn parse(source: [u8]) -> Revision {
  file = json.decode_strict<RevisionFile>(source) catch e { fail Invalid { message: "{e}" } }
  check_one_change_per_term(file)

  new_terms =
    file.create.map(term => Term { id: term.id, parent: term.parent, nl: term.nl, en: term.en })
  moves = new_terms.map(term => Move { term: term.id, parent: term.parent }) + file.move

  var old_terms = Map<Text, Fate>()
  for merge in file.merge { old_terms[merge.term] = :merge(merge.into) }
  for split in file.split { old_terms[split.term] = split.fate() }

  if destinations_of(moves, old_terms).first_where(id => old_terms.has(id)) is some(id) {
    fail Invalid { message: "{id} is to be retired, so nothing can go into it or under it" }
  }

  Revision { new_terms, moves, old_terms }
}

// Returns the terms that are to receive objects or narrower terms.
pub fn Revision.destinations(self) -> List<TermId> { destinations_of(@moves, @old_terms) }

fn destinations_of(moves: [Move], old_terms: Map<Text, Fate>) -> List<TermId> {
  claim every id: TermId {
    if is_target(id, old_terms) { result.has(id) }
  }

  var ids = moves.filter_map(move => move.parent)
  for _, fate in old_terms { ids.append(fate.targets()) }
  ids
}

fn check_one_change_per_term(file: RevisionFile) {
  ids = file.create.map(term => term.id)
    + file.move.map(move => move.term)
    + file.merge.map(merge => merge.term)
    + file.split.map(split => split.term)
  var seen = Set<Text>()
  for id in ids {
    if not seen.add(id) { fail Invalid { message: "{id} is changed more than once" } }
  }
}

fn Split.fate(self) -> Fate {
  fate: Fate = match (@by_date, @by_material) {
    (some(_), none) if @ignore is not none => {
      fail Invalid { message: "the split of {@term} is by date, so it can't ignore materials" }
    }
    (some(periods), none) => :split_by_date(periods)
    (none, some(groups)) => :split_by_material(materials_of(@term, groups, @ignore else []))
    else => fail Invalid { message: "the split of {@term} needs either by_date or by_material" }
  }

  if fate.targets().size < 2 {
    fail Invalid { message: "the split of {@term} needs at least two different terms" }
  }

  fate
}

fn materials_of(term: Str, groups: [MaterialGroup], ignore: [Name]) -> Materials {
  var seen = Set<Text>()
  for material in groups.flat_map(group => group.materials) + ignore {
    if not seen.add(fates.material_key(material)) {
      fail Invalid { message: "the split of {term} lists {material} twice" }
    }
  }

  var targets = Map<Text, TermId>()
  for group in groups {
    for material in group.materials { targets[fates.material_key(material)] = group.into }
  }

  Materials { targets, ignored: Set.of(ignore.map(material => fates.material_key(material))) }
}
