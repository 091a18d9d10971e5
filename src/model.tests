// A drawn revision, museum and curators' edits, and what README.md and NOTES.md say should come of
// them. It shares no logic with the program.
import json
import ./fake_catalog { Edit, FakeCatalog }
import ./objects { DateEnd, Object }
import ./samples { object_of, term_of }
import ./tree { Term, TermId }

// ## What's drawn
//
// The catalog has terms 0 to 5. The revision may merge or split 0 to 2, and move 3 to 5. It creates
// 6 and 7. Only a curator creates 8.

type Old = Int where 0 <= it <= 2
type Stable = Int where 3 <= it <= 5
type Existing = Int where 0 <= it <= 5
type Target = Int where 3 <= it <= 7
type AnyTerm = Int where 0 <= it <= 8
type ObjectId = Int where 0 <= it <= 3
type EarlyVersion = Int where 1 <= it <= 3

pub type Year = Int where 1848 <= it <= 1851
pub type Material = tin | zilver | faience | hout | verf | blank

data Targets { first: Target, second: Target } where first != second

type Change =
  | merge(Target)
  | by_date(Targets, has_gap: Bool)
  | by_material(Targets, ignores_paint: Bool)
  | keep

pub data Draft { changes: [Change; 3], moves: [(Stable, Target?)?; 2], new_parents: [Stable?; 2] }

data Piece { tags: (Old, Existing), earliest: Year?, latest: Year?, materials: [Material; 2] }

// One end of one object's date can't be read.
data OddDate { object: ObjectId, is_earliest: Bool, is_text: Bool }

pub data Museum { parents: [Existing?; 6], pieces: [Piece; 4], odd_date: OddDate? }

pub type Pick = first | second | both
pub data Mark { object: ObjectId, term: Old, version: EarlyVersion, pick: Pick }

// A mark that also has terms after `other:`, or has only those.
pub data WideMark { mark: Mark, others: (AnyTerm, Target), has_only_others: Bool }

pub type Action =
  | tag(ObjectId, Old)
  | untag(ObjectId, Old)
  | redate(ObjectId, Year, Year)
  | set_material(ObjectId, Material)
  | delete(ObjectId)
  | put_term(AnyTerm, parent: AnyTerm?)
  | retire(AnyTerm)
  | revive(Old)

pub fn Material.spelling(self) -> Text {
  if self is :blank { " " } else { @name }
}

fn id_of(index: Int) -> TermId { "t{index}" }

fn term_at(index: Int, parent: Int?) -> Term {
  Term { ..term_of(id_of(index)), parent: parent.map(above => id_of(above)) }
}

// A parent that would make a cycle is left out.
pub fn Museum.terms(self) -> Map<Text, Term> {
  var catalog = FakeCatalog(List.filled_by(6, index => term_at(index, none)))
  for index, parent in @parents { catalog.curate(:put_term(term_at(index, parent))) }
  catalog.terms
}

pub fn Museum.objects(self) -> List<Object> {
  List.filled_by(@pieces.size, index => {
    piece = @pieces[index]
    tags = Set.of([id_of(piece.tags.0), id_of(piece.tags.1)]).keys().join(" ")
    materials = piece.materials.map(material => material.spelling())
    object = Object { ..object_of("{index}", tags, piece.earliest, piece.latest), materials }
    if @odd_date is some(odd) and odd.object == index { odd.put_in(object) } else { object }
  })
}

fn OddDate.put_in(self, object: Object) -> Object {
  end = DateEnd.unreadable(if @is_text { "1849" } else { none })
  if @is_earliest { Object { ..object, earliest: end } } else { Object { ..object, latest: end } }
}

pub fn Action.as_edit(self) -> Edit {
  match self {
    :tag(object, term) => :tag("{object}", id_of(term))
    :untag(object, term) => :untag("{object}", id_of(term))
    :redate(object, earliest, latest) => :redate("{object}", earliest, latest)
    :set_material(object, material) => :set_material("{object}", material.spelling())
    :delete(object) => :delete("{object}")
    :put_term(term, parent) => :put_term(term_at(term, parent))
    :retire(term) => :retire(id_of(term))
    :revive(term) => :revive(id_of(term))
  }
}

// ## The revision

pub fn Draft.old_terms(self) -> Map<Text, Change> {
  var changes = Map<Text, Change>()
  for index, change in @changes {
    if change is not :keep { changes[id_of(index)] = change }
  }

  changes
}

fn Draft.new_terms(self) -> List<Term> {
  [term_at(6, @new_parents[0]), term_at(7, @new_parents[1])]
}

fn Draft.moved_terms(self) -> Map<Text, Term> {
  moved = @moves.filter_map(move => move).map(((index, parent)) => term_at(index, parent))
  Map.of(moved, term => (Text(term.id), term))
}

pub fn Draft.file(self) -> Text {
  var merges = List<Text>(), splits = List<Text>()
  for id, change in @old_terms() {
    start = `{"term": "` + id + `", `
    match change {
      :merge(target) => merges.push(start + into(target) + "}")
      :by_date(targets, has_gap) => splits.push(start + periods(targets, has_gap) + "}")
      :by_material(targets, ignores_paint) =>
        splits.push(start + material_groups(targets, ignores_paint) + "}")
      :keep => {}
    }
  }

  creations = @new_terms().map(term => json.encode(term).replace(`,"retired":false`, ""))
  moves = @moved_terms().map((id, term) => {
    json.object().put("term", id).put("parent", term.parent).finish()
  })

  lists = [("create", creations), ("move", moves), ("merge", merges), ("split", splits)]
  "\{" + lists.map(((name, entries)) => "\"{name}\": [{entries.join(", ")}]").join(", ") + "}"
}

fn into(target: Target) -> Text { "\"into\": \"{id_of(target)}\"" }

fn periods(targets: Targets, has_gap: Bool) -> Text {
  early = `{"through": 1849, ` + into(targets.first) + "}"
  late = `{"from": ` + (if has_gap { "1851, " } else { "1850, " }) + into(targets.second) + "}"
  "\"by_date\": [{early}, {late}]"
}

fn material_groups(targets: Targets, ignores_paint: Bool) -> Text {
  metal = `{"materials": ["tin", "zilver"], ` + into(targets.first) + "}"
  ceramic = `{"materials": ["faience"], ` + into(targets.second) + "}"
  "\"by_material\": [{metal}, {ceramic}]" + if ignores_paint { `, "ignore": ["verf"]` } else { "" }
}

// ## The curators' choices

// `marked` has the chosen terms that are written with `other:`, which may include candidates.
pub data Row {
  object: Text,
  term: Text,
  version: Int,
  chosen: List<TermId>,
  marked: List<TermId> = [],
}

fn Draft.candidates(self, term: Str) -> List<TermId> {
  match @old_terms().get(term) else :keep {
    :merge(target) => [id_of(target)]
    :by_date(targets, _) | :by_material(targets, _) => [id_of(targets.first), id_of(targets.second)]
    :keep => []
  }
}

// Returns none unless the term is split.
pub fn Draft.chosen(self, term: Str, pick: Pick) -> List<TermId>? {
  [first, second] = @candidates(term) else return none
  match pick {
    :first => [first]
    :second => [second]
    :both => [first, second]
  }
}

fn Draft.row(self, mark: Mark) -> Row? {
  chosen = try @chosen(id_of(mark.term), mark.pick)
  Row { object: "{mark.object}", term: id_of(mark.term), version: mark.version, chosen }
}

fn Draft.wide_row(self, wide: WideMark) -> Row? {
  row = try @row(wide.mark)
  marked: List<TermId> = [id_of(wide.others.0), id_of(wide.others.1)]
  ids = if wide.has_only_others { marked } else { row.chosen + marked }
  in_order = Set.of(@candidates(row.term) + List.filled_by(9, index => id_of(index))).keys()
  Row { ..row, chosen: in_order.filter(id => ids.has(id)), marked }
}

// Leaves out the marks that would get the file refused without a look at the catalog.
pub fn Draft.rows(self, marks: [Mark], wide_marks: [WideMark] = []) -> List<Row> {
  rows = marks.filter_map(mark => @row(mark)) + wide_marks.filter_map(wide => @wide_row(wide))
  Map.of(rows, row => ((row.object, row.term, row.version), row)).values()
}

// Returns the row as it's written in a file of choices.
pub fn Row.line(self) -> Text {
  parts = @chosen.map(id => written(id, @marked.has(id)))
  "{@object},{@term},{@version},{parts.reversed().join(";")}"
}

fn written(id: Str, is_marked: Bool) -> Text {
  if is_marked { "other:{id}" } else { id }
}

fn rows_for(object: Object, term: Str, rows: [Row]) -> List<Row> {
  rows.filter(row => row.object == object.id and row.term == term)
}

fn current_row(object: Object, term: Str, rows: [Row]) -> Row? {
  rows_for(object, term, rows).first_where(row => row.version == object.version)
}

// ## What should come of it

// Returns the years in which the object may have been made, or no years if its date can't be read.
fn years_of(object: Object) -> List<Int> {
  years: List<Int> = [1847, 1848, 1849, 1850, 1851, 1852]
  match (object.earliest, object.latest) {
    (:unreadable(_), _) | (_, :unreadable(_)) => []
    (:year(low), :year(high)) => years.filter(year => low <= year <= high)
    (:year(low), :unknown) => years.filter(year => low <= year)
    (:unknown, :year(high)) => years.filter(year => year <= high)
    (:unknown, :unknown) => years
  }
}

// Returns where each year or material that the object may have would send it, if anywhere.
fn Change.outcomes(self, object: Object) -> List<Target?> {
  var outcomes = List<Target?>()
  match self {
    :merge(target) => outcomes.push(target)
    :by_date(targets, has_gap) => for year in years_of(object) {
      target: Target = if year <= 1849 { targets.first } else { targets.second }
      outcomes.push(if has_gap and year == 1850 { none } else { target })
    }
    :by_material(targets, ignores_paint) => for material in object.materials {
      match material {
        "tin" | "zilver" => outcomes.push(targets.first)
        "faience" => outcomes.push(targets.second)
        "verf" if ignores_paint => {}
        " " => {}
        else => outcomes.push(none)
      }
    }
    :keep => {}
  }

  outcomes
}

fn Draft.successors(self, object: Object, tag: TermId, rows: [Row]) -> List<TermId> {
  if current_row(object, tag, rows) is some(row) { return row.chosen }

  outcomes = (@old_terms().get(tag) else :keep).outcomes(object)
  if outcomes.first() is some(some(target)) and outcomes.all(other => other == target) {
    [id_of(target)]
  } else {
    [tag]
  }
}

pub fn Draft.tags_for(self, object: Object, rows: [Row]) -> Set<TermId> {
  Set.of(object.terms.flat_map(tag => @successors(object, tag, rows)))
}

// A row may name a version that its object reaches only by the run's own retag.
pub fn Draft.final_tags(self, object: Object, rows: [Row]) -> Set<TermId> {
  tags = @tags_for(object, rows)
  if tags == Set.of(object.terms) { return tags }
  @final_tags(Object { ..object, terms: tags.keys(), version: object.version + 1 }, rows)
}

fn Draft.names_closed_term(self, row: Row, terms: Map<Text, Term>) -> Bool {
  row.marked.any(id => {
    not @candidates(row.term).has(id)
      and (@old_terms().has(id) or terms.get(id)?.is_retired == true)
  })
}

// Whether the row could have stopped a run that left these terms, if it was current at the time.
pub fn Draft.may_refuse(self, row: Row, terms: Map<Text, Term>) -> Bool {
  row.marked.has(id_of(8)) or @names_closed_term(row, terms)
}

// Returns the numbers of the rows that are refused before any write.
pub fn Draft.invalid_rows(
  self,
  rows: [Row],
  terms: Map<Text, Term>,
  objects: [Object],
) -> List<Int> {
  var numbers = List<Int>()
  for at, row in rows {
    is_current =
      objects.any(object => object.terms.any(tag => current_row(object, tag, rows) == row))
    is_unknown = row.marked.has(id_of(8)) and not terms.has(id_of(8))
    if is_unknown or (is_current and @names_closed_term(row, terms)) { numbers.push(at + 2) }
  }

  numbers
}

// Whether a choice that can't be used is current, or becomes so by the run's own retags.
pub fn Draft.stops_at(self, object: Object, rows: [Row], terms: Map<Text, Term>) -> Bool {
  current = object.terms.filter_map(tag => current_row(object, tag, rows))
  if current.any(row => @names_closed_term(row, terms)) { return true }

  tags = @tags_for(object, rows)
  tags != Set.of(object.terms)
    and @stops_at(Object { ..object, terms: tags.keys(), version: object.version + 1 }, rows, terms)
}

// Returns what the list adds to the object's reason.
pub fn Draft.reason_ending(self, object: Object, term: Str, rows: [Row]) -> Text? {
  by_version = rows_for(object, term, rows).sorted_by(row => row.version)
  parts = (try by_version.last()).chosen.map(id => written(id, not @candidates(term).has(id)))
  " changed since this was chosen: {parts.join("; ")}"
}

// Returns all of `plan`'s lines about the term's objects.
pub fn Draft.forecast(self, id: TermId, users: [Object], rows: [Row]) -> List<Text> {
  gains = users.flat_map(user => @successors(user, id, rows))
  var parts = @candidates(id).map(term => "{gains.count(gain => gain == term)} to {term}")
  for term in List.filled_by(9, index => id_of(index)) {
    if term != id and gains.has(term) and not @candidates(id).has(term) {
      parts.push("{gains.count(gain => gain == term)} to {term}")
    }
  }

  if gains.has(id) {
    parts.push("{gains.count(gain => gain == id)} for a curator")
  }

  lines: List<Text?> = [
    "retag {id}: {parts.join(", ")}",
    @unlisted_line(id, users),
    choices_line(id, users, rows),
  ]
  lines.filter_map(line => line)
}

fn choices_line(id: Str, users: [Object], rows: [Row]) -> Text? {
  var current = 0, outdated = 0, missing = 0
  for object in Set.of(rows.filter(row => row.term == id).map(row => row.object)) {
    match users.first_where(user => user.id == object) {
      some(user) if current_row(user, id, rows) is not none => current += 1
      some(_) => outdated += 1
      none => missing += 1
    }
  }

  if current + outdated + missing == 0 { return none }
  "choices for {id}: {current} current, {outdated} out of date, {missing} not found"
}

// Returns the line in which `plan` names the materials that the term's split leaves out.
fn Draft.unlisted_line(self, id: Str, users: [Object]) -> Text? {
  :by_material(_, ignores_paint) = @old_terms()[id] else return none
  unlisted: List<Text> = if ignores_paint { ["hout"] } else { ["hout", "verf"] }
  var parts = List<Text>()
  for count in reverse 1..=users.size {
    for material in unlisted {
      if users.count(user => user.materials.has(material)) == count {
        parts.push("{material} ({count})")
      }
    }
  }

  if parts.is_empty() { none } else { "unlisted in {id}: {parts.join("; ")}" }
}

pub fn Draft.parent_for(self, term: Term) -> TermId? {
  if @placed_terms().first_where(each => each.id == term.id) is some(placed) {
    return placed.parent
  }

  parent = try term.parent
  if not term.is_retired and @old_terms().get(parent) is some(:merge(target)) {
    id_of(target)
  } else {
    parent
  }
}

fn Draft.placed_terms(self) -> List<Term> { @new_terms() + @moved_terms().values() }

// Returns the terms once they're created and moved, or none if the revision doesn't fit them.
pub fn Draft.reshaped(self, current: Map<Text, Term>) -> Map<Text, Term>? {
  var terms = copy current
  for term in @new_terms() { _ = terms.get_or_insert(term.id, term) }
  terms =
    Map.of(terms.values(), term => (Text(term.id), Term { ..term, parent: @parent_for(term) }))

  if @terms_that_must_be_live().any(id => terms[id].is_retired) { return none }
  for _, term in terms {
    var ancestor = term.parent
    for _ in 0..terms.size { ancestor = terms[ancestor else break].parent }
    if ancestor is not none { return none }
  }

  terms
}

fn Draft.terms_that_must_be_live(self) -> List<TermId> {
  var ids = @placed_terms().map(term => term.id) + @placed_terms().filter_map(term => term.parent)
  for change in @changes {
    match change {
      :merge(target) => ids.push(id_of(target))
      :by_date(targets, _) | :by_material(targets, _) => {
        ids.append([id_of(targets.first), id_of(targets.second)])
      }
      :keep => {}
    }
  }

  ids
}
