// Decides which term replaces an old one on an object, or that a curator has to choose.
import json { Json }
import unicode
import ./objects { Object }
import ./tree { TermId }

// A period includes both of its years, and goes on forever where one is left out.
pub data Period { into: TermId, first: Int?, last: Int? }
  where not is_before(last, first), "ends before it begins"

pub Period is Json {
  first as "from"
  last as "through"
}

pub type Periods = List<Period> where are_apart(it), "has periods that overlap"

// Where each listed material leads, and those that play no part. Both go by `material_key`.
pub data Materials { targets: Map<Text, TermId>, ignored: Set<Text> }

// What becomes of an old term.
pub type Fate = merge(TermId) | split_by_date(Periods) | split_by_material(Materials)

pub table Doubt      | reason: Str {
  unreadable_date    | "its date can't be read"
  undated            | "it has no date"
  reversed_dates     | "its date range ends before it begins"
  straddles          | "its date range straddles the split"
  outside_periods    | "its date is in none of the periods"
  no_listed_material | "it has none of the listed materials"
  mixed_materials    | "its materials lead to different terms"
  unlisted_material  | "it has a material that the split doesn't list"
}

pub type Decision = assign(TermId) | ask_curator(Doubt)

pub fn material_key(material: Str) -> Text { unicode.name_key(material) }

// Whether the editors have left out the material with this key. A blank is no material.
fn Materials.leaves_out(self, key: Str) -> Bool {
  not key.is_empty() and not @targets.has(key) and not @ignored.has(key)
}

pub spec fn Fate.has_target(self, id: TermId) -> Bool {
  match self {
    :merge(target) => target == id
    :split_by_date(periods) => any period in periods { period.into == id }
    :split_by_material(materials) => any _, target in materials.targets { target == id }
  }
}

// Returns the terms that may replace the old one, each once.
pub fn Fate.targets(self) -> List<TermId> {
  claim every id: TermId { result.has(id) == @has_target(id) }

  match self {
    :merge(target) => [target]
    :split_by_date(periods) => Set.of(periods.map(period => period.into)).keys()
    :split_by_material(materials) => Set.of(materials.targets.values()).keys()
  }
}

pub fn Fate.decide(self, object: Object) -> Decision {
  claim if self is :merge(target) { result == :assign(target) }
  claim if result is :assign(target) { @has_target(target) }

  // **No guesswork.** In whichever year the object was really made, that year belongs to the
  // assigned term, and to no other.
  claim if self is :split_by_date(periods) and result is :assign(target) {
    every year: Int {
      if spans(object.earliest.known_year(), object.latest.known_year(), year) {
        (any period in periods { spans(period.first, period.last, year) })
          and every period in periods {
            if spans(period.first, period.last, year) { period.into == target }
          }
      }
    }
  }

  // **An unreadable date is never assigned,** whatever its other end is. No other gets this reason.
  claim if self is :split_by_date(_) {
    (result == :ask_curator(:unreadable_date))
      == (object.earliest is :unreadable(_) or object.latest is :unreadable(_))
  }

  // An object with no date, or an impossible one, is always left to a curator.
  claim if self is :split_by_date(_) and not has_a_date(object) { result is :ask_curator(_) }

  // No curator is asked about a range that lies within one period, even if one end is unknown.
  claim if self is :split_by_date(periods) and has_a_date(object) {
    every period in periods {
      if lies_within(object, period) { result == :assign(period.into) }
    }
  }

  // **No guesswork,** and no needless question. An object gets a term exactly when one of its
  // materials leads there, and each of the others does too, or plays no part.
  claim if self is :split_by_material(materials) {
    every target: TermId {
      (result == :assign(target)) == leads_only_to(object, materials, target)
    }
  }

  // No object is assigned while it has a material that the editors never thought of.
  claim if self is :split_by_material(materials) and result is :assign(_) {
    every material in object.materials {
      key = material_key(material)
      key == "" or materials.targets.has(key) or materials.ignored.has(key)
    }
  }

  match self {
    :merge(target) => :assign(target)
    :split_by_date(periods) => decide_by_date(periods, object)
    :split_by_material(materials) => {
      decide_by_material(materials, object.materials.map(material => material_key(material)))
    }
  }
}

// Returns the keys of the object's materials that a split by material leaves out.
pub fn Fate.unlisted_materials(self, object: Object) -> Set<Text> {
  :split_by_material(materials) = self else return Set()
  keys = object.materials.map(material => material_key(material))
  Set.of(keys.filter(key => materials.leaves_out(key)))
}

fn decide_by_date(periods: Periods, object: Object) -> Decision {
  if object.earliest is :unreadable(_) or object.latest is :unreadable(_) {
    return :ask_curator(:unreadable_date)
  }

  (earliest, latest) = (object.earliest.known_year(), object.latest.known_year())
  if earliest is none and latest is none { return :ask_curator(:undated) }
  if is_before(latest, earliest) { return :ask_curator(:reversed_dates) }
  if periods.first_where(each => each.covers(earliest, latest)) is some(covering) {
    return :assign(covering.into)
  }

  is_partly_covered = periods.any(each => each.overlaps(earliest, latest))
  :ask_curator(if is_partly_covered { :straddles } else { :outside_periods })
}

fn decide_by_material(materials: Materials, keys: [Text]) -> Decision {
  listed = keys.first_where(key => materials.targets.has(key))
    else return :ask_curator(:no_listed_material)
  chosen = materials.targets[listed]
  if keys.any(key => materials.targets.get(key) is some(other) and other != chosen) {
    return :ask_curator(:mixed_materials)
  }

  if keys.any(key => materials.leaves_out(key)) { return :ask_curator(:unlisted_material) }
  :assign(chosen)
}

spec fn spans(first: Int?, last: Int?, year: Int) -> Bool {
  (first else year) <= year <= (last else year)
}

spec fn has_a_date(object: Object) -> Bool {
  match (object.earliest, object.latest) {
    (:year(low), :year(high)) => low <= high
    (:year(_), :unknown) | (:unknown, :year(_)) => true
    else => false
  }
}

spec fn lies_within(object: Object, period: Period) -> Bool {
  (period.first is none or (object.earliest is :year(low) and spans(period.first, none, low)))
    and (period.last is none or (object.latest is :year(high) and spans(none, period.last, high)))
}

spec fn leads_only_to(object: Object, materials: Materials, target: TermId) -> Bool {
  (any material in object.materials { materials.targets.has(material_key(material)) })
    and every material in object.materials {
      key = material_key(material)
      match materials.targets.get(key) {
        some(listed) => listed == target
        none => key == "" or materials.ignored.has(key)
      }
    }
}

// An open end is never before a beginning, and no end is before an open beginning.
fn is_before(end: Int?, beginning: Int?) -> Bool {
  end is some(last) and beginning is some(first) and last < first
}

fn Period.overlaps(self, earliest: Int?, latest: Int?) -> Bool {
  not is_before(@last, earliest) and not is_before(latest, @first)
}

fn Period.covers(self, earliest: Int?, latest: Int?) -> Bool {
  if @first is some(first) and not (earliest is some(year) and year >= first) { return false }
  if @last is some(last) and not (latest is some(year) and year <= last) { return false }
  true
}

fn are_apart(periods: [Period]) -> Bool {
  every i in 0..periods.size {
    every j in 0..periods.size {
      i == j or not periods[i].overlaps(periods[j].first, periods[j].last)
    }
  }
}
