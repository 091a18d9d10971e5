// What `plan` says would become of an old term's objects.
import ./choice_parts
import ./choices { Choices }
import ./fates { Fate }
import ./objects { Object }

// Says where an old term's objects would go. `count` is how many it has, found or not.
pub fn retag_line(term: Str, fate: Fate, choices: Choices, count: Size, found: [Object]) -> Text {
  outcomes = found.map(object => choices.outcome(object, term, fate))
  candidates = fate.targets()
  var gains = Map.of(candidates, id => (id, 0))
  for outcome in outcomes {
    :replace(ids) = outcome else continue
    for id in ids { gains.increment(id) }
  }

  var parts = choice_parts.in_order(gains.keys(), candidates).map(id => "{gains[id]} to {id}")

  undecided = outcomes.count(outcome => outcome is :ask_curator(_))
  if undecided > 0 { parts.push("{undecided} for a curator") }
  if count > found.size { parts.push("{count - found.size} not found by search") }
  "retag {term}: {parts.join(", ")}"
}

// Says which materials a split leaves out, and how many of the objects have each.
pub fn unlisted_line(term: Str, fate: Fate, found: [Object]) -> Text? {
  var counts = Map<Text, Int>()
  for object in found {
    for material in fate.unlisted_materials(object) { counts.increment(material) }
  }

  if counts.is_empty() { return none }
  materials = counts.keys().sorted_by(material => (-counts[material], material))
  parts = materials.map(material => "{material} ({counts[material]})")
  "unlisted in {term}: {parts.join("; ")}"
}

// Says how the objects that have a choice for the term stand, if there are any.
pub fn choices_line(term: Str, choices: Choices, found: [Object]) -> Text? {
  chosen_for = choices.objects_for(term)
  if chosen_for.is_empty() { return none }

  present = found.count(object => chosen_for.has(object.id))
  current = found.count(object => choices.current(object, term) is not none)
  missing = chosen_for.size - present
  "choices for {term}: {current} current, {present - current} out of date, {missing} not found"
}
