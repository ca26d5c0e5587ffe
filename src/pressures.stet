// A PLOAD4 may cover a range of elements. It can't stay a range, since it would lose renumbered
// elements and gain other decks', so it's read as one card for each shell that's in it.
import ./cards
import ./ids { IdNumber }
import ./places
import ./reading { Problem, RawCard }

const raw_element = places.in_raw_card(places.pload4_element)
const raw_thru = places.in_raw_card(places.pload4_thru)
const raw_last_element = places.in_raw_card(places.pload4_last_element)

pub fn expand_ranges(take raws: List<RawCard>) -> List<RawCard> {
  // Each range gives way to its own cards, and the other cards stay as they are, in their order.
  claim if succeeds {
    result == (old raws).flat_map(raw => stand_ins(raw, old raws))
  }

  if not raws.any(raw => is_range(raw)) { return raws }

  shells = shell_numbers(raws)
  var expanded = List<RawCard>()
  for raw in take raws {
    if is_range(raw) { expanded.append(expand(raw, shells)) } else { expanded.push(raw) }
  }

  expanded
}

spec fn stand_ins(raw: RawCard, raws: [RawCard]) -> [RawCard] {
  if not is_range(raw) { return [raw] }
  expand(raw, shell_numbers(raws)) catch _ { [] }
}

fn is_range(raw: RawCard) -> Bool {
  raw.name == "PLOAD4" and raw.fields.get(raw_thru)?.equals_no_case_ascii("THRU") == true
}

fn shell_numbers(raws: [RawCard]) -> List<IdNumber> {
  var shells = List<IdNumber>()
  for raw in raws {
    if raw.name is "CTRIA3" | "CQUAD4" { shells.push(cards.number_at(raw, 0)) }
  }

  shells.sorted()
}

fn expand(raw: RawCard, shells: [IdNumber]) -> List<RawCard> {
  claim if succeeds { result.size > 0 }

  (first, last) = (cards.number_at(raw, raw_element), cards.number_at(raw, raw_last_element))
  covered = ids.in_range(shells, first, last)
  if covered.is_empty() {
    message = "PLOAD4 {raw.fields[0]}: this deck has no CTRIA3 or CQUAD4 in {first} THRU {last}"
    fail Problem { line: raw.line, message }
  }

  var fields = copy raw.fields, expanded = List<RawCard>()
  fields[raw_thru] = ""
  fields[raw_last_element] = ""
  for number in covered {
    var card = RawCard { name: raw.name, line: raw.line, fields }
    card.fields[raw_element] = "{number}"
    while card.fields.last() == "" { _ = card.fields.pop() }
    expanded.push(card)
  }

  expanded[0].comments = raw.comments
  expanded
}
