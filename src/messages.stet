// What a run says on standard error, other than why it stopped.
import system
import ./assemblies { Assembly }
import ./decks { Deck }
import ./geometry
import ./ids { Item }
import ./seams { LeftOver, Seam, Side }
import ./supports { Clash }

pub fn warn_of_skipped_lines(file: Str, deck: Deck) {
  if deck.skipped_lines == 0 { return }

  lines = deck.skipped_lines.with_noun("line", "lines")
  warn("{file}: left out {lines} before BEGIN BULK or after ENDDATA")
}

pub fn report_seam(models: [Deck], seam: Seam) {
  gaps = seam.links.map(link => seams.gap(link.left, link.right))
  widest = gaps.max() else panic("a seam has at least one link")
  faces = "{seam.mate.left.label(models)}={seam.mate.right.label(models)}"
  pairs = seam.links.size.with_noun("pair", "pairs")
  tell("{faces}: joined {pairs} of points, at most {geometry.show_length(widest)} apart")
  warn_of_left_over(models, seam.mate.left, seam.left_over)
  warn_of_left_over(models, seam.mate.right, seam.right_over)
}

// A point with no partner may be a crack in the model, or just the rest of a larger face.
fn warn_of_left_over(models: [Deck], side: Side, points: LeftOver) {
  if points.count == 0 { return }

  shown = points.first.map(id => "{id.number}").join(", ")
  unnamed = points.count - points.first.size
  more = if unnamed > 0 { " and {unnamed} more" } else { "" }
  noun = if points.count == 1 { "point" } else { "points" }
  warn("{side.label(models)} has no partner there for {noun} {shown}{more}")
}

// Case control picks sets by number. With the old one it would still run, but without these cards.
pub fn warn_of_renumbered_sets(assembly: Assembly) {
  for index, deck in assembly.decks {
    for id, _ in deck.definitions {
      if not id.kind.is_set { continue }

      new = assembly.new_id(Item { deck: index, id })
      if new != id {
        warn(
          "{id.describe()} of {deck.name} is now {new.number}, so case control has to select that"
        )
      }
    }
  }
}

// A test support may hold a whole face, so a set gets one line for each deck that it clashes with.
pub fn warn_of_clashes(models: [Deck], clashes: [Clash]) {
  for _, group in clashes.group_by(clash => (clash.hold.set, clash.dependence.point.deck)) {
    others = Set.of(group.map(clash => clash.hold.point)).size - 1
    more = if others > 0 {
      ", and likewise at {others.with_noun("more point", "more points")}"
    } else {
      ""
    }

    warn("{group[0].describe(models)}{more}")
  }
}

pub fn warn_of_gained_gravity(models: [Deck], loads: [Item]) {
  for item in loads {
    deck = models[item.deck]
    load = deck.label_card(deck.card(item.id))
    warn("{load} had no GRAV, and gains gravity through two or more members, which will add up")
  }
}

fn warn(message: Str) { tell("warning: {message}") }
fn tell(message: Str) { Log.line("deckjoin: {system.unquoted_line(message)}") }
