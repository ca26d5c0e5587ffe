// Runs the command on drawn loads, supports and options, and compares it with a plain model of the
// rules for joining sets. Nothing here uses the program's own code.
import random { Rng }
import server/scenarios { read_file, run_command, write_file }
import ../main
import ../typist { pick }
import ./reaching { reach }

// Gravity is along z, and every support is on the deck's one face point.
type Entry =
  | plain_load(name: Text)
  | gravity(Int)
  | combination(members: List<Int>)
  | support(component: Int, value: Int)

data Part { deck: Size, kind: Text, number: Int }
data Card { set: Part, entry: Entry }

// One deck has an RBE2 that makes component 3 of its face point dependent.
data Model {
  cards: List<Card>,
  rigid_deck: Size,
  mates: List<(Size, Size)>,
  pairs: List<(Part, Part)>,
}

const decks: List<Size> = [0, 1, 2]

fn draw_cards(edit rng: Rng, deck: Size) -> List<Card> {
  loads = rng.sample([1, 2, 3, 4], 3).map(number => Part { deck, kind: "load", number })
  members: List<Int> = [loads[0].number, loads[1].number]
  var cards: List<Card> = [Card { set: loads[2], entry: :combination(members[rng.below(2)..]) }]
  for set in loads[..2] {
    for part in pick<List<Int>>(edit rng, [[], [], [], [2], [2], [3, -1], [1]]) {
      cards.push(Card { set, entry: :gravity(part) })
    }

    cards.push(Card {
      set,
      entry: :plain_load(pick<Text>(edit rng, ["FORCE", "MOMENT", "PLOAD4"])),
    })
  }

  for _ in 0..3 {
    set = Part { deck, kind: "constraint", number: rng.between(1, 3) }
    component = rng.between(1, 3)
    cards.push(Card { set, entry: :support(component, rng.below(2)) })
  }

  rng.shuffle(edit cards)
  cards
}

fn draw(edit rng: Rng) -> Model {
  cards = decks.flat_map(deck => draw_cards(edit rng, deck))
  var mates = List<(Size, Size)>(), pairs = List<(Part, Part)>()
  for _ in 0..rng.below(4) {
    two = rng.sample(decks, 2)
    mates.push((two[0], two[1]))
  }

  may_combine = rng.chance(0.1)
  parts = cards
    .filter(card => may_combine or card.entry is not :combination(_))
    .map(card => copy card.set)
  for _ in 0..rng.between(1, 4) {
    a = pick(edit rng, parts)
    pairs.push((a, pick(edit rng, parts.filter(b => b.kind == a.kind and b.deck != a.deck))))
  }

  Model { cards, rigid_deck: pick(edit rng, decks), mates, pairs }
}

// Returns a card's name and fields, with whatever numbers `number_of` gives the sets.
fn Card.words(self, point: Int, element: Int, number_of: fn(Part) -> Int) -> Text {
  set = number_of(@set)
  match @entry {
    :plain_load(name) => "{name} {set} {if name == "PLOAD4" { element } else { point }} 0 5."
    :gravity(size) => "GRAV {set} 0 {size}. 0. 0. 1."
    :combination(members) =>
      "LOAD {set} 1." + members.map(number => " 2. {number_of(Part { ..@set, number })}").join("")
    :support(component, 0) => "SPC1 {set} {component} {point}"
    :support(component, value) => "SPC {set} {point} {component} {value}."
  }
}

// Only the sets' numbers collide.
fn Model.deck_text(self, deck: Size) -> Text {
  own = deck + 1
  dependent = if deck == @rigid_deck { 3 } else { 0 }
  lines = @cards
    .filter(card => card.set.deck == deck)
    .map(card => card.words(own, own, set => set.number))
  "$FACE f {own}\nGRID,{own}\nGRID,1{own}\nRBE2,{own},1{own},{dependent},{own}\n"
    + lines.join("\n").replace(" ", ",")
}

fn Model.options(self) -> Text {
  @mates.map(((a, b)) => " --mate t{a}:f=t{b}:f").join("")
    + @pairs.map(((a, b)) => " --{a.kind} t{a.deck}:{a.number}=t{b.deck}:{b.number}").join("")
}

// Returns the cards of all that a set is joined to, in order of their decks.
fn Model.whole(self, set: Part) -> List<Card> {
  @cards.filter(card => reach(@pairs, set).has(card.set))
}

fn Model.gravity(self, set: Part) -> Int? {
  parts = @cards.filter_map(card => if card.set == set and card.entry is :gravity(size) {
    size
  } else {
    none
  })

  if parts.is_empty() { none } else { parts.sum() }
}

fn Model.gravity_source(self, set: Part) -> Part? {
  copy (try @whole(set).first_where(card => card.entry is :gravity(_))).set
}

fn Model.gains_gravity_twice(self, card: Card) -> Bool {
  :combination(numbers) = card.entry else return false
  members = numbers.map(number => Part { ..card.set, number })
  members.all(set => @gravity(set) is none)
    and members.count(set => @gravity_source(set) is not none) >= 2
}

fn Model.holds_dependent(self, card: Card) -> Bool {
  card.entry is :support(3, _)
    and card.set.deck != @rigid_deck
    and reach(@mates, @rigid_deck).has(card.set.deck)
}

// Returns a word from the message of each refusal that this card calls for.
fn Model.refusals(self, card: Card) -> List<Text> {
  whole = @whole(card.set)
  is_joined = whole.any(other => other.set != card.set)
  var words = List<Text>()
  if whole.any(other => other.set != card.set and other.set.deck == card.set.deck) {
    words.push("chain")
  }

  match card.entry {
    :plain_load(_) => {}
    :gravity(_) => if @gravity_source(card.set) is some(kept)
        and @gravity(kept) != @gravity(card.set) {
      words.push("GRAV cards")
    }
    :combination(numbers) => {
      if is_joined { words.push("combination") }
      members = numbers.map(number => Part { ..card.set, number })
      gains = members.any(set => @gravity(set) is none and @gravity_source(set) is not none)
      if gains and members.any(set => @gravity(set) is not none) { words.push("reaches a GRAV") }
    }
    :support(component, value) => {
      here = whole.filter(
        other => other.set.deck != card.set.deck
          and reach(@mates, card.set.deck).has(other.set.deck)
      )
      if here.any(other => other.entry == Entry.support(component, 1 - value)) { words.push("SPC") }
      if is_joined and @holds_dependent(card) { words.push("dependent") }
    }
  }

  words
}

// The first to ask for a number keeps it, and others count up from the highest of their kind.
fn Model.numbers(self) -> Map<Part, Int> {
  var numbers = Map<Part, Int>()
  for card in @cards {
    set = card.set
    if numbers.has(set) { continue }

    given =
      numbers.filter_map((other, number) => if other.kind == set.kind { number } else { none })
    asked = @cards.filter(other => other.set.kind == set.kind).map(other => other.set.number)
    highest = (given + asked).max() else panic("this set has asked")
    numbers[set] = numbers.get(@whole(set)[0].set)
      else if given.has(set.number) { highest + 1 } else { set.number }
  }

  numbers
}

fn Model.written(self) -> List<Text> {
  numbers = @numbers()
  @cards
    .filter(card => card.entry is not :gravity(_) or @gravity_source(card.set) == card.set)
    .map(card => {
      keeper = reach(@mates, card.set.deck).min() else panic("it reaches itself")
      card.words(keeper + 1, card.set.deck + 1, set => numbers[set])
    })
}

fn expect_run(model: Model) {
  for deck in decks { write_file("t{deck}", model.deck_text(deck)) }
  for name in ["out", "map"] { write_file(name, "old") }
  ended = run_command("t0 t1 t2 -o out -m map{model.options()}")

  refusals = model.cards.flat_map(card => model.refusals(card))
  if not refusals.is_empty() {
    expect ended.exit_code == 1 and refusals.any(word => ended.stderr.contains(word))
    expect read_file("out") == "old" and read_file("map") == "old"
    return
  }

  expect ended.exit_code == 0
  deck = read_file("out") else panic("it was written")
  lines = deck.lines()
    .filter(line => not ["$", "BEGIN", "END", "GRID", "RBE2"].any(start => line.starts_with(start)))
  expect lines.map(line => line.words().list().join(" ")) == model.written()

  for set, number in model.numbers() {
    subject = "warning: {set.kind} set {set.number} of t{set.deck}"
    expect ended.stderr.contains("{subject} is now {number},") == (number != set.number)
    expect ended.stderr.contains("{subject} holds")
      == model.cards.any(card => card.set == set and model.holds_dependent(card))
    expect ended.stderr.count("warning: LOAD {set.number} of t{set.deck} had no GRAV")
      == model.cards.count(
        card => card.set.deck == set.deck
          and card.set.number == set.number
          and model.gains_gravity_twice(card)
      )
  }
}

test "sets are joined, warned of and refused as the model says" (seed: u64) with scenarios {
  var rng = random.new(seed)
  scenarios.run(main.main, autostart: false, () => {
    for _ in 0..5 { expect_run(draw(edit rng)) }
  })
}

test "the draws meet every refusal, and gravity that's left out" {
  var rng = random.new(1), seen = Set<Text>()
  for _ in 0..100 {
    model = draw(edit rng)
    words = Set.of(model.cards.flat_map(card => model.refusals(card)))
    if words.size == 1 { seen.add_all(words) }
    if words.is_empty() and model.written().size < model.cards.size { seen.add("left out") }
  }

  expect seen.keys().sorted()
    == ["GRAV cards", "SPC", "chain", "combination", "dependent", "left out", "reaches a GRAV"]
}

// Few draws get that far, so these are sought out.
test "drawn LOADs that gain gravity twice are warned of" with scenarios {
  var rng = random.new(1), found = List<Model>()
  while found.size < 3 {
    model = draw(edit rng)
    if model.cards.any(card => model.gains_gravity_twice(card))
        and model.cards.all(card => model.refusals(card).is_empty()) {
      found.push(model)
    }
  }

  scenarios.run(main.main, autostart: false, () => {
    for model in found { expect_run(model) }
  })
}
