# deckjoin

Joins structural models from different teams, written as Nastran bulk data cards. It renumbers only
the identifiers that collide, joins coincident points on the faces that you mate and the load and
constraint sets that you pair, and writes one deck and a renumbering map.

    stet build -o tmp/deckjoin
    tmp/deckjoin examples/deck.bdf examples/legs.bdf examples/tanks.bdf \
      --mate deck:corners=legs:tops --mate deck:middle=tanks:mount \
      --load deck:1=legs:2 --load deck:1=tanks:1 --load deck:2=legs:7 \
      --constraint deck:1=legs:1 \
      --out tmp/lander.bdf --map tmp/lander.csv

That writes the same as [test/lander.bdf](test/lander.bdf) and [test/lander.csv](test/lander.csv).
It has one load case over the whole lander, which case control selects by `LOAD = 10` and `SPC = 1`:

| Set | Joined from | What it holds |
|-|-|-|
| load 1 | `deck:1`, `legs:2`, `tanks:1` | lunar gravity, once, though each team has a GRAV |
| load 2 | `deck:2`, `legs:7` | the cargo's pressure on the deck, and the ramp's force on a leg |
| load 10 | | the deck's LOAD, which now combines all of sets 1 and 2 |
| constraint 1 | `deck:1`, `legs:1` | the supports of the panels and of the feet |

## Using it
- **Decks** are named after their files, so `examples/legs.bdf` is `legs`. Where numbers collide or
  points are joined, the deck that's given first keeps its own.
- **A face** is declared by a comment in its deck, such as `$FACE tops 1 2 10 THRU 20`. Several
  lines may add to one face, up to `ENDDATA`. A line such as `$FACE SHEET PROPERTIES` is refused as a
  mistyped face. `$ FACE`, with a space, starts a plain comment.
- **`--mate DECK:FACE=DECK:FACE`** joins the points of two faces that are within `--tolerance` of
  each other in basic coordinates. That's 0.0001 by default, in the decks' units, which have to agree.
  Wherever a distance is compared with the tolerance, it may exceed it by a millionth of it.
- **A join that would spoil an element is refused.** All the joins together may change each of these
  by at most half of its old magnitude, unless that was zero. Midside points don't count, and a rigid
  element or a CBUSH with a CID, even 0, may have any length.
  - The vector between the points of a CROD, a CBAR, a CBEAM, or a CBUSH with a blank CID. Such a
    CBUSH's may also turn by at most one degree.
  - The area vector at each corner of a shell, which is the cross product of its two edges.
  - The signed volume that the three edges span at each corner of a solid.
- **A join that would turn a card in a cylindrical or spherical system is refused,** if the turn is over
  one degree. That goes for a FORCE's or a MOMENT's own vector, and for all three directions of a
  CONM2's CID, or of a CBUSH's CID or OCID at its first point.
- **`--load DECK:SET=DECK:SET`** makes two decks' load sets one, with the number that the earliest
  deck's gets. **`--constraint`** does the same for constraint sets. Both may be repeated, and need no
  `--mate`. Other sets stay apart, even with one number. A LOAD or an SPCADD can't be joined, so join
  its members.
- **A joined set** has all its parts' forces, moments, pressures and supports, but only the GRAV cards
  of the earliest deck that has any. It's refused if another deck's gravity differs, if a LOAD that
  has gravity would gain more, or if two decks hold a joined point's component at different values.
  A LOAD that had no gravity gets a warning if it gains some through two or more members.
- **A rigid element** is an RBE2 or an RBE3. What's dependent in an RBE3 is its reference point's
  components, or those of its `UM` if it has one. A join is refused if it would make a component
  dependent in two decks.
- **A support on a component that's dependent in another deck's rigid element** is refused if
  `--constraint` names its set, and otherwise gets a warning.
- **The map** is CSV, with a row for every identifier. In `legs,point,1,9,joined,deck,9`, point 1 of
  `legs` is now point 9, because it was joined to point 9 of `deck`. Others are `kept` or `renumbered`.
- **Fields** may be narrow (8 characters), wide (16) or separated by commas, and cards may be
  continued. `1.5E-3`, `1.5D-3` and `1.5-3` are one number.
- **A value that runs into the next field isn't always caught.** On a line with no commas, fields are
  read by their columns, even after a tab, and an integer is accepted as a real. So a narrow
  `412.3456789` is read as 412.3456 and then 789. Give such a value a wide field, or use commas.
- **An output may be a pipe,** such as `--out >(gzip > lander.bdf.gz)`, `/dev/stdout` or a named one.
- **It exits** with 0 if both files were written, 1 if it refuses the decks, 2 for a wrong argument
  or a file that it can't read, and 3 if it can't write.

Any card that isn't in this table is refused, since it might hold a reference that would go stale.
To add a type, give it a row in [src/card_types.stet](src/card_types.stet), and one in
[src/teams.tests](src/teams.tests) so that the tests draw it.

| Kind in the map | Cards |
|-|-|
| point | GRID |
| frame | CORD2R, CORD2C, CORD2S |
| element | CROD, CBAR, CBEAM, CBUSH, CTRIA3, CQUAD4, CTETRA, CPENTA, CHEXA, CONM2, RBE2, RBE3 |
| property | PROD, PBAR, PBARL, PBEAM, PBEAML, PBUSH, PSHELL, PCOMP, PSOLID |
| material | MAT1, MAT8 |
| constraint | SPC, SPC1, SPCADD |
| load | FORCE, MOMENT, GRAV, PLOAD4, LOAD |

[NOTES.md](NOTES.md) has the finer rules.

## Limits
- **Joining may distort an element** by less than what's refused above, with no warning. A rod may turn
  by up to 30 degrees, and so may a shell, along with any pressure on it.
- **A LOAD scales any gravity that it gains.** If it has a factor of 25 on a set that's joined to one
  with a GRAV, it puts 25 times that gravity on the whole model.
- **A part that two teams both modeled is doubled,** such as a rod or a mass on joined points.
- **Two runs at once mustn't share outputs.** Both may exit with 0, and leave one's deck beside the
  other's map.
- **A `$FACE` line's remark is dropped,** such as "bolt A" in `$FACE f 1 $ bolt A`.

The model is held in memory: three million cards took about 11 seconds and 2.6 GB. Matching slows down
if the tolerance spans many of a face's points. Two faces of 90,000 points took 27 seconds to refuse,
with a tolerance of 150 times their spacing. Mating 150 decks to one face of 490,000 points took 2 seconds.
A load case with a million pressures, and supports on 490,000 joined points, took 13 seconds and 3.1 GB.
Half a million RBE3s, and one more over as many joined points, took 12 seconds and 2.3 GB.

## How far it's checked
The proofs start from cards that have been read, and end before their fields are put on lines. They say
what's true of a run that succeeds. Reading, writing and that sound decks are accepted are only tested,
except as said below.

**Proved, of references and numbers:**
- Each reference leads to a card of its own deck, and is rewritten to that card's new number.
  Renumbering changes no other field.
- Every identifier has a number in the joined deck. Its row in the map gives that number, and says
  whether it was kept, renumbered or joined.
- Two things of one kind share a number only if they were joined. Anything that wasn't joined keeps
  its number, unless something else had the same one and has kept it.
- The search for a new number only gives up if every number of that kind is taken.
- Every card is in the joined deck, except a point that was joined to another, and a GRAV whose set
  has one from an earlier deck. That a repeated card is there as many times is only tested.

**Proved, of reading a card** that has been split into fields:
- Its deck gets a card with the same number.
- Telling its references from its values moves no field. An RBE2's or an SPC1's list of points, and
  what follows that list, are only tested.
- An RBE3's references are exactly its points: the reference point, and those of its groups and its
  `UM`. Its weights, components and blanks stay in their places.

**Proved, of joining points,** taking their positions and distances as the program works them out,
and the tolerance with its millionth added:
- Each `--mate` pairs just the points of its two faces that are within the tolerance of each other.
- The two points of each pair become one. Two points only become one if a chain of such pairs leads
  from one to the other, so separate mates stay separate even in one place.
- The point that takes another's place is from an earlier deck, and isn't itself left out.

**Proved, of sets:**
- The two sets that each `--load` or `--constraint` names become one. Two sets only become one if a
  chain of such options leads from one to the other, whatever their numbers.
- No force, moment, pressure or support is left out. A set's GRAV cards all come from one deck, the
  earliest that has any.
- The search for LOADs to warn of finds just those that had no GRAV, and gain gravity through two or
  more members.

**Proved, of values:**
- A value keeps its spelling if there's room for it. A respelled number has the same sign and the same
  digit in every place. An integer stays an integer, and a respelled real has a decimal point.
  [src/numerals.stet](src/numerals.stet) says what a number's text means.
- A card is narrow if all its fields fit 8 columns, as written or respelled, and otherwise wide if
  they fit 16. It only gets commas if they don't. No field is longer than its columns.

**Checked on every run.** It's proved that a refusal comes before any file is changed, and that a run
is refused if:
- A mate pairs no points.
- A chain of mates would move a point farther than the tolerance and its millionth.
- Two points or two sets of one deck would become one, or a LOAD or an SPCADD would be joined.
- Joined points differ in their displacement systems (CD) or their permanent constraints (PS).
- A point's displacement directions would turn by more than one degree.
- The check for spoiled elements and turned cards finds one. What that check finds is only tested.

For the faults below, it's also proved that the check refuses no model that's free of them:
- A component of a point is dependent in two decks' rigid elements.
- A joined set holds a component that's dependent in another deck's rigid element.
- Two decks hold one component at different values in one joined set.
- A gravity that would be left out differs too much from the kept one, or one of the two can't be
  worked out.
- A LOAD that already has gravity would gain more through a member that had none.
- A LOAD or an SPCADD has no member, has another as a member, or shares its set with another card.

**Only tested:**
- Splitting lines into fields, continuations, and putting fields into their columns. Tests draw
  continued cards in every form and mix of widths, and values that spill past a line's end.
- That a deck that's cut off after `BEGIN BULK` is refused, and that nothing after `ENDDATA` changes
  its cards or faces.
- That each card, even an RBE3, goes into its deck with the type and the fields that were read.
- Which fields are references on cards other than RBE3, and reading lists of points, `THRU` and `$FACE`.
- That an RBE3 is refused unless it fits its layout. A test changes each field of drawn cards, and
  compares what's accepted with a plain model.
- Which spellings are reals, and so start an RBE3's group, and which are one value in a support.
- Which cards a PLOAD4's range becomes.
- The arithmetic of coordinate systems, distances and directions, and reading permanent constraints.
  A test draws points on, near and far from the axes of cylinders and spheres.
- Which joins would spoil an element, or turn a force, moment, mass or bush. One test draws elements of
  every shape, and compares what's refused with exact arithmetic. Another draws such cards near axes.
- That the tolerance gets a millionth added, and no more. A test draws decimal gaps at that limit.
- Adding up a set's gravity, and refusing to do so in a cylindrical or spherical system.
- The warnings, apart from that search for LOADs.
- That no spelling is shorter than the one that's chosen.
- That each deck is read from its own file, and each output goes to its own, even a pipe.
- That the two files are in order and hold nothing extra, that each is replaced whole, even in a
  crash, and that a full disk changes neither.

One test draws decks with all 35 types of card, runs the whole command, and checks every field and
row that it writes. Another draws loads, supports and options, and compares the cards, warnings and
refusals with a plain model's. No solver has read the output, and the card layouts haven't been
compared with a solver's manual.
