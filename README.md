# deckjoin

When several teams each model a part of one structure, their models have to become one before a solver
can run it. deckjoin does that for models that are written as Nastran bulk data cards, which it calls
decks. It renumbers only the identifiers that collide, and joins the points on the faces that you name.
It writes one deck, and a map that says what became of every identifier.

## A first join
The folder examples/ has a lunar lander in three decks: its equipment deck, its legs and its tanks. A
deck is named after its file, so `examples/legs.bdf` is `legs`. Each deck has to define all that it
refers to, so it can't use another's material or property.

A deck names the points where it meets another in a comment, which declares a *face*. In `legs`, this
one has the tops of the four legs:

    $FACE tops 1 THRU 4

These commands build the program and join the lander. Each `--mate` joins the points of two faces that
are in the same place. Each `--load` or `--constraint` makes two decks' sets into one.

    stet build -o tmp/deckjoin
    tmp/deckjoin examples/deck.bdf examples/legs.bdf examples/tanks.bdf \
      --mate deck:corners=legs:tops --mate deck:middle=tanks:mount \
      --load deck:1=legs:2 --load deck:1=tanks:1 --load deck:2=legs:7 \
      --constraint deck:1=legs:1 \
      --out tmp/lander.bdf --map tmp/lander.csv

The join prints this on standard error:

    deckjoin: deck:corners=legs:tops: joined 4 pairs of points, at most 3.095e-12 apart
    deckjoin: deck:middle=tanks:mount: joined 1 pair of points, at most 0 apart
    deckjoin: warning: load set 2 of legs is now 1, so case control has to select that
    deckjoin: warning: load set 7 of legs is now 2, so case control has to select that

**The map** is a CSV file with a row for every identifier, and is the same as
[test/lander.csv](test/lander.csv). Here are its heading and three of its rows:

    deck,kind,old,new,change,joined_deck,joined_old
    legs,point,1,9,joined,deck,9
    legs,point,9,21,renumbered,,
    legs,point,10,10,kept,,

Point 1 of `legs` is now point 9, because it was joined to point 9 of `deck`. The legs' own point 9
collided with that one, so it's now 21, and their point 10 kept its number. Where numbers collide or
points are joined, the deck that's given first keeps its own.

**The joined deck** is the same as [test/lander.bdf](test/lander.bdf). It has no case control, so add
your own. `LOAD = 10` and `SPC = 1` select one load case over the whole lander:

| Set | Joined from | What it holds |
|-|-|-|
| load 1 | `deck:1`, `legs:2`, `tanks:1` | lunar gravity, once, though each team has a GRAV |
| load 2 | `deck:2`, `legs:7` | the cargo's pressure on the deck, and the ramp's force on a leg |
| load 10 | | the deck's LOAD, which now combines all of sets 1 and 2 |
| constraint 1 | `deck:1`, `legs:1` | the supports of the panels and of the feet |

The program exits with 0 if both files were written, and with 1 if it refuses the decks. It exits with
2 for a wrong argument or a file that it can't read, and with 3 if it can't write. An output may be a
pipe, such as `--out >(gzip > lander.bdf.gz)`, `/dev/stdout` or a named one.

## What a deck may hold
Fields may be narrow (8 characters), wide (16) or separated by commas, and cards may be continued.
`1.5E-3`, `1.5D-3` and `1.5-3` are one number. A value keeps its spelling if there's room for it, and
one that won't fit a narrow field gets a wide card.

Each kind of identifier in this table is numbered by itself. Any other card is refused, even `INCLUDE`
or `PARAM`, since it might hold a reference that would go stale.

| Kind in the map | Cards |
|-|-|
| point | GRID |
| frame | CORD2R, CORD2C, CORD2S |
| element | CROD, CBAR, CBEAM, CBUSH, CTRIA3, CQUAD4, CTETRA, CPENTA, CHEXA, CONM2, RBE2, RBE3 |
| property | PROD, PBAR, PBARL, PBEAM, PBEAML, PBUSH, PSHELL, PCOMP, PSOLID |
| material | MAT1, MAT8 |
| constraint | SPC, SPC1, SPCADD |
| load | FORCE, MOMENT, GRAV, PLOAD4, LOAD |

A face may list points and ranges, as in `$FACE tops 1 2 10 THRU 20`, and several lines may add to one
face, up to `ENDDATA`. A line such as `$FACE SHEET PROPERTIES` is refused as a mistyped face. `$ FACE`,
with a space, starts a plain comment.

## Joining points
`--mate DECK:FACE=DECK:FACE` joins the points of two faces that are within `--tolerance` of each other
in basic coordinates. Faces that merely share a name aren't joined. Mates chain, so three decks can
meet in one point, which keeps the earliest deck's coordinates.

The tolerance is 0.0001 by default, in the decks' units, which have to agree. Wherever a distance is
compared with it, the distance may exceed it by a millionth of it.

A join is refused in these cases:
- The two faces have no point in common.
- Two joined points differ in their displacement systems (CD) or their permanent constraints (PS).
- A component of a point would be dependent in two decks' rigid elements, which are RBE2s and RBE3s.
  What's dependent in an RBE3 is its reference point's components, or those of its `UM` if it has one.
- A card in a cylindrical or spherical system would turn by over one degree. That goes for a FORCE's or
  a MOMENT's own vector, and for all three directions of a CONM2's CID, or of a CBUSH's CID or OCID at
  its first point.
- An element would be spoiled. All the joins together may change each of the measures below by at most
  half of its old magnitude, unless that was zero. Midside points don't count, and a rigid element or a
  CBUSH with a CID, even 0, may have any length.

| Element | What's measured |
|-|-|
| CROD, CBAR, CBEAM | the vector between its points |
| CBUSH with a blank CID | the vector between its points, which may also turn by at most one degree |
| shell | the area vector at each corner, which is the cross product of its two edges |
| solid | the signed volume that the three edges span at each corner |

## Joining loads and supports
`--load DECK:SET=DECK:SET` makes two decks' load sets one, with the number that the earliest deck's
gets. `--constraint` does the same for constraint sets. Both may be repeated, chain as mates do, and
need no `--mate`. Other sets stay apart, even with one number. A set whose number changes, even by
joining, gets a warning, since case control selects it by number.

A joined set has all its parts' forces, moments, pressures and supports, but only the GRAV cards of the
earliest deck that has any. Joining sets is refused in these cases:
- One of them is a LOAD or an SPCADD. Join its members instead.
- A chain of options would bring two sets of one deck together.
- Another deck's gravity differs from the one that's kept.
- A LOAD that has gravity would gain more. One that had none only gets a warning, and only if it gains
  some through two or more members.
- Two decks hold a joined point's component at different values in the joined set.
- The joined set holds a component that's dependent in another deck's rigid element. A set that
  `--constraint` doesn't name only gets a warning for that.

[NOTES.md](NOTES.md) has the finer rules.

## Limits
- **A value that runs into the next field isn't always caught.** On a line with no commas, fields are
  read by their columns, even after a tab, and an integer is accepted as a real. So a narrow
  `412.3456789` is read as 412.3456 and then 789. Give such a value a wide field, or use commas.
- **Joining may distort an element** by less than what's refused above, with no warning. A rod may turn
  by up to 30 degrees, and so may a shell, along with any pressure on it.
- **A LOAD scales any gravity that it gains.** If it has a factor of 25 on a set that's joined to one
  with a GRAV, it puts 25 times that gravity on the whole model.
- **A part that two teams both modeled is doubled,** such as a rod or a mass on joined points.
  Identical materials or properties of two decks stay separate too.
- **Some faults are left to the solver.** The program doesn't look for loops of rigid elements, or
  compare supports in different members of an SPCADD.
- **A `$FACE` line's remark is dropped,** such as "bolt A" in `$FACE f 1 $ bolt A`.
- **Two runs at once mustn't share outputs.** Both may exit with 0, and leave one's deck beside the
  other's map.
- **An `--out` that's a symbolic link to a stream prints "A save was denied",** though the run succeeds.
- **The model is held in memory,** and matching slows down if the tolerance spans many of a face's
  points. These runs give an idea of the cost:

| Run | Time | Memory |
|-|-|-|
| Three million cards | 11 s | 2.6 GB |
| A load case with a million pressures, and supports on 490,000 joined points | 13 s | 3.1 GB |
| Half a million RBE3s, and one more over as many joined points | 12 s | 2.3 GB |
| 150 decks mated to one face of 490,000 points | 2 s | |
| Refusing two faces of 90,000 points, with a tolerance of 150 times their spacing | 27 s | |

## What's proved and what's only tested
`stet prove` proves the claims in the source for every input, and `stet test --scripts` runs the tests.
The proofs start from cards that have been split into fields, and end before their fields are put on
lines. They say what's true of a run that succeeds. That sound decks are accepted is only tested, except
as said below. No solver has read the output, and the card layouts haven't been compared with a
solver's manual.

### Proved
**References keep their meaning.** Each one leads to a card of its own deck, and is rewritten to that
card's new number. Renumbering changes no other field. Two things of one kind share a number only if
they were joined. Anything that wasn't joined keeps its number, unless something else had the same one
and has kept it. The search for a new number only gives up if every number of that kind is taken.

**Nothing is lost.** For each card that's read, its deck gets one with the same number. Every such card
is in the joined deck, except a point that was joined to another, and a GRAV whose set has one from an
earlier deck. Every identifier has a row in the map, which gives its number in the joined deck, and says
whether it was kept, renumbered or joined.

**Fields stay in their places** when a card's references are told from its values, up to an RBE2's or an
SPC1's list of points. An RBE3's references are exactly its reference point and the points of its groups
and its `UM`.

**Only mated points are joined.** Each `--mate` pairs just the points of its two faces that are within
the tolerance and its millionth of each other, by the positions and distances that the program works
out. The two points of each pair become one, and no others do unless a chain of such pairs links them.
The point that takes another's place is from an earlier deck, and isn't itself left out.

**Only the sets that you name are joined,** directly or by a chain of options, and the two that each
option names do become one. A set's GRAV cards all come from the earliest deck that has any. The search
for LOADs to warn of finds just those that had no GRAV, and gain gravity through two or more members.

**Values keep their digits.** A value keeps its spelling if there's room for it, and a respelled number
has the same sign and the same digit in every place. An integer stays an integer, and a respelled real
has a decimal point. A card is narrow if all its fields fit 8 columns, as written or respelled, and
otherwise wide if they fit 16. It only gets commas if they don't, and no field is longer than its
columns. [src/numerals.stet](src/numerals.stet) says what a number's text means.

### Checked on every run
It's proved that a refusal comes before any file is changed, and that a run is refused if it has any
fault in this table. For some faults, it's also proved that the check refuses no model that's free of
them.

| Fault | Refuses nothing else |
|-|-|
| A mate pairs no points. | tested |
| A chain of mates would move a point farther than the tolerance and its millionth. | tested |
| Two points or two sets of one deck would become one, or a LOAD or an SPCADD would be joined. | tested |
| Joined points differ in CD or PS, or a point's displacement directions would turn by over a degree. | tested |
| The check for spoiled elements and turned cards finds one. What it finds is only tested. | tested |
| A component of a point is dependent in two decks' rigid elements. | proved |
| A joined set holds a component that's dependent in another deck's rigid element. | proved |
| Two decks hold one component at different values in one joined set. | proved |
| A gravity that would be left out differs too much from the kept one, or either can't be worked out. | proved |
| A LOAD that already has gravity would gain more through a member that had none. | proved |
| A LOAD or an SPCADD has no member, has another as a member, or shares its set with another card. | proved |

### Only tested
**Reading is only tested,** apart from the above. That covers splitting lines into fields, continuations,
decks that are cut short, and that nothing after `ENDDATA` changes a deck's cards or faces. It covers
which fields are references on cards other than RBE3, which spellings are reals, and whether an RBE3
fits its layout. It also covers lists of points and what follows them, `THRU`, `$FACE`, permanent
constraints, which cards a PLOAD4's range becomes, and that each card, even an RBE3, goes into its deck
with the type and the fields that were read.

**The arithmetic is only tested.** That covers coordinate systems, distances and directions, the
tolerance's millionth, and which joins would spoil an element or turn a card. It also covers which
spellings are one value in a support, adding up a set's gravity, and refusing to do so in a cylindrical
or spherical system.

**Writing and files are only tested.** That covers putting fields into their columns, that no spelling
is shorter than the one that's chosen, and the warnings, apart from that search for LOADs. Tests check
that the two files are in order and hold nothing extra, and that a repeated card is there as many times.
They also check that each deck is read from its own file and each output goes to its own, that each is
replaced whole, even in a crash, and that a full disk changes neither.

Many of these tests draw their inputs at random, and compare the program with a plain model. One draws
decks with all 35 types of card, runs the whole command, and checks every field and row that it writes.
Others draw loads and supports, elements of every shape, points and cards near the axes of curved
systems, and gaps at the tolerance.

## Changing the program
`run` in [src/main.stet](src/main.stet) takes the steps of a join in order, and each module begins by
saying what it's for. A module's own tests are beside it. The tests that run the whole command are in
src/command/, by subject, and those whose names start with `drawn_` compare it with a model on random
decks. The scripts in test/ run the built program on the lander, on large decks and on pipes and links.

To add a type of card, give it a row in [src/card_types.stet](src/card_types.stet), and one in
[src/teams.tests](src/teams.tests) so that the tests draw it. If the program has to look at one of its
fields, name that field's place in [src/places.stet](src/places.stet).
