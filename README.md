# deckjoin

Joins structural models from different teams, written as Nastran bulk data cards. It renumbers only
the identifiers that collide, joins coincident points on the faces that you mate, and writes one
deck and a renumbering map.

    stet build -o tmp/deckjoin
    tmp/deckjoin examples/deck.bdf examples/legs.bdf examples/tanks.bdf \
      --mate deck:corners=legs:tops --mate deck:middle=tanks:mount \
      --out tmp/lander.bdf --map tmp/lander.csv

That writes the same as [test/lander.bdf](test/lander.bdf) and [test/lander.csv](test/lander.csv).

## Using it
- **Decks** are named after their files, so `examples/legs.bdf` is `legs`. Where numbers collide or
  points are joined, the deck that's given first keeps its own.
- **A face** is declared by a comment in its deck, such as `$FACE tops 1 2 10 THRU 20`. Several
  lines may add to one face.
- **`--mate DECK:FACE=DECK:FACE`** joins the points of two faces that are within `--tolerance` of
  each other in basic coordinates. That's 0.0001 by default, in the decks' units, which have to agree.
- **The map** is CSV, with a row for every identifier. In `legs,point,1,9,joined,deck,9`, point 1 of
  `legs` is now point 9, because it was joined to point 9 of `deck`. Others are `kept` or `renumbered`.
- **Fields** may be narrow (8 characters), wide (16) or separated by commas, and cards may be
  continued. `1.5E-3`, `1.5D-3` and `1.5-3` are one number.
- **It exits** with 0 if both files were written, 1 if it refuses the decks, 2 for a wrong argument
  or a file that it can't read, and 3 if it can't write.

Any card that isn't in this table is refused, since it might hold a reference that would go stale.
To add a type, give it a row in [src/card_types.stet](src/card_types.stet).

| Kind in the map | Cards |
|-|-|
| point | GRID |
| frame | CORD2R, CORD2C, CORD2S |
| element | CROD, CBAR, CBEAM, CBUSH, CTRIA3, CQUAD4, CTETRA, CPENTA, CHEXA, CONM2, RBE2 |
| property | PROD, PBAR, PBARL, PBEAM, PBEAML, PBUSH, PSHELL, PCOMP, PSOLID |
| material | MAT1, MAT8 |
| constraint | SPC, SPC1 |
| load | FORCE, MOMENT, GRAV |

[NOTES.md](NOTES.md) has the finer rules. The model is held in memory: three million cards took
about 11 seconds and 2.6 GB.

## How far it's checked
**Proved:**
- Once a card's references are found, each is to something in its own deck, and is rewritten to the
  number that its target gets. Renumbering changes no other field.
- Two things get one number only if they were joined. Anything that wasn't joined keeps its number,
  unless something else had the same one and has kept it.
- Every joined point is on a face that a mate names. The point that takes its place is from an
  earlier deck, and isn't itself left out.
- The width that's chosen for a card holds each of its fields, and a field is either as it was
  written or its number respelled. It's only tested that respelling keeps the value.

**Checked on every run:** no point moves farther than the tolerance, no two points of one deck become
one, and joined points agree on their displacement directions and permanent constraints.

**Only tested:** reading and writing lines, which fields are references, the arithmetic of coordinate
systems, finding every coincident pair and linking no others, the map, and that a refusal changes no
file. One test follows every reference through the whole command, on generated decks. No solver has
read the output, and the card layouts haven't been compared with a solver's manual.
