# Reviews

## 2027-01-08, at a4c5951
One bug, which needs a joined point very near the axis of a curved system. I found none in RBE3.

### What I tried
- 3,000 drawn joins of three decks with RBE3s, against a model of my own: mixed field widths, blanks,
  `UM`, `ALPHA`, long weights, points numbered like components, and chained mates. All agreed.
- 15,000 damaged copies of the lander, with odd numbers, words and separators. None panicked, and
  each deck that was written read back with the same cards.
- One deck inside another, decks cut short, a joined deck piped back in, odd file names and
  tolerances, and outputs to `>>`, a full device, a folder and an input. A failed run changed no file.
- Size: faces of 490,000 points took 9 s, 20,000 mates 6 s, and 1,000 small decks 3 s.

No solver was run. What a card means to one is from my knowledge of Nastran.

### Bug: joining can reverse a force that's given in a cylindrical system
a.bdf:

    $FACE f 1
    GRID,1,,-4.-5,0.,0.

b.bdf:

    $FACE f 1
    CORD2C,1,,0.,0.,0.,0.,0.,1.
    ,1.,0.,0.
    GRID,1,,4.-5,0.,0.
    FORCE,1,1,1,100.,1.,0.,0.

Run `deckjoin a.bdf b.bdf --mate a:f=b:f --out out.bdf --map map.csv`.

- **The right answer** is a refusal, by rule 7 of NOTES.md: what can't be joined faithfully is refused.
  The force is radial at its point, so b's team meant 100 along +x, and at a's point it's along -x.
  Rule 10 only names displacement directions, but the harm is the same, and these two points are
  refused when that system is their CD.
- **The program** exits with 0 and no warning, and writes the same FORCE on a's point.
- It does the same with a MOMENT, a CONM2's offset and a CBUSH's CID in that system. It also accepts
  b's point on the axis itself with a's at `0.,2.-5,0.`, which turns the force by 90 degrees.

### For the owner to decide
I ran each of these. The first seven exit with 0, and only the third gets a warning.
1. **Should a value that runs into the next field be caught?** A CONM2's narrow `412.3456789` is a mass
   of 412.3456 at an offset of 789. A tab after a full field, as in `1234.567<TAB>1.`, skips a field,
   and so turned a force from x to y.
2. **Should a deck with no `BEGIN BULK` be checked for being cut short?** One that ends in
   `RBE3,1,,1,123,1.,123,2,3,+` has lost its last points, and one that ends in `CONM2,1,1,,41`, with no
   line break, has lost digits.
3. **Should cards outside `BEGIN BULK` and `ENDDATA` be refused?** When decks are pasted into one file,
   all but one are left out. The warning counts lines, and reads the same as for case control.
4. **Should an RBE3's slips be caught where they can be?** Components of `0` and `-789` are accepted.
   In `RBE3,1,,1,123,1.,,2,3`, whose components were left out, point 2 is taken for them and keeps its
   old number. A later group with an integer weight, `2,3,4`, is read as three more points if the deck
   has them, so its components are renumbered.
5. **Should a face that's nearly declared get a warning?** `$face f 2` after `$FACE f 1` is a plain
   comment. If both decks have that slip, point 2 isn't joined, and isn't reported as having no partner.
6. **Should a loop of rigid elements that joining makes get a warning?** One deck's RBE2 made point 2
   follow point 1, and the other's RBE3 made 1 follow 2. It's left to the solver.
7. **Should a `$FACE` line's remark be kept?** `$FACE f 1 $ bolt A` loses "bolt A", though NOTES.md
   says that comments are kept.
8. **Should a fault in splitting a line name the card?** `RBE3,1,,1,123,1.,123,2,3,4`, with one point
   too many for its line, is refused with the file and the line. The ticket asks for "RBE3" as well.
9. **Will anyone join thousands of load sets that have gravity?** On two million cards, one such pair
   took 7 s, 500 took 15 s and 2,000 took 39 s.

Conflicting supports in different members of an SPCADD also pass with no warning, as the ticket settled.
