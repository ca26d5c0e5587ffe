# Notes

## Rules that must always hold
1. Every reference leads to the same thing after renumbering. So an RBE3 names the same points, and
   keeps its weights and components.
2. An identifier keeps its number unless it collides or is joined, and two things only end up with
   one number if they're joined. Sets are joined only where the options say so, whatever their numbers.
3. Points are joined only on declared mating faces, however close others may be. Nothing after
   `ENDDATA` changes which they are.
4. Joining never moves a point farther than the tolerance and a millionth of it, and never joins two
   points of one deck.
5. Joining never turns a point's displacement directions, a force or a moment by more than one degree.
6. Joining never collapses a rod, bar, beam, shell or solid, or turns one inside out.
7. If a card's point moves, and what that does to the card can't be worked out, the join is refused.
   That's so if another of an element's corners can't be placed, or if a card's curved system can't be.
8. Joining never makes a component of a point dependent in two decks' rigid elements.
9. A joined set has every force, moment, pressure and support of its parts exactly once, and at most
   one deck's gravity.
10. No value loses a digit. One that won't fit a narrow field gets a wide card.
11. The map says what became of every identifier.
12. What can't be joined faithfully is refused, and then no file is changed.

## Other rules
These are the ones that neither SPEC.md nor README.md gives.

Reading lines:
- Lines before `BEGIN BULK` and after `ENDDATA`, other than comments, are left out with a warning.
  A `$FACE` line before `BEGIN BULK` declares its face. One after `ENDDATA` is left out unread,
  whatever it holds, and counts in that warning.
- A deck whose `BEGIN BULK` has no `ENDDATA` after it is refused as cut short, ahead of any other
  problem in it. One with neither line, or only `ENDDATA`, is accepted. A `BEGIN BULK` after
  `ENDDATA` is just a line that's left out.
- Lines end with LF or CR LF. A CR inside a card or a comment is refused, since it could hide a card.
- A continuation follows its card. A named marker has to be on both lines, since `+12` at the end of
  just one could be an exponent that has spilled out of its field.
- A narrow continuation after the first half of a wide row is refused, even if its fields are blank.
  One may follow a whole wide row, and a card may end after half of one.
- Text after a line's last field is refused, unless it's a marker that starts with `+` or `*`.
- A `$FACE` line has to be UTF-8, up to any remark on it. Other comments needn't be.
- Only the first problem is shown.

Reading cards:
- The cards are Nastran's, in MSC's field order. Superelements and a CBEAM's scalar points are refused.
- A deck with no cards, or that defines an identifier twice, is refused.
- An integer isn't accepted as a real where it would be a reference, as in a CQUAD4's angle, or
  anywhere in an RBE3.
- A real whose power of ten is beyond about ±2,147,483,647 is refused, however it's spelled.
- The components in a PS, an SPC, an SPC1 or a rigid element are whichever of the digits 1 to 6 are
  written there.
- An RBE3 has its number, a blank, a reference point and its components, and then one or more groups.
  A group is a real weight, components and one or more points, with any blanks among them. Components
  are any integer. What doesn't fit this layout or the next, such as `THRU`, is refused.
- After its groups, an RBE3 may have `UM`, and then `ALPHA`, each in field 2 of a row and in either
  case. A wide row is two lines. `UM` has one or more pairs of a point and its components, in fields 3
  to 8 of any rows, and a whole pair may be blank. `ALPHA` has a real in field 3, and may in field 4.
  So `ALPHA,,20.` is refused, though an RBE2 may leave its first real blank.
- A PLOAD4 may name any element. The ends of its `THRU` range needn't be elements, but a range with
  no CTRIA3 or CQUAD4 is refused.
- A combination (LOAD or SPCADD) is refused if it has no member, has a combination as a member, or
  shares its set with another card. So is a LOAD's factor with no set after it.
- Decks whose files have one name keep their folders in theirs, as in `legs/model`. White space,
  `:`, `=`, `,` and `$` in a name become `_`.

Numbering:
- New numbers count up from the highest of their kind in any deck. After 99,999,999 they fill gaps.
- A point or a set that's joined to another no longer collides with anything.

Joining points:
- A face's points that find no partner get a warning. A point that's within the tolerance of two
  points of the other face is refused.
- Displacement systems (CD) are compared by their axes, to 0.00001, and not by their numbers.
  Cylindrical and spherical ones may differ by a turn about their shared z axis.
- Each of the dropped point's three directions has to be within one degree of the kept point's.
- Within 1e-9 of a curved system's axis, the angle about it is 0 in that system. Within 1e-9 of a
  sphere's centre, both angles are. That holds for a point's CD, and for the system of a FORCE, a
  MOMENT, a CONM2 or a CBUSH.
- A point that's joined in its own place doesn't move, so its cards aren't looked at. A load of zero
  can't turn, and a CBUSH with only one point has no vector.
- A magnitude of an element counts as zero if the element is no thicker there than about 1e-14 of its
  largest coordinate. A change of exactly half is accepted.
- Two decks' rigid elements clash even through a chain of mates. Components that don't overlap, a
  point that's independent in one of the two, and an overlap within one deck are accepted.
- Distances and angles are binary floats, so a turn of exactly one degree may fall on either side of
  the limit. So may a gap of exactly the tolerance, at coordinates over a billion times as large.

Joining sets:
- A wrong option is reported ahead of any refusal to join.
- A set's gravity is the sum of its GRAV cards' vectors, each times its scale, in basic coordinates.
  MB plays no part. The comments of a GRAV that's left out are still written.
- Each gravity that's left out has to be within 0.0001 of the kept one's length of it. That's in binary
  floats, so a difference of exactly the limit may fall on either side.
- A GRAV that has to be compared is refused if its system is cylindrical, spherical or can't be worked
  out, or if it's too large for a float. One that's alone in its joined set isn't looked at.
- A LOAD gains gravity through a member that had no GRAV and is joined to a set with one, whatever the
  factors are. A set that it lists twice is one member, and a LOAD gets at most one warning.
- A support's value is zero in an SPC1, or if it's blank. Values are compared exactly, as decimals, so
  `1`, `1.` and `.1+1` are equal, as are `0.` and `-0.`. Equal ones are both written. A difference
  within one deck is left to its team.
- A set that holds what's dependent in other decks gets one warning for each of those decks, which
  gives the first such component and counts the other points.

Writing:
- The joined deck has `BEGIN BULK` and `ENDDATA`, without any remarks that were on them.
- Cards stay in their order. A value that doesn't fit as it's spelled first loses its exponent letter
  and padding zeros, so `2.5000000E+02` is a narrow `250.`.
- A value that's too long even for a wide field keeps its digits, on a wide card whose fields are
  separated by commas. Some solvers round such a value, or reject it.
- `THRU` becomes a list of the deck's own points, and a blank property becomes its number.
- A PLOAD4 with `THRU` becomes a card for each of the deck's CTRIA3s and CQUAD4s in the range, by
  ascending old number. Its comments come once, before the first.
- Blanks in an SPC1's or an RBE2's list of points are left out. Those between an RBE2's last point and
  its reals stay, as do those among a combination's members or in an RBE3.
- Comments are kept, but numbers in them aren't changed. Faces are written anew, renumbered and renamed
  `DECK:FACE`, so that a joined deck can be mated again.
- Both files are written out before either is replaced, so running out of room changes neither. The
  map is replaced first. A crash or a failing disk just then can leave a new map beside the old deck,
  so only trust the pair after an exit with 0.
- A deck that goes to a pipe or to `/dev/stdout` is written before the map.
- An output can't be one of the inputs, or the other output. If that only shows once the file exists,
  as with a link to a new file, the file holds the deck and the run exits with 3.
- Two names of one pipe are one output, except that `/dev/stdout` and `/dev/stderr` may share a pipe.
