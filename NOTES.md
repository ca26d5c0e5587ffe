# Notes

## Open questions
- **Should a join be accepted when what it does to a card can't be worked out?** An element with a
  corner that moves is refused if another of its corners can't be placed, as when that point's system
  has three points on one line. So is a card whose curved system can't be worked out, if its point
  moves. Otherwise rules 14 and 15 couldn't be kept.

## Rules that must always hold
1. Every reference leads to the same thing after renumbering.
2. An identifier keeps its number unless it collides or is joined, and two things only end up with
   one number if they're joined.
3. Points are joined only on declared mating faces, however close others may be.
4. Joining never moves a point farther than the tolerance and a millionth of it, and never joins two
   points of one deck.
5. No value loses a digit. One that won't fit a narrow field gets a wide card.
6. The map says what became of every identifier.
7. What can't be joined faithfully is refused, and then no file is changed.
8. Nothing after `ENDDATA` changes which points are joined.
9. Joining never makes a component of a point dependent in two decks' rigid elements.
10. Joining never turns a point's displacement directions by more than one degree.
11. Sets become one only where the options say so, whatever their numbers.
12. A joined set has every force, moment, pressure and support of its parts exactly once, and at most
    one deck's gravity.
13. An RBE3 names the same points after renumbering, with the same weights and components.
14. Joining never collapses a rod, bar, beam, shell or solid, or turns one inside out.
15. Joining never turns a force or a moment by more than one degree.

## Other rules
Reading:
- The cards are Nastran's, in MSC's field order.
- Each deck has to define all that it refers to, so it can't use another's material or property.
- Lines before `BEGIN BULK` and after `ENDDATA`, other than comments, are left out with a warning.
  The joined deck has both lines, without any remarks that were on them, and no case control.
- A `$FACE` line before `BEGIN BULK` declares its face. One after `ENDDATA` is left out unread,
  whatever it holds, and counts in that warning.
- A deck whose `BEGIN BULK` has no `ENDDATA` after it is refused as cut short, ahead of any other
  problem in it. One with neither line, or only `ENDDATA`, is accepted. A `BEGIN BULK` after
  `ENDDATA` is just a line that's left out.
- `INCLUDE` and `PARAM` are refused, like any unknown card.
- Lines end with LF or CR LF. A CR inside a card or a comment is refused, since it could hide a card.
- A continuation follows its card. A named marker has to be on both lines, since `+12` at the end of
  just one could be an exponent that has spilled out of its field.
- A narrow continuation after the first half of a wide row is refused, even if its fields are blank.
  One may follow a whole wide row, and a card may end after half of one.
- Text after a line's last field is refused, unless it's a marker that starts with `+` or `*`.
- A deck with no cards, or that defines an identifier twice, is refused.
- A `$FACE` line has to be UTF-8, up to any remark on it. Other comments needn't be.
- Only the first problem is shown.
- An integer is accepted as a real, except where it would be a reference, as in a CQUAD4's angle, and
  anywhere in an RBE3.
- A real whose power of ten is beyond about ±2,147,483,647 is refused, however it's spelled.
- Superelements and a CBEAM's scalar points are refused.
- An RBE3 has its number, a blank, a reference point and its components, and then one or more groups.
  A group is a real weight, components and one or more points, with any blanks among them. Components
  are any integer. What doesn't fit this layout or the next, such as `THRU`, is refused.
- After its groups, an RBE3 may have `UM`, and then `ALPHA`, each in field 2 of a row and in either
  case. A wide row is two lines. `UM` has one or more pairs of a point and its components, in fields 3
  to 8 of any rows, and a whole pair may be blank. `ALPHA` has a real in field 3, and may in field 4.
  So `ALPHA,,20.` is refused, though an RBE2 may leave its first real blank.
- A PLOAD4 may name any element. The ends of its `THRU` range needn't be elements, but a range with
  no CTRIA3 or CQUAD4 is refused.
- A combination (LOAD or SPCADD) is refused if it has no member, has a combination as a member, or
  shares its set with another card. So is a LOAD's factor with no set after it.
- Decks whose files have one name keep their folders in theirs, as in `legs/model`. White space,
  `:`, `=`, `,` and `$` in a name become `_`.

Numbering:
- Each kind is numbered by itself. Masses and rigid elements count as elements.
- New numbers count up from the highest of their kind in any deck. After 99,999,999 they fill gaps.
- A point or a set that's joined to another no longer collides with anything.
- Identical materials or properties of two decks stay separate.
- Load sets and constraint sets collide like any other identifiers. One whose number changes, even by
  joining, gets a warning, since case control selects it by number.

Joining:
- Faces are paired by `--mate`, and never by sharing a name.
- A face's points that find no partner get a warning. Two faces with no point in common are refused.
- A point that's within the tolerance of two points of the other face is refused.
- Mates chain, so three decks can meet in one point. The earliest deck's coordinates are kept.
- Points whose displacement systems (CD) or permanent constraints (PS) differ are refused. Systems
  are compared by their axes, to 0.00001, and not by their numbers. Cylindrical and spherical ones
  may differ by a turn about their shared z axis.
- Each of the dropped point's three directions has to be within one degree of the kept point's.
  Within 1e-9 of the axis, the angle about it is 0 in the point's own system. Within 1e-9 of a
  sphere's centre, both angles are.
- The same rule on the axis holds for the system of a FORCE, a MOMENT, a CONM2 or a CBUSH. A load of zero
  can't turn. A point that's joined in its own place doesn't move, so its cards aren't looked at.
- A magnitude of an element counts as zero, and so isn't compared, if the element is no thicker there
  than about 1e-14 of its largest coordinate. A change of exactly half is accepted. A CBUSH with only
  one point has no vector.
- The rigid elements are RBE2 and RBE3. An RBE3 makes its reference point's components dependent, or
  if it has `UM`, those of its pairs instead. Being in one of its groups makes nothing dependent.
- Joins that would make a component dependent in rigid elements of two decks are refused, even through
  a chain of mates. Components that don't overlap, a point that's independent in one of the two, and
  an overlap within one deck are accepted.
- Loops of rigid elements are left to the solver.
- The components in a PS, an SPC, an SPC1 or a rigid element are whichever of the digits 1 to 6 are
  written there.
- Distances and angles are binary floats, so a turn of exactly one degree may fall on either side of
  the limit. So may a gap of exactly the tolerance, at coordinates over a billion times as large.

Joining sets:
- `--load` and `--constraint` chain as mates do. Joining a combination is refused, and so is a chain
  that brings two sets of one deck together. A wrong option is reported ahead of any refusal to join.
- A set's gravity is the sum of its GRAV cards' vectors, each times its scale, in basic coordinates.
  MB plays no part. Of joined sets with GRAV cards, only the earliest deck's cards are written, though
  the others' comments are.
- Each other gravity has to be within 0.0001 of the kept one's length of it. That's in binary floats,
  so a difference of exactly the limit may fall on either side.
- A GRAV that has to be compared is refused if its system is cylindrical, spherical or can't be worked
  out, or if it's too large for a float. One that's alone in its joined set isn't looked at.
- A LOAD that has a member with a GRAV is refused if a member with none would gain one, whatever the
  factors are.
- A LOAD that had no GRAV, and gains gravity through two or more members, gets one warning. They may
  act along different axes, so it's accepted. A set that it lists twice is one member.
- Two decks can't hold one component of a joined point at different values in one joined set. SPC1 and
  a blank mean zero. Values are compared exactly, as decimals, so `1`, `1.` and `.1+1` are equal, as
  are `0.` and `-0.`. Equal ones are both written. A difference within one deck is left to its team.
- Supports in different members of an SPCADD aren't compared, and are left to the solver.
- A joined point's component that's dependent in one deck's rigid element and held by another's SPC or
  SPC1 is refused if `--constraint` names that card's set. Otherwise the set gets a warning for each
  such deck, which gives the first such component and counts the other points.

Writing:
- Cards stay in their order, and values keep their spelling if it fits. If not, they first lose
  their exponent letter and padding zeros, so `2.5000000E+02` is a narrow `250.`.
- A value that's too long even for a wide field keeps its digits, on a wide card whose fields are
  separated by commas. Some solvers round such a value, or reject it.
- `THRU` becomes a list of the deck's own points, and a blank property becomes its number.
- A PLOAD4 with `THRU` becomes a card for each of the deck's CTRIA3s and CQUAD4s in the range, by
  ascending old number. Its comments come once, before the first.
- Blanks among a combination's members stay where they are, and so does every field of an RBE3.
- Blanks in an SPC1's or an RBE2's list of points are left out. Those between an RBE2's last point and
  its reals stay.
- Comments are kept, but numbers in them aren't changed. Faces are written anew, renumbered and renamed
  `DECK:FACE`, so that a joined deck can be mated again.
- Both files are written out before either is replaced, so running out of room changes neither. The
  map is replaced first. A crash or a failing disk just then can leave a new map beside the old deck,
  so only trust the pair after an exit with 0.
- A deck that goes to a pipe or to `/dev/stdout` is written before the map.
- An output can't be one of the inputs, or the other output. If that only shows once the file exists,
  as with a link to a new file, the file holds the deck and the run exits with 3.
- Two names of one pipe are one output, except that `/dev/stdout` and `/dev/stderr` may share a pipe.
