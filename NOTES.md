# Notes

## Open questions
- **Which dialect?** SPEC.md names none. The cards are Nastran's, in MSC's field order.
- **How is a mating face named?** By a comment in its deck, `$FACE name points…`, so that the deck
  stays valid for a solver. Faces are paired on the command line, and never by sharing a name.
- **Must every point of a face find a partner?** No, since a small foot may stand on a large panel.
  Points that are left over get a warning. Two faces with no point in common are refused.
- **May a deck use another deck's material or property?** No. Each deck has to define all that it
  refers to, or the number could lead to whatever another team happened to give it.
- **Are load sets or constraint sets with one number meant to be one set?** They're taken to
  collide, like any other identifiers, so the later deck's set gets a new number.
- **What of a value that's too long even for a wide field?** It keeps its digits, on a wide card
  whose fields are separated by commas. Some solvers round such a value, or reject it.

## Rules that must always hold
1. Every reference leads to the same thing after renumbering.
2. An identifier keeps its number unless it collides, and no two things end up with one number.
3. Points are joined only on declared mating faces, however close others may be.
4. Joining never moves a point farther than the tolerance, and never joins two points of one deck.
5. No value loses a digit. One that won't fit a narrow field gets a wide card.
6. The map says what became of every identifier.
7. What can't be joined faithfully is refused, and then no file is changed.
