# Reviews
The bugs below have since been fixed, and the owner has settled the questions as the program answers them.

## 2027-01-08, at a4c5951
One bug, which needs a joined point very near the axis of a curved system. I found none in RBE3.

### What I tried
- 3,000 drawn joins of three decks with RBE3s, against a model of my own: mixed field widths, blanks,
  `UM`, `ALPHA`, long weights, points numbered like components, and chained mates. All agreed.
- 15,000 damaged copies of the lander, with odd numbers, words and separators. None panicked, and
  each deck that was written read back with the same cards.
- One deck inside another, decks cut short, a joined deck piped back in, odd file names and
  tolerances, and outputs to `>>`, a full device, a folder and an input. A failed run changed no file.
- Size: faces of 490,000 points took 9 s, 20,000 mates 6 s, and 1,000 small decks 3 s.

No solver was run. What a card means to one is from my knowledge of Nastran.

### Bug: joining can reverse a force that's given in a cylindrical system
a.bdf:

    $FACE f 1
    GRID,1,,-4.-5,0.,0.

b.bdf:

    $FACE f 1
    CORD2C,1,,0.,0.,0.,0.,0.,1.
    ,1.,0.,0.
    GRID,1,,4.-5,0.,0.
    FORCE,1,1,1,100.,1.,0.,0.

Run `deckjoin a.bdf b.bdf --mate a:f=b:f --out out.bdf --map map.csv`.

- **The right answer** is a refusal, by rule 7 of NOTES.md: what can't be joined faithfully is refused.
  The force is radial at its point, so b's team meant 100 along +x, and at a's point it's along -x.
  Rule 10 only names displacement directions, but the harm is the same, and these two points are
  refused when that system is their CD.
- **The program** exits with 0 and no warning, and writes the same FORCE on a's point.
- It does the same with a MOMENT, a CONM2's offset and a CBUSH's CID in that system. It also accepts
  b's point on the axis itself with a's at `0.,2.-5,0.`, which turns the force by 90 degrees.

### For the owner to decide
I ran each of these. The first seven exit with 0, and only the third gets a warning.
1. **Should a value that runs into the next field be caught?** A CONM2's narrow `412.3456789` is a mass
   of 412.3456 at an offset of 789. A tab after a full field, as in `1234.567<TAB>1.`, skips a field,
   and so turned a force from x to y.
2. **Should a deck with no `BEGIN BULK` be checked for being cut short?** One that ends in
   `RBE3,1,,1,123,1.,123,2,3,+` has lost its last points, and one that ends in `CONM2,1,1,,41`, with no
   line break, has lost digits.
3. **Should cards outside `BEGIN BULK` and `ENDDATA` be refused?** When decks are pasted into one file,
   all but one are left out. The warning counts lines, and reads the same as for case control.
4. **Should an RBE3's slips be caught where they can be?** Components of `0` and `-789` are accepted.
   In `RBE3,1,,1,123,1.,,2,3`, whose components were left out, point 2 is taken for them and keeps its
   old number. A later group with an integer weight, `2,3,4`, is read as three more points if the deck
   has them, so its components are renumbered.
5. **Should a face that's nearly declared get a warning?** `$face f 2` after `$FACE f 1` is a plain
   comment. If both decks have that slip, point 2 isn't joined, and isn't reported as having no partner.
6. **Should a loop of rigid elements that joining makes get a warning?** One deck's RBE2 made point 2
   follow point 1, and the other's RBE3 made 1 follow 2. It's left to the solver.
7. **Should a `$FACE` line's remark be kept?** `$FACE f 1 $ bolt A` loses "bolt A", though NOTES.md
   says that comments are kept.
8. **Should a fault in splitting a line name the card?** `RBE3,1,,1,123,1.,123,2,3,4`, with one point
   too many for its line, is refused with the file and the line. The ticket asks for "RBE3" as well.
9. **Will anyone join thousands of load sets that have gravity?** On two million cards, one such pair
   took 7 s, 500 took 15 s and 2,000 took 39 s.

Conflicting supports in different members of an SPCADD also pass with no warning, as the ticket settled.

## 2027-01-08, second review, at 633fca3
Three bugs: a wrong model with no warning, a slow join, and a pipe that's refused. The code is the
same as in the review above, so its bug and its questions are still open.

### What I tried
- 3,000 drawn models of three decks, built from a known answer. Their points and gravities were in
  nested rectangular, cylindrical and spherical systems, with shuffled cards, every spelling of an
  exponent, and numbers up to 99,999,999. The 606 with one gravity off by 0.1% were refused. The rest
  were joined at once, and again in two stages, and every card and joined point was right.
- What joining does to the elements at a point, and cards that a solver might read another way.
- About 70 ways of naming the files, with links, pipes and descriptors. Also signals during a run,
  which left no mixed pair and no stray file, and two runs at once.
- Size: many small decks on one large face, and many load sets with a PLOAD4 range.

No solver was run. What a card means to one is from my knowledge of Nastran.

### Bug 1: joining can turn a short element, collapse it, or turn it inside out
These are in millimetres. b's bolt is a bush 0.2 long, with one end on the face.

a.bdf:

    $FACE f 1
    GRID,1,,.2,.3,0.

b.bdf:

    $FACE f 1
    GRID,1,,0.,0.,0.
    GRID,2,,.2,0.,0.
    CBUSH,1,1,1,2,0.,0.,1.
    PBUSH,1,K,1.+6,10.,10.

Run `deckjoin a.bdf b.bdf --mate a:f=b:f --tolerance 0.5 --out out.bdf --map map.csv`.

- **The right answer** is a refusal, by rule 7 of NOTES.md, or at the least a warning. A CBUSH with no
  CID has its first axis from one point to the other, so b's team made it stiff along x. A turn of
  over one degree in a point's displacement directions is refused, and this does the same harm.
- **The program** exits with 0 and no warning. The bush now runs along -y, so it has a stiffness of 10
  along x, where it had 1,000,000. With b.bdf given first, it stays along x.
- With that tolerance it also wrote a CBAR of length 0, which had been 0.25, and a CTETRA 0.2 thick
  with its tip moved through its base. At the default tolerance, a gap of `9.-5` turned a bush of
  length `2.-4` by 24 degrees.
- It needs an element that's not much longer than the gap, but no curved system.

### Bug 2: mating many small decks to one large face takes minutes
This puts 150 boxes on a panel of 490,000 points:

    awk 'BEGIN { print "$FACE top 1 THRU 490000"
      for (i = 0; i < 490000; i++) printf "GRID,%d,,%d.,%d.,0.\n", i + 1, i % 700, i / 700 }' > deck.bdf
    for k in $(seq 150); do printf '$FACE foot 1\nGRID,1,,%d.,0.,0.\n' $k > box$k.bdf; done
    deckjoin deck.bdf box*.bdf --out out.bdf --map map.csv \
      $(for k in $(seq 150); do echo --mate box$k:foot=deck:top; done)

- **The right answer** takes a few seconds. With just one of those mates the run takes 2.4 s. With all
  150, and a small face on the panel for each box, it takes 1.7 s and writes the same cards and map.
- **The program** takes 118 s, at the default tolerance. With each mate written the other way round it
  takes 50 s. The answer is right. 100 boxes on 250,000 points took 41 s, against 0.9 s.

### Bug 3: an output can't go to a shell's `>(…)` pipe
With any sound deck, run `deckjoin a.bdf --out >(gzip > out.gz) --map map.csv` in bash.

- **The right answer** is both outputs and an exit with 0. NOTES.md says that a deck may go to a pipe,
  and a named pipe, `/dev/stdout` and an input from `<(…)` all work. So does `cp a.bdf >(wc -c)`.
- **The program** exits with 2, saying `/dev/fd/63: access is denied`, and writes nothing. `--map` does
  the same, and `/dev/fd/1` gets that message when it's a pipe.

### For the owner to decide
I ran each of these. All exit with 0 and no warning. The numbers go on from the list above.

10. **Should a LOAD that gains gravity through one member get a warning if it scales it?** b's
    `LOAD,10,1.,25.,1` scaled a force by 25. With its set 1 joined to one that has a GRAV, it also
    puts 25 times that gravity on the whole model.
11. **Should something that two teams both modeled get a warning?** When both decks have the same CROD
    between two joined points, and the same CONM2 on one, the stiffness and the mass are doubled.
12. **Should a PLOAD4's range that includes solids get a warning?** `PLOAD4,1,1,5.,,,,THRU,2`, over a
    CTRIA3 and a CTETRA, becomes one card for the CTRIA3. NOTES.md says so, but the run doesn't.
13. **Should two runs at once be kept from writing the same outputs?** In 22 of 100 tries, both exited
    with 0 and left one run's deck beside the other's map. NOTES.md says to trust the pair after a 0.
14. **Will anyone have hundreds of load sets with a PLOAD4 range?** A 6 MB deck of 100,000 shells with
    100 such cards took 21 s and 6.9 GB, and became 298 MB, though nothing was renumbered. With 25 it
    took 1.8 GB.
15. **Should an indented card after a PBAR be refused?** `<TAB>CONM2<TAB>5<TAB>1<TAB><TAB>100.` is
    taken for more of the PBAR's values, so that mass isn't in the map, and its point isn't renumbered.
    A solver would take it for a continuation too, and probably reject it.
