# Reviews

## 2027-01-09, at e9f2c42

**No bug found.**

### What was tried

- In Chromium, 270 rounds as a learner who errs, skips and reloads, checking each round's kind, its
  hard words and the names that were saved. Every plant drawn hard, by eye. A phone's screen, dark
  mode, and the ring by finger and by mouse.
- Double clicks on leads, "Next sprig" and "Key out a sprig", a double tap, and Enter held down.
  Lanceolate's borders from both sides. Full storage, a notebook cut short, "Start afresh" cancelled,
  and "Start afresh" in a second tab.
- Every pair of a feature's words swapped, for 100 rounds on 10 seeds. Each swap was reported, and
  no other word was faulted. Nine stretches, with 100 simulated learners each.
- The edge's close-up on 3,600 toothed or lobed specimens, hard or not. The outlines of 10,000 random
  sprigs.

### For the owner to decide

These keep to README.md's rules, but could hurt a learner. The simulated learners keep one stretch
for 100 rounds, even after they're told, and have every other word right.

1. **A word that's still stretched can go back to "agrees so far".** In round 1, shape *lanceolate*
   37% wide and widest at 27%. "Try one in between" shows a leaf 29% wide, which is lanceolate by her
   meaning too. Calling it that gives "agrees so far". Of 100 learners who shape a word anywhere in
   their own stretch:

   | Her meaning | Never told | Told, but it "agrees so far" at round 100 |
   |-|-|-|
   | *acute* up to 102° | 16 | 60 |
   | *orbicular* from 70% wide | 41 | 29 |
   | *lanceolate* up to 45% wide | 16 | 26 |
   | *orbicular* from 62% wide | 2 | 2 |

2. **A stretch that stops short of the hard setting never shows in naming.** If those learners shape
   the word rightly, and stretch it only when naming, none of the first three kinds is ever told, and
   14 of the fourth aren't. *Lanceolate* up to 45% is 12 points out, which is three times the margin.
3. **Hard sprigs hide one stretch that usual ones found.** While *ovate* or *obovate* agrees, a naming
   round that asks about it always draws it 46% wide, and never broad. Take learners who shape
   rightly, but name any leaf from 75% wide *orbicular*, wherever it's widest. Of 100, 13 are never
   told, against 1 with hard sprigs left out.
4. **Some plain misuses get no sprig that tests them.** With *orbicular* used at 74% wide, the sprig
   "between" is 88% wide, so her own meaning gives the right answer. With *lanceolate* used at 23% wide
   and widest at 62%, the sprig is elliptic. After one right answer, each word is still faulted and
   has no "Try one in between", so she can only wait for it to come up again.
5. **A leaf that she shapes can be marked as one word and look like another.** By the tests' own
   measures of the close-ups:
   - 85% wide, widest at 80%, cuts of 24% and tooth shape 88 is *serrate*, and measures as crenate.
     Cut-leaf banksia's description asks for an obovate, serrate leaf.
   - 100% wide, widest at 20%, with a 10° tip and cuts of 27% is *lobed*, and its cuts measure 23%.
   - 85% wide and widest at 80% with a 34° tip is *acuminate*, and measures 53°.
