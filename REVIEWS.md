# Reviews

Each review describes the commit that it names. The second review's three bugs, and its first two points
for the owner, have since been fixed. README.md gives the other points as limits.

## 2027-01-09, second review, at e67d1ed

**Three bugs, all in the controls.** None was found in the rules. The review before this one is below.

### Bugs, worst first

1. **On a phone, scrolling the page can change her answer.**
   - *Input:* a touch screen of 390 × 664, with nothing saved. In round 1, "Leaves lanceolate.", set
     the leaf to 24% wide and widest at 28%. The last four sliders are out of sight, so swipe straight
     up to scroll, starting on the track of "Leaf width", 70% of the way along. Press Check.
   - *Right:* the page scrolls, and the leaf is accepted. She shaped it within the stated ranges, and
     README.md says that her answers are noted as she gave them.
   - *Seen:* the page scrolls, and the leaf is also redrawn 73% wide. Check says "That doesn't fit the
     description", the use is saved, and "Your meanings" has lanceolate as "used for ovate". It's the
     same at 412 × 780, and a swipe from "Edge cuts" moves that dial.
   - This was Chromium's emulated touch, and not a real phone. A bare slider does the same there.
2. **In high-contrast mode, a naming round doesn't show which word she has chosen.**
   - *Input:* turn on forced colours, as Windows' contrast themes do (emulated here, both light and
     dark). In a naming round that asks for the shape, click *elliptic*, and then *lanceolate*.
   - *Right:* the chosen word stands out, so that she can see her answer before it's marked and noted.
   - *Seen:* no word looks chosen, and the two screenshots are the same to the byte. After Check, the
     gauges have a pin but no track or band. In the dark theme, the word that's selected on "Your
     meanings" is black on dark brown.
3. **A double click on "Next sprig" can shape the next round's leaf.**
   - *Input:* a window of 1280 × 800, and the notebook `{"usages":[],"rounds_done":14}`. In round 15,
     press "I don't know", and then double-click the middle of "Next sprig", 120 ms apart.
   - *Right:* round 16 opens untouched, as it does when the second click lands on a button or a word.
     README.md says that a feature that she left as it began isn't noted.
   - *Seen:* in 29 of 60 tries, the second click landed on the "Tip" slider and set it to 87°. With
     "Edges lobed; tips truncate.", Check was then enabled, and it saved *truncate* as used for an
     acute tip that she never shaped. It does no harm if she goes on to set the tip herself.

### For the owner to decide

These keep to README.md's rules, but could hurt a learner.

1. **A narrow elliptic leaf that she's asked to name can look oblanceolate.** After *linear* is used
   at 17% wide and widest at 54%, the sprig "between" is that leaf, with a blunt tip and a long wedge
   of a base. A quarter of the way up it has 65% of its full width, and three quarters up it has 88%.
   An oblanceolate leaf that's widest at 60%, with a 78° tip, has 58% and 88%. A hard elliptic leaf
   with a blunt tip can have 67% and 88%. The widest point is where it should be, but is hard to see.
2. **A shaping round can start at her own wrong meaning, and then won't take it.** "Leaves alternate."
   can start with opposite leaves. Someone who has those two swapped can't press Check, even after
   moving the slider away and back. She has to pass, or give an answer that she doesn't believe.
3. **Copying the answer clears a mistake.** With *lanceolate* used at 23% and 62% wide, "Try one in
   between" shows a leaf 50% wide. Press "I don't know" to be told its name, and try again: it's the
   same leaf. Naming it gives "agrees so far".
4. **Rounds "between" can push her right uses off the map.** Use *lanceolate* at 18%, 20%, 23%, 28% and
   62% wide, and then for five sprigs "between" in a row. Her meaning hasn't changed, but the notebook
   now has it from 38% to 50%, wholly outside the word, and "stretched into ovate" has become "used
   for ovate". One right answer then leaves "no evidence yet".

### What was tried

All of it was on the site that `stet release` writes, served from a subfolder to Chromium.

- 1,000 rounds by four learners who err, often at a border, against a separate model of README.md's
  rules. Every mark, saved use, cleared use, finding and tick agreed.
- Leaving the page and coming back, with and without the browser's page cache, and after another tab
  had started afresh. Storage blocked. Opening the page as a file, which it says it can't do.
- Phones on their side, short windows, 24 px text, the key in print, and arrow keys along the tabs.
- 32 sprigs "between", by eye. The tests that can run as JavaScript, by `stet test --js`.

## 2027-01-09, at e9f2c42

**No bug found.**

### What was tried

- In Chromium, 270 rounds as a learner who errs, skips and reloads, checking each round's kind, its
  hard words and the names that were saved. Every plant drawn hard, by eye. A phone's screen, dark
  mode, and the ring by finger and by mouse.
- Double clicks on leads, "Next sprig" and "Key out a sprig", a double tap, and Enter held down.
  Lanceolate's borders from both sides. Full storage, a notebook cut short, "Start afresh" cancelled,
  and "Start afresh" in a second tab.
- Every pair of a feature's words swapped, for 100 rounds on 10 seeds. Each swap was reported, and
  no other word was faulted. Nine stretches, with 100 simulated learners each.
- The edge's close-up on 3,600 toothed or lobed specimens, hard or not. The outlines of 10,000 random
  sprigs.

### For the owner to decide

These keep to README.md's rules, but could hurt a learner. The simulated learners keep one stretch
for 100 rounds, even after they're told, and have every other word right.

1. **A word that's still stretched can go back to "agrees so far".** In round 1, shape *lanceolate*
   37% wide and widest at 27%. "Try one in between" shows a leaf 29% wide, which is lanceolate by her
   meaning too. Calling it that gives "agrees so far". Of 100 learners who shape a word anywhere in
   their own stretch:

   | Her meaning | Never told | Told, but it "agrees so far" at round 100 |
   |-|-|-|
   | *acute* up to 102° | 16 | 60 |
   | *orbicular* from 70% wide | 41 | 29 |
   | *lanceolate* up to 45% wide | 16 | 26 |
   | *orbicular* from 62% wide | 2 | 2 |

2. **A stretch that stops short of the hard setting never shows in naming.** If those learners shape
   the word rightly, and stretch it only when naming, none of the first three kinds is ever told, and
   14 of the fourth aren't. *Lanceolate* up to 45% is 12 points out, which is three times the margin.
3. **Hard sprigs hide one stretch that usual ones found.** While *ovate* or *obovate* agrees, a naming
   round that asks about it always draws it 46% wide, and never broad. Take learners who shape
   rightly, but name any leaf from 75% wide *orbicular*, wherever it's widest. Of 100, 13 are never
   told, against 1 with hard sprigs left out.
4. **Some plain misuses get no sprig that tests them.** With *orbicular* used at 74% wide, the sprig
   "between" is 88% wide, so her own meaning gives the right answer. With *lanceolate* used at 23% wide
   and widest at 62%, the sprig is elliptic. After one right answer, each word is still faulted and
   has no "Try one in between", so she can only wait for it to come up again.
5. **A leaf that she shapes can be marked as one word and look like another.** By the tests' own
   measures of the close-ups:
   - 85% wide, widest at 80%, cuts of 24% and tooth shape 88 is *serrate*, and measures as crenate.
     Cut-leaf banksia's description asks for an obovate, serrate leaf.
   - 100% wide, widest at 20%, with a 10° tip and cuts of 27% is *lobed*, and its cuts measure 23%.
   - 85% wide and widest at 80% with a 34° tip is *acuminate*, and measures 53°.
