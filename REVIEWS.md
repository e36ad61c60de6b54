# Reviews

Bugs 1, 2, 4, 5 and 6 below have since been fixed, and bug 3 is open. Of the points for the owner, 8 is now called a rush, and the long delays of 1 are now mostly called off the click.

## 2027-01-08, of 74b8fc6

Two bugs, both in the verdict on a round's timing. None was found in taking a round back.

### What was tried

- **The rules,** on the starter dances, 3+3+2 and 3+2, with every length of silence: one stray or extra tap anywhere, every pair of missed taps, ten habits in any three silent bars, those habits with each tap missed in turn, regroupings, a wobbly hand, and steady offsets. 6,000 rounds of ragged taps, in meters drawn at random, all got a verdict and the charts' figures without a panic.
- **The page,** in the simulated browser: taking back after a half-played round, after a sat-out one, after Remove and Undo, with full storage, and while another tab plays; changing the part or the tempo and changing it back; and damaged saves.
- **The built site,** in headless Chromium with its real speaker: a warm-up, five rounds each taken back, stopping before the sound starts, a reload while it plays, and a 320 px screen. Nothing was tried by ear, or on a real phone.

Unless it says otherwise, a case is the starter Račenica (2+2+3, an eighth of 200 ms) at 100% with 1-bar silences, after a warm-up that measured 0 ms. Taps are exact, but for what's said.

### Bugs

**1. The right rhythm, an eighth or more off the click, is called a rhythm fault.**

- **Input:** play every tap of a round late by the same amount, as after changing to wireless headphones since the warm-up. Every gap between the taps is exactly the band's.
- **Right answer:** "Behind the click", no help, and the advice to warm up again, which is what 150 ms gets. README.md's table says so of "the right rhythm, evenly off the click", and Limits makes no exception. The warm-up accepts delays of up to 549 ms, so these are ordinary ones.
- **What it did:** it never suggested a warm-up, and said:

  | Late by | Verdict | Next round |
  |-|-|-|
  | 200 ms | "Long beat evened out", which "lasted 2.0 eighths" | Ticks out beat 3 |
  | 250 ms | "Unsteady" | 90% |
  | 250 ms, with 2-bar silences | "Regrouped as 3+2+2" | Ticks out every beat |
  | 320 ms | "Regrouped as 3+2+2", and "280 ms ahead of the band" | Ticks out every beat |
  | 180 ms, in Kopanica | "Regrouped as 2+2+2+3+2" | Ticks out beats 3 and 4 |

  Five rounds in a row at 320 ms took the dance down to 60%. It begins at one eighth in every starter dance, early as well as late, and a wobble of 10 or 20 ms doesn't cure it. At exactly one eighth the taps could be a real mistake, but at 320 ms none of them is on any beat.

**2. Two missed taps can make an exact round "Unsteady", and lower its tempo.**

- **Input:** miss beat 3 of the first silence and beat 2 of the second (the taps at 3,600 and 7,400 ms). The other 28 are exact.
- **Right answer:** "You held it". SPEC.md lowers the tempo "only where he needs it", and README.md forgives a beat that's missed twice, while these were missed once each. Missing beat 3 in both silences gets "You held it", and so does sitting out the whole second silence.
- **What it did:** "Unsteady", "Too many beats were missed, doubled or scattered for one habit to stand out", and "The tempo drops to 90% of the band's", with 93% on time. 18 of Račenica's 435 pairs of missed taps aren't clean, and some pairs in every other starter dance. It happens only with 1-bar silences, which every dance starts with.

### For the owner to decide

README.md names or allows each of these, but they could hurt a player.

1. **A steady delay of 550 ms or more is counted as a rhythm fault,** which SPEC.md rules out. With 600 ms in both the warm-up and the round, the page warns, and then says "Regrouped as 3+2+2". With 660 or 700 ms it says the same and gives no warning, since it measures −90 or −50 ms.
2. **One missed tap can give the opposite advice.** With 2-bar silences, play just the second silence as 2+2+2, and miss its second downbeat. The page says "Long beat stretched", and "Move on right after its third eighth". Rush that silence instead, with beats a fifth shorter, and the same miss gets "Beat 1 misplaced".
3. **Evening out 3+3+2 is called a regrouping.** Play 2+2+2 through the silences, and on until the clicks return. The page says "Regrouped as 2+2+2+2", and "Your bars were the right length".
4. **A bar that he's too late to finish isn't held against him.** With 3-bar silences, hold the long beat for four eighths in the first and last bars of silence 1 and the first of silence 2, and give up the downbeat that ends silence 1. The page says "You held it", with 34 of 48 beats on time, and the silences grow.
5. **A plain drag can be called unsteady.** Play Čoček's silences 15% slow, and give up the downbeat when the clicks return. The tempo drops as it should, but he's told that his beats were missed or scattered.
6. **Ready forgives whole bars.** With 4-bar silences, it's earned by a player who sits out two silent bars in a row, or all three bars in which the clicks come back, or plays two silent bars as three equal beats.
7. **One damaged dance hides the whole set list.** With one saved tempo out of range, the page warns and shows the starters. It keeps a copy of the old text, but a player has no way to get it back.

README.md doesn't cover this one. Open a dance's editor in one tab, play a round of it in another and remove it there, save the editor, and then press Undo. The dance comes back without that round, and Undo does nothing.

## 2027-01-08, second review, of 0fc8b35

Four more bugs, all in the verdict on a round's timing. None was found in the editor, the keys, saving or two hands. The code is the same as in the review above, so its bugs stand.

### What was tried

- **The rules,** on the starter dances: each beat moved on its own, in steps of 10 ms; two beats moved; one short beat lengthened or clipped; every other pattern within two eighths of the bar's length; a moved beat together with a rush; faults made with the clicks too; and never rejoining the clicks. Equal beats, changes of pace and speeding up were also tried on six other meters, with a wobbly hand. 60,000 rounds of mixed faults got a verdict without a panic, and 2,280 taps in the longest bar were judged in 50 ms.
- **The built site,** in headless Chromium with its real speaker: the shortcuts with a capital S, in a menu and in the editor; removing several dances and undoing two in either order; full and blocked storage; both halves of the drum by mouse; wobbly warm-ups; and 25/8 at 600 eighths a minute, with markup in its name, on a 360 px screen. Nothing was tried by ear, or on a real phone.

Cases are set up as in the first review. Each bug's input was played in the built site, and the variations went through `judge_round`.

### Bugs

**3. A rush can be called a drag, and lower the tempo.**

- **Input:** play each silent bar as 260, 480 and 550 ms, which is 8% fast with beat 2 early. Play on until the click is heard, and then rejoin. The first silence's taps are at 2,800, 3,060, 3,540, 4,090 and 4,350 ms, and the next is at 4,600.
- **Right answer:** "Beat 2 misplaced" and "Rushing", with the tempo kept, which is what 280, 460 and 550 get. The bars are 110 ms short, and he comes out 110 ms ahead. Limits excuses losing a last tap that's an eighth and a half off, and this one is about half an eighth off.
- **What it did:** "Beat 1 misplaced" and "Dragging", "Short and long beats alike ran 10% slow", and "The tempo drops to 90%". The charts show a long beat of 810 ms, and say three times that he "came out 150 ms behind the band". With a wobble of 15 ms, about half of such rounds get that verdict. It happens in Čoček too, and was seen only with 1-bar silences.

**4. A misplaced downbeat is called a squeezed or stretched long beat.**

- **Input:** play the downbeat of each silent bar 100 ms late (at 2,900, 7,100 and 11,300 ms). The other 27 taps are exact.
- **Right answer:** "Beat 1 misplaced", in the silence. The beats around it stayed put, and SPEC.md has the page tell these faults apart. Moving beat 2 or 3 as far is called misplaced, and so is moving every downbeat of the round.
- **What it did:** "Long beat stretched", "with the clicks", though every tap with the clicks was exact. 100 ms early gets "Long beat squeezed". Half an eighth either way is squeezed or stretched in Lesno too, and in Kopanica it's "Unsteady". With longer silences, Račenica's beat 1 is named, but the long beat is still blamed beside it.

**5. One short beat of the wrong length is blamed on other beats, or called unsteady.**

- **Input:** play every silent bar as below, and rejoin when the clicks return.
- **Right answer:** a verdict about the beat that was too long, with its eighths ticked out. README.md says that a beat which is half an eighth off in three silent bars "is named, and gets its usual help". An exact long beat shouldn't be called squeezed.
- **What it did:** the chart had the right lengths, but the beat at fault was never ticked out.

  | Dance | Played, in ms | Verdict | Next round |
  |-|-|-|-|
  | Čoček | 376, **564**, 376, 564 (2+3+2+3) | "Beat 2 misplaced", 94 ms early, and "Long beat squeezed", to 2.6 eighths. Beat 2 began on time, and the long beat was exact | Ticks out beats 1 and 4 |
  | Račenica | **600**, 400, 600 (3+2+3) | "Beat 1 misplaced", 114 ms *early*, though no tap was early | Ticks out beat 3 |
  | Račenica | **500**, 400, 600 | "Unsteady", with "Too many beats were missed, doubled or scattered". None was, and the three bars were the same | 90% |

  Longer silences get the same verdicts. A short beat that's clipped by half an eighth is "Unsteady" too, and Lesno and Kopanica go wrong in the same ways.

**6. A rush that carries on through the clicks is called a regrouping.**

- **Input:** start with the band, and play the whole round as 380, 380 and 570 ms, which is the right rhythm, 5% fast.
- **Right answer:** "Rushing", which the same bars get if he rejoins after each silence. SPEC.md has the page tell "a general rush" from the other faults.
- **What it did:** "Regrouped as 2+3+2", and "Your bars were the right length", above a chart that says "Silent bars were 70 ms short". It ticks out beats 2 and 3, and not every beat. 5% fast or slow is called a regrouping in every starter dance. So is rushing just Račenica's silences by 10%, and then keeping the band's pace without closing the gap.

### For the owner to decide

8. **A player who never finds the clicks again can be told "You held it".** Play all of Lesno 2% fast. Only 7 of 30 beats are on time, he comes out of the last silence 376 ms ahead, and the silences grow.
9. **A warm-up near the top of its range can be refused.** README.md says that it measures up to 549 ms. Taps that are 515, 535 and 555 ms late in turn are "too scattered to measure", though the same wobble passes at 400 ms. No round can start without a warm-up.
10. **Undo can reorder the set list.** Remove Lesno and then Čoček, and undo them in that same order. Čoček comes back ahead of Lesno.
