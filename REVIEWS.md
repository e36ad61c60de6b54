# Reviews

## 2027-01-08, of 74b8fc6

Two bugs, both in the verdict on a round's timing. None was found in taking a round back.

### What was tried

- **The rules,** on the starter dances, 3+3+2 and 3+2, with every length of silence: one stray or extra tap anywhere, every pair of missed taps, ten habits in any three silent bars, those habits with each tap missed in turn, regroupings, a wobbly hand, and steady offsets. 6,000 rounds of ragged taps, in meters drawn at random, all got a verdict and the charts' figures without a panic.
- **The page,** in the simulated browser: taking back after a half-played round, after a sat-out one, after Remove and Undo, with full storage, and while another tab plays; changing the part or the tempo and changing it back; and damaged saves.
- **The built site,** in headless Chromium with its real speaker: a warm-up, five rounds each taken back, stopping before the sound starts, a reload while it plays, and a 320 px screen. Nothing was tried by ear, or on a real phone.

Unless it says otherwise, a case is the starter Račenica (2+2+3, an eighth of 200 ms) at 100% with 1-bar silences, after a warm-up that measured 0 ms. Taps are exact, but for what's said.

### Bugs

**1. The right rhythm, an eighth or more off the click, is called a rhythm fault.**

- **Input:** play every tap of a round late by the same amount, as after changing to wireless headphones since the warm-up. Every gap between the taps is exactly the band's.
- **Right answer:** "Behind the click", no help, and the advice to warm up again, which is what 150 ms gets. README.md's table says so of "the right rhythm, evenly off the click", and Limits makes no exception. The warm-up accepts delays of up to 549 ms, so these are ordinary ones.
- **What it did:** it never suggested a warm-up, and said:

  | Late by | Verdict | Next round |
  |-|-|-|
  | 200 ms | "Long beat evened out", which "lasted 2.0 eighths" | Ticks out beat 3 |
  | 250 ms | "Unsteady" | 90% |
  | 250 ms, with 2-bar silences | "Regrouped as 3+2+2" | Ticks out every beat |
  | 320 ms | "Regrouped as 3+2+2", and "280 ms ahead of the band" | Ticks out every beat |
  | 180 ms, in Kopanica | "Regrouped as 2+2+2+3+2" | Ticks out beats 3 and 4 |

  Five rounds in a row at 320 ms took the dance down to 60%. It begins at one eighth in every starter dance, early as well as late, and a wobble of 10 or 20 ms doesn't cure it. At exactly one eighth the taps could be a real mistake, but at 320 ms none of them is on any beat.

**2. Two missed taps can make an exact round "Unsteady", and lower its tempo.**

- **Input:** miss beat 3 of the first silence and beat 2 of the second (the taps at 3,600 and 7,400 ms). The other 28 are exact.
- **Right answer:** "You held it". SPEC.md lowers the tempo "only where he needs it", and README.md forgives a beat that's missed twice, while these were missed once each. Missing beat 3 in both silences gets "You held it", and so does sitting out the whole second silence.
- **What it did:** "Unsteady", "Too many beats were missed, doubled or scattered for one habit to stand out", and "The tempo drops to 90% of the band's", with 93% on time. 18 of Račenica's 435 pairs of missed taps aren't clean, and some pairs in every other starter dance. It happens only with 1-bar silences, which every dance starts with.

### For the owner to decide

README.md names or allows each of these, but they could hurt a player.

1. **A steady delay of 550 ms or more is counted as a rhythm fault,** which SPEC.md rules out. With 600 ms in both the warm-up and the round, the page warns, and then says "Regrouped as 3+2+2". With 660 or 700 ms it says the same and gives no warning, since it measures −90 or −50 ms.
2. **One missed tap can give the opposite advice.** With 2-bar silences, play just the second silence as 2+2+2, and miss its second downbeat. The page says "Long beat stretched", and "Move on right after its third eighth". Rush that silence instead, with beats a fifth shorter, and the same miss gets "Beat 1 misplaced".
3. **Evening out 3+3+2 is called a regrouping.** Play 2+2+2 through the silences, and on until the clicks return. The page says "Regrouped as 2+2+2+2", and "Your bars were the right length".
4. **A bar that he's too late to finish isn't held against him.** With 3-bar silences, hold the long beat for four eighths in the first and last bars of silence 1 and the first of silence 2, and give up the downbeat that ends silence 1. The page says "You held it", with 34 of 48 beats on time, and the silences grow.
5. **A plain drag can be called unsteady.** Play Čoček's silences 15% slow, and give up the downbeat when the clicks return. The tempo drops as it should, but he's told that his beats were missed or scattered.
6. **Ready forgives whole bars.** With 4-bar silences, it's earned by a player who sits out two silent bars in a row, or all three bars in which the clicks come back, or plays two silent bars as three equal beats.
7. **One damaged dance hides the whole set list.** With one saved tempo out of range, the page warns and shows the starters. It keeps a copy of the old text, but a player has no way to get it back.

README.md doesn't cover this one. Open a dance's editor in one tab, play a round of it in another and remove it there, save the editor, and then press Undo. The dance comes back without that round, and Undo does nothing.
