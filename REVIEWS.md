# Reviews

## 2027-01-08, at 1a3a85a

**No bug found.** All of this was tried on the built page in Chromium. Nobody judged the sound by ear or used a screen reader.

- 16 random games, of 1,760 steps in all, at every level and at 390 and 1366 pixels, against a separate model: candles, calls, stars, marks, latches, the crank, its line, the loudness of its samples, and reloads. They included beats 60, 61 and 999,999,999,999, and full strikes after midnight.
- 850 towers with random numbers. Each ending named the true midnight, and the slowest took 0.7 s to open. A separate solver agreed with 430 counts of the sets that fit (none in an abbey or a cathedral), and with 130 slow towers' endings.
- About 9,000 more cathedrals with awkward stretches and wrong calls, looking for a slow count. The slowest took 1.6 s (No. 268628, heard from 619,335 and 619,336).
- Double clicks on a slowed processor, a held Enter, odd text for a beat, odd links, Back while asked about giving up, giving up after another tab has won, and six strikes against six, which peak at 0.68 of full scale.
- Damaged records, a full store, no store, and a save of 5,000 games. The compiler refused six views that tried to get at the tower.

### For the owner to decide

README.md already gives the first four.

1. **The tower doesn't answer the crank on a beat that hasn't been heard,** though the ticket makes no such exception. In Chapel No. 1, listen from 1, build 6/5, 11/8 and 14/5, and crank to 173. The line is "Tower: not heard yet. Bench: 3 strikes." Answering there would let a player hear the whole tower without a candle.
2. **A save that can't be read loses every game, and the page doesn't say so.** Win Chapel No. 1, cut the last two characters off the save, and reload. The stars are gone, with no message. The old text stays in the browser, but the page has no way to bring it back.
3. **A browser that's killed loses its latest play.** Killed two seconds after a win, it reopened with that game still on.
4. **Two tabs that move at the same instant lose a move,** even in different towers. One was lost in all 16 tries up to 5 ms apart, and in none of 16 at 30 or 100 ms, so a person is unlikely to meet it.
5. **A mistyped link opens another tower, with no message.** After playing Abbey No. 3, `?tower=Abbey-7` opens Abbey No. 3, and the address still says 7. `abbey-7.` and `abbey-0` aren't recognized either. Only the heading shows it.
6. **The keeper's log can't be replayed like a stretch.** In Lighthouse No. 1, listen from 1. That plays the tower, but adds no Tower, Bench or Both buttons, and T and B do nothing. Once the game is over "From beat" goes too, so only the crank can sound the log.

## 2027-01-08, at 33bb9a0

**One small bug, of layout.** This review looked where the one above didn't, on the released page in Chromium. Again, nobody judged the sound by ear or used a screen reader.

- A separate solver agreed with 660 abbeys' and 624 cathedrals' counts of the sets that fit, with overlapping and far stretches and wrong calls. Listening straight on to par left one set in all 428 towers.
- 3,120 random clicks, taps, keys and moves through the browser's history. Nothing panicked, and at all 78 checks the page said the same as a fresh load of its save. So did going between any two of 14 finished towers.
- The sound as it leaves the page, with notes overlapping: fast cranking, the finale, muting or leaving partway, and waking suspended audio. Only holding C on six strikes against six clipped, for 12 samples. 3,000 turns in a row kept the page under 270 MB.
- Double clicks whose second half lands on something new, such as "Show the wheels" or the next tower's "Listen". None cost a candle, a call or a game.
- A page that's frozen, or left and brought back, while another tab plays. Also editing a beat between its commas, keys after the focused button is disabled or behind a dialog, narrow phones, forced colors and large text.

### Bugs

1. **On a narrow phone, latching wheels pushes the crank off the screen.**
   - *Input:* At 320 pixels wide, open Observatory No. 2 and build its wheels, 53/28, 59/38, 83/34 and 92/3. Press N and then L, four times over.
   - *Right answer:* The crank stays in its panel, and the page doesn't scroll sideways. This is the ordinary way to finish a game, and README.md says that the line fits from 320 pixels up.
   - *What it did:* The page grew to 362 pixels. "Crank +23,877,772" and "Next strike" ran 40 pixels off the screen, and the line under the beat stuck 12 pixels out of the crank's box. The buttons can still be reached. With their own wheels latched, Abbey No. 1, Lighthouse No. 1 and Cathedral No. 1 scroll sideways too. At 360 and 375 pixels the observatory's buttons leave the crank's box by 22 and 7. At 390 they fit.

### For the owner to decide

1. **Gatehouses repeat.** The first 60 have only 50 different sets of wheels. Nos. 8, 12 and 22 are the same, and so are 43 and 44. Give up No. 43, press "Another gatehouse" and call the 108 that was just shown, for three stars. The first 60 chapels all differ.
2. **Typing a lap can change the first strike.** In a cathedral, focus the lap of 31/22 and type 29. The wheel becomes 29/2, having been 20/2 on the way. In a lighthouse, typing 89 turns 90/85 into 89/5. Pressing + and then − on 31/22 leaves 31/2.
3. **The third wrong call isn't sounded or explained,** though README.md says that a wrong call sounds its beat. In Chapel No. 1, call 100, 101 and 635. The ending plays at once, and the page shows none of the three calls. It never says that every wheel did strike on 635, but not for the first time.
4. **With an empty bench, C turns a crank that isn't shown.** In Chapel No. 1, listen from 1, leave the field and press C four times. The tower's bell sounds with no line, and the first wheel that's added finds the crank on beat 5.
5. **Back to the bare address may not go back to its tower.** Open `/`, listen in Gatehouse No. 1, go to Abbey No. 1 and listen there. Reload and press Back, and it's still Abbey No. 1. No game is lost.
