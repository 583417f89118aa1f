# Reviews

## 2027-01-08, at 1a3a85a

**No bug found.** All of this was tried on the built page in Chromium. Nobody judged the sound by ear or used a screen reader.

- 16 random games, of 1,760 steps in all, at every level and at 390 and 1366 pixels, against a separate model: candles, calls, stars, marks, latches, the crank, its line, the loudness of its samples, and reloads. They included beats 60, 61 and 999,999,999,999, and full strikes after midnight.
- 850 towers with random numbers. Each ending named the true midnight, and the slowest took 0.7 s to open. A separate solver agreed with 430 counts of the sets that fit (none in an abbey or a cathedral), and with 130 slow towers' endings.
- About 9,000 more cathedrals with awkward stretches and wrong calls, looking for a slow count. The slowest took 1.6 s (No. 268628, heard from 619,335 and 619,336).
- Double clicks on a slowed processor, a held Enter, odd text for a beat, odd links, Back while asked about giving up, giving up after another tab has won, and six strikes against six, which peak at 0.68 of full scale.
- Damaged records, a full store, no store, and a save of 5,000 games. The compiler refused six views that tried to get at the tower.

### For the owner to decide

README.md already gives the first four.

1. **The tower doesn't answer the crank on a beat that hasn't been heard,** though the ticket makes no such exception. In Chapel No. 1, listen from 1, build 6/5, 11/8 and 14/5, and crank to 173. The line is "Tower: not heard yet. Bench: 3 strikes." Answering there would let a player hear the whole tower without a candle.
2. **A save that can't be read loses every game, and the page doesn't say so.** Win Chapel No. 1, cut the last two characters off the save, and reload. The stars are gone, with no message. The old text stays in the browser, but the page has no way to bring it back.
3. **A browser that's killed loses its latest play.** Killed two seconds after a win, it reopened with that game still on.
4. **Two tabs that move at the same instant lose a move,** even in different towers. One was lost in all 16 tries up to 5 ms apart, and in none of 16 at 30 or 100 ms, so a person is unlikely to meet it.
5. **A mistyped link opens another tower, with no message.** After playing Abbey No. 3, `?tower=Abbey-7` opens Abbey No. 3, and the address still says 7. `abbey-7.` and `abbey-0` aren't recognized either. Only the heading shows it.
6. **The keeper's log can't be replayed like a stretch.** In Lighthouse No. 1, listen from 1. That plays the tower, but adds no Tower, Bench or Both buttons, and T and B do nothing. Once the game is over "From beat" goes too, so only the crank can sound the log.
