# Midnight in the Chime Tower

A listening puzzle. Hidden wheels turn in a tower, and each strikes the same chime once a lap. From a few stretches of twelve beats, work out the wheels and name *midnight*, the first beat on which they all strike. There are seven levels. Five go from a gatehouse with two wheels to a cathedral with six, whose midnight may be millions of beats away. Then come two of slow towers, where it matters which beat you jump to. The page synthesizes all of its sound, and can be played with none.

It's written in Stet, whose pages are experimental, and has only been tried in Chromium.

    stet run --watch    # serves the page, with Node 22.15 or later
    stet test
    stet prove
    stet release        # writes the site to site/dist

## How to play

1. **Listen** from any beat up to 999,999,999,999. A stretch with a new beat in it burns a candle. The page counts the sets of wheels that still fit, so you know when you've heard enough.
2. **Build** rival wheels, by picking two beats or by setting a lap on the bench. Play them alone or against the tower, and see which strikes they explain.
3. **Crank** the bench, and latch each wheel as it strikes. The crank then stops only on that wheel's strikes, so its strides grow. That's the Chinese remainder theorem, done by hand. "Next strike", or N, goes forward to the nearest beat on which all the latched wheels and another strike, sounds it and latches nothing. It's disabled if there's none up to 999,999,999,999. While a bench that could be the tower's is latched on its own midnight, it fills in your call.
4. **Call midnight.** You have three calls. A wrong one sounds that beat. There's a star for finding it, one for doing so on the first call, and one for keeping within par.

A call is *spared*, and so costs nothing, sounds nothing and is no clue, if its beat is 60 or less, was called before, was heard with a wheel silent, or is later than a beat on which you've heard every wheel strike, in a stretch or by a wrong call. The page gives the first of these reasons that applies, and for the last it names the earliest such beat that you've heard so far. A call that only reasoning about laps rules out still costs one, even when just one set fits. A call that's paid for in a save stays paid.

Either field takes a whole number from 1 to 999,999,999,999, with its commas or without, and with no sign. Anything else, or nothing, costs nothing and is refused with words that give that range.

The page tells you the rules that every tower keeps: its laps all differ, and its midnight always comes, after beat 60. It never encourages a full bench that breaks one. If such a bench matches what you've heard, the notebook names the first rule that it breaks, and the line under the crank warns you too. They also warn of wheels whose midnight you've already called. The crank still turns, but it doesn't light up or fill in your call. What the page says of a bench depends only on what you've heard and been told, so wheels that aren't the tower's may still be encouraged.

If a matching bench is short of a wheel, the crank advises listening further only while the game is on, a candle is left, and the page isn't saying that you've heard enough. Otherwise it says that, if your wheels are right, the rest are silent on every beat you've heard.

Games are saved in the browser, in one save for all the towers. That has three limits:
- If two tabs make moves at the same instant, one may be lost.
- A browser that's killed may lose its last minute of play.
- If the save can't be read at all, every tower starts afresh.

An address such as `?tower=abbey-7` is the same tower for everyone. Press `?` for help and the keys.

### The tower answers the crank

Under the crank's beat is a line such as "Tower: 2 strikes. Bench: silent.", which keeps up with the bench and with what you hear. Each turn of the crank sounds that same line, with the tower on the left and the bench on the right, as in "Both". Changing a wheel or reloading makes no sound, and cranking never burns a candle or spends a call.

- **The tower answers only on a beat that you already know:** one in a stretch or the log, one that you've wrongly called, or any beat once the game is over. On any other, the line says "Tower: not heard yet.", and the bench sounds alone, in the middle, so that it isn't taken for a silent tower. Otherwise the crank would play the whole tower for no candles, and confirm a midnight for no call.
- A turn with nowhere to go, such as Rewind on beat 1, sounds the beat that it stays on. Next strike then does nothing.

### Slow towers

A lighthouse has three wheels and an observatory four, with laps from 40 to 99. Each has four candles and a par of two.

- **The keeper's log** has beats 1 to 120. They count as heard for every rule, but burn no candle and don't count toward par. The page shows just those on which the tower or the bench strikes, and they can be picked like a stretch's. To hear twelve of them, listen from the first.
- **Aiming.** "From beat" starts empty, and is emptied after each new stretch. While it holds a beat and the bench has a wheel, the page lists the beats of that stretch on which the bench would strike. That's free, and depends on the bench alone. Like the crank, it advises a listen only while one could help.
- **What's dealt.** From 6 to 30 sets of wheels fit the log. Listening straight on, from 121 and 133, leaves more than one. Some two stretches tell them all apart. Midnight is after beat 10,000. The count, and the judging of benches and calls, make no use of these four. Lighthouse No. 1 is a lesson, with laps of 71, 76 and 90 that first strike on beats 10, 2 and 6.
- **The ending,** however it came, names one or two stretches that would have told apart all the sets that fit the log. It looks among those that start from 121 to 360, and names just one if that's enough. A tower is dealt only if this finds some.
- A slow wheel is drawn with a tooth for every three beats.

## What's proved

These hold for every call that returns. They're about the plain functions in rules/, and stop there: that a button calls the right one, and that the page shows its answer, are only tested.

**The tower**
- A stretch is the chosen beat and the eleven after it, and each beat's strength is exactly the number of wheels that strike on it.
- In every tower the laps all differ, every wheel strikes at midnight, they never all strike earlier, and midnight is after beat 60. Wheels that break one of these are refused, and others are dealt.
- A dealt tower has its level's number of wheels and range of laps, and a slow one's midnight is after beat 10,000. A tower's name in a link reads back as the same level and number.
- A slow tower's log is beats 1 to 120 with their true strengths, and no other tower has one. It burns no candle, and wherever this file says "heard", it includes the log.
- Given some towers and a choice of stretches, the search returns one or two in which no two of those towers sound alike, and returns none only if no two of the choices would do. That it's given all the sets that fit the log is only tested.

**The secret**
- Until a game is over, it gives out neither its tower nor the strength of a beat that hasn't been heard or called.
- Take two towers of one level that have sounded the same, after the same moves. Until the end, their games give the same answer to every question that the page can ask. Listening tells them apart only by that stretch, and a wrong call only by that beat. A call is spared in both for the same reason, or in neither.
- The compiler sees to it that no view reads a game's tower, deals it again, plays on a copy or compares it with a game in a guessed tower. Nor can a view ask a new question until it's listed in package.stet, so add it to the proof in rules/secrecy.stet first. The proof doesn't cover state/session.stet, state/moves.stet or rules/journal.stet, which deal, change and rebuild games, or how long anything takes. Anyone who runs the page's code can deal the tower for themselves.

**Candles and calls**
- Replaying a stretch is always allowed and changes nothing, even with no candles or after the end. A new stretch costs exactly one candle, and is refused only if there are none or the game is over.
- While the game is on, a call wins if and only if it names the first beat on which every wheel strikes. So the true midnight is never spared. A call is spared if and only if one of the four reasons above applies, and then changes nothing. Any other costs exactly one call, and no candle.
- The reason for sparing a call is the first that applies, and a full strike that it names is the earliest that's been heard.
- A game is over just when it's won, given up or three calls are spent. No move changes it after that, or ever takes back a candle or a call.
- A win has one star, another for the first call, and another for keeping within par. Any other game has none.

**The bench**
- The clues that a bench is judged by are true, and cover every beat that's been heard or wrongly called, and no other. A bench matches if and only if it has the tower's strength on each of them.
- A bench is judged worth cranking only if it's full and its mounted wheels keep the rules of every tower. While the game is on, such a bench is judged so if and only if the game would have gone the same way in a tower of those wheels.
- The bench offers the crank's beat as a call if and only if it's worth cranking and fully latched, and its wheels first meet there. So an offer would win in a tower that the player can't rule out.
- When wheels are refused, the reason is the first that applies of a repeated lap, never meeting, and meeting by beat 60, and the beat that's given is their first meeting.
- A beat has one mark for each of the tower's strikes, besides the bench's extras. The unexplained and the extra marks are exactly the strikes that the bench has too few and too many, and a mark only names a rival that strikes there.
- A latched wheel is always striking where the crank stands. A turn goes to the nearest beat in its direction on which all the latched wheels strike, or stays if there's none, and changes no wheel or latch. Turning back undoes it.
- Next strike goes to the nearest later beat on which all the latched wheels and an unlatched one strike, or stays if there's none up to 999,999,999,999. It changes no wheel or latch.
- The counts for the crank's beat are exactly the numbers of the tower's wheels and of rivals that strike on it. The tower's is given if and only if that beat has been heard or called, or the game is over. So until the end, no bench on any beat tells apart two towers that have sounded the same. Turning the counts into the line and the sound is only tested.
- Aiming lists exactly the beats of the stretch on which a rival strikes, and is given only the bench. The log's beats that are shown are exactly those on which the tower or a rival strikes, in order.
- Mounting, removing or latching a wheel leaves the crank and the other axles alone. Rewinding goes to beat 1 and lifts the latches, and keeps the wheels.

**Saves**
- A game that's rebuilt from its record and its tower is the same game.
- After a record is written in the journal, that tower has that record, and every other tower has the one that it had. The journal reads back from its JSON unchanged. Keeping that text in the browser is only tested.

## What's checked as it runs

- Each deal at the first five levels counts the sets of wheels that fit the first stretches, up to par, and deals again unless there's just one. The count itself is only tested.
- Each deal of a slow tower, but for the lesson, finds the sets that fit the log, and deals again unless there are from 6 to 30, listening straight on leaves more than one, and one or two stretches tell them all apart. Finding the sets is only tested.
- A save is checked as it's read. A tower whose record is damaged starts afresh, and the others are kept. If the text isn't a JSON list of records at all, every tower starts afresh. Either way, the browser keeps the old text under another key, if there's room.

## What's only tested

- That the code never panics or hangs, and so that dealing ends.
- The sets that fit, and their count, agree with a separate, plain solver, on 60 games at each level. Both agree with trying every set of three wheels. The abbeys have at least two stretches heard and the cathedrals three, to keep the solver quick. In 150 chapels and 150 guildhalls, the count after a wrong call agrees with replaying the game in each set.
- Within par, that solver finds the dealt wheels and no others, for the first 20 towers of the first five levels. By its sets, 41 towers of each slow level keep the four rules of what's dealt, the lesson among them, and the stretches that ten endings name tell them all apart.
- Next strike agrees with turning the crank by hand, on 2,000 drawn benches.
- The crank's line and its sound agree with a count by hand, and so with each other, and cranking costs no candle or call, through 60 drawn turns at each level. The line fits from 320 pixels up without moving the crank's buttons. It's in one status region with the beat, but nobody has tried that with a screen reader.
- The wheels of each level's first 1,000 towers, and of 999 more, stay as they were dealt, or at a slow level the first 100 and 99 more. The page itself deals 21 chosen towers the same way, and opens a save in today's format.
- The page's words, controls and notes are the same in a pair of towers that have sounded the same, at each level, through a game that stops just short of the last call. For the gatehouses, every element's classes, styles and labels are compared too, at two points in that game.
- The notebook, the crank and the call form encourage a full, matching bench just when it keeps the rules, on chapel benches of every kind that are judged by trying each beat.
- The crank advises listening just while the form would take a new stretch and the page isn't saying that you've heard enough, after every move of 12 drawn games.
- A tab that missed another's save keeps that tab's games, and gives back no candle or call. If its bench is out of date, the first move on it only brings it up to date.
- Both fields read a beat with its commas or without, in browsers set to seven languages. Each says what it takes just when an entry is no beat, on drawn entries, and with no candles too.
- Each beat's strength can be read back from the loudness of the samples, and six wheels don't clip. The sound has been measured, but nobody has judged it by ear.
- Which of the striking rivals gets which mark, which star is which, and all that the page draws, says and sends to the speaker, including after reloads, in two tabs, with a full or damaged store, and at a phone's width.

## The code

In site/src, rules/ has the game as plain functions with their claims, sound/ has the synthesizer, state/ has the vars, and views/ draws them. Saves and links name a tower only by its level and number, so don't change what rules/puzzle.stet deals, or the stretches that rules/telling.stet offers it.

The page uses Stet's look, icons, dialog, toasts, tooltips, shortcuts and list_keys. It leaves out tabs, since the levels are links with their own addresses, and data_table, since a stretch or the log is a strip of buttons with nothing to sort or filter. A beat's field draws its own refusal, since Stet's messages for forms would add 5 KB more to the download.
