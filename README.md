# Midnight in the Chime Tower

A listening puzzle. Hidden wheels turn in a tower, and each strikes the same chime once a lap. From a few stretches of twelve beats, work out the wheels and name *midnight*, the first beat on which they all strike. There are seven levels. Five go from a gatehouse with two wheels to a cathedral with six, whose midnight may be millions of beats away. Then come two of slow towers, where it matters which beat you jump to. The page synthesizes all of its sound, and can be played with none.

It's written in Stet, whose pages are experimental, and has only been tried in Chromium.

    stet run --watch    # serves the page, with Node 22.15 or later
    stet test
    stet prove
    stet release        # writes the site to site/dist

## How to play

1. **Listen** from any beat up to 999,999,999,999. A stretch with a new beat in it burns a candle. The page counts the sets of wheels that still fit, so you know when you've heard enough.
2. **Build** rival wheels, by picking two beats or by setting a lap on the bench. Play them alone or against the tower, and see which strikes they explain.
3. **Crank** the bench, and latch each wheel as it strikes. The crank then stops only on that wheel's strikes, so its strides grow. That's the Chinese remainder theorem, done by hand. "Next strike", or N, goes forward to the nearest beat on which all the latched wheels and another strike, sounds it and latches nothing. It's disabled if there's none up to 999,999,999,999. While a bench that could be the tower's is latched on its own midnight, it fills in your call.
4. **Call midnight.** You have three calls. There's a star for finding it, one for doing so on the first call, and one for keeping within par.

A wrong call sounds its beat. The third does so a second before the ending's chimes, and "Hear midnight" doesn't repeat it. However the game ends, the ending lists the wrong calls that you paid for, in order.

A call is *spared*, and so costs nothing, sounds nothing and is no clue, if its beat is 60 or less, was called before, was heard with a wheel silent, or is later than a beat on which you've heard every wheel strike, in a stretch or by a wrong call. The page gives the first of these reasons that applies, and for the last it names the earliest such beat that you've heard so far. A call that only reasoning about laps rules out still costs one, even when just one set fits. A call that's paid for in a save stays paid.

Either field takes a whole number from 1 to 999,999,999,999, with its commas or without, and with no sign. Anything else, or nothing, costs nothing and is refused with words that give that range.

The page tells you the rules that every tower keeps: its laps all differ, and its midnight always comes, after beat 60. It never encourages a full bench that breaks one. If such a bench matches what you've heard, the notebook names the first rule that it breaks, and the line under the crank warns you too. They also warn of wheels whose midnight you've already called. The crank still turns, but it doesn't light up or fill in your call. What the page says of a bench depends only on what you've heard and been told, so wheels that aren't the tower's may still be encouraged.

If a matching bench is short of a wheel, the crank advises listening further only while the game is on, a candle is left, and the page isn't saying that you've heard enough. Otherwise it says that, if your wheels are right, the rest are silent on every beat you've heard.

Games are saved in the browser, in one save for all the towers.

An address such as `?tower=abbey-7` is the same tower for everyone. Capitals in the name don't matter, and nothing else is guessed at. An address with no `tower` opens the one that you last played. So does one whose tower can't be read, but the page then says so, until you dismiss that or open another tower, and puts the open tower in the address without adding a step for Back.

Press `?` for help and the keys.

### Changing a wheel's lap

A wheel goes on striking on the beat that you last chose as its first strike, by building it or setting it, whatever laps it passes through. While the lap is too short for that beat, the first strike moves back by whole laps. So 90/85, which is a lap of 90 that first strikes on 85, becomes 80/5 and then 90/85 again.

The choice isn't saved. After a reload, or on coming back to the tower, the first strike that's shown counts as chosen. So it does if another tab moves the wheel off your beat. Picking the number that the list already shows isn't a new choice, since a browser doesn't report it.

### The tower answers the crank

Under the crank's beat is a line such as "Tower: 2 strikes. Bench: silent.", which keeps up with the bench and with what you hear. Each turn of the crank sounds that same line, with the tower on the left and the bench on the right, as in "Both". Changing a wheel or reloading makes no sound, and cranking never burns a candle or spends a call.

- **The tower answers only on a beat that you already know:** one in a stretch or the log, one that you've wrongly called, or any beat once the game is over. On any other, the line says "Tower: not heard yet.", and the bench sounds alone, in the middle, so that it isn't taken for a silent tower. Otherwise the crank would play the whole tower for no candles, and confirm a midnight for no call.
- A turn with nowhere to go, such as Rewind on beat 1, sounds the beat that it stays on. Next strike then does nothing.

### Slow towers

A lighthouse has three wheels and an observatory four, with laps from 40 to 99. Each has four candles and a par of two.

- **The keeper's log** has beats 1 to 120. They count as heard for every rule, but burn no candle and don't count toward par. The page shows just those on which the tower or the bench strikes, and they can be picked like a stretch's.
- **Replaying the log.** Its Tower, Bench and Both play twelve of its beats for free, during the game and after it. They start where "Replay from beat" says, from 1 to 109. That's 1 whenever the tower opens. Choosing it makes no sound, and listening from one of those beats chooses it too. T and B play those twelve while the notebook has no stretch, and otherwise the newest stretch.
- **Aiming.** "From beat" starts empty, and is emptied after each new stretch. While it holds a beat and the bench has a wheel, the page lists the beats of that stretch on which the bench would strike. That's free, and depends on the bench alone. Like the crank, it advises a listen only while one could help.
- **What's dealt.** From 6 to 30 sets of wheels fit the log. Listening straight on, from 121 and 133, leaves more than one. Some two stretches tell them all apart. Midnight is after beat 10,000. The count, and the judging of benches and calls, make no use of these four. Lighthouse No. 1 is a lesson, with laps of 71, 76 and 90 that first strike on beats 10, 2 and 6.
- **The ending,** however it came, names one or two stretches that would have told apart all the sets that fit the log. It looks among those that start from 121 to 360, and names just one if that's enough. A tower is dealt only if this finds some.
- A slow wheel is drawn with a tooth for every three beats.

## Known limits

The owner accepts these as they are.

- If two tabs make moves at the same instant, one of the moves may be lost.
- A browser that's killed may lose its last minute of play.
- If the save can't be read at all, every tower starts afresh, with no message.
- Gatehouses repeat. Nos. 43 and 44 have the same wheels.
- The keys turn the crank while the bench is empty, though the crank isn't shown.
- After a reload, Back to the bare address opens the tower that was last played.
- Chromium's lists take a doubled digit as "the next one", so typing 88 in a lap gives 81. The arrow keys reach such numbers.

## What's proved

The proofs cover the game's rules, in rules/, whenever that code finishes. That each button uses the right rule, and that the page shows and sounds its answer, are only tested. So is the count of the sets of wheels that fit, and with it "You've heard enough". Below, "heard" includes a slow tower's log.

**The tower**
- A stretch is the chosen beat and the eleven after it, and each beat's strength is exactly the number of wheels that strike on it.
- Every tower keeps these rules: its laps all differ, and its wheels do all strike together, but not by beat 60. Its midnight is the first beat on which they do.
- A dealt tower has its level's number of wheels and range of laps, and a slow one's midnight is after beat 10,000.
- A tower's name in a link reads back as the same level and number, whichever of its letters are capitals.
- A slow tower's log is beats 1 to 120 with their true strengths, and burns no candle. No other tower has one.
- The one or two stretches that a slow tower's ending names do tell apart all the sets of wheels that were found to fit its log. If any two of the stretches on offer would do that, the search succeeds. It's only tested that every set is found, that the named stretches start from 121 to 360, and that just one is named if that's enough.

**The secret**
- Until a game is over, it gives out neither its wheels nor the strength of a beat that hasn't been heard or called.
- Take two towers of one level that have sounded the same, after the same moves. Until the end, their games give the page the same answers, even on whether and why a call is spared. A listen tells them apart only if that stretch differs, and a call that's wrong in both only if that beat does.
- The compiler stops the code that draws the page from getting round this, by reading the wheels, dealing them again or trying moves on a copy.
- This doesn't cover the code that deals, changes and rebuilds the open game (state/session.stet, state/moves.stet and rules/journal.stet), or how long anything takes. Nor does it stop a cheat, since anyone can deal the same tower in another browser.

**Candles and calls**
- Replaying a stretch is always allowed and changes nothing, even with no candles or after the end.
- From any start from 1 to 109, the log's twelve beats have all been heard, so they're free, and a replay is given just the strengths that the log notes. That holds after the end too.
- T and B are given the newest stretch or, if there's none, the log's chosen twelve. They're never given a beat that hasn't been heard.
- A stretch with a new beat in it costs exactly one candle, and is refused only if there are none or the game is over.
- While the game is on, a call wins if and only if it names midnight. So the true midnight is never spared.
- A call is spared if and only if one of the four reasons under "How to play" applies, and then changes nothing. Any other costs exactly one call, and no candle.
- The reason that's given is the first that applies. If it names a beat on which every wheel struck, that's the earliest that you've heard or called.
- A game's wrong calls are exactly those that were paid for and missed, in order, with their true strengths, before the end and after it.
- A game is over just when it's won, given up or three calls are spent. No move changes it after that, or ever gives back a candle or a call.
- A win has one star, another for the first call, and another for keeping within par. Any other game has none.

**The bench**
- A wheel that's made from a lap and a chosen beat has that lap and strikes on that beat, which is its first strike if the lap is long enough. Remembering which beat you chose is only tested.
- A bench matches if and only if it has the tower's true strength on every beat that's been heard or wrongly called.
- The page encourages a bench only if it's full and keeps the rules of every tower. While the game is on, it encourages such a bench if and only if the game would have gone the same way in a tower of those wheels.
- A bench fills in your call if and only if it's encouraged, every wheel is latched, and the crank is on the first beat on which they all strike. That call wins if those wheels are the tower's, and may lose if another set fits too.
- When a full, matching bench breaks a tower's rules, the reason is the first of these that applies: a repeated lap, never all striking, or all striking by beat 60. For the last, it gives the first beat on which they do.
- A beat has one mark for each of the tower's strikes, and one for each extra strike of the bench's. The unexplained marks are exactly the strikes that the bench lacks, and a mark only names a rival that strikes there.
- Aiming lists exactly the beats of the stretch on which a rival strikes, and knows nothing of the tower.
- The log shows exactly those of its beats on which the tower or a rival strikes, in order.

**The crank**
- A latched wheel is always striking where the crank stands.
- Crank and Back go to the nearest beat in their direction on which all the latched wheels strike. Back undoes a Crank that moved.
- Next strike goes to the nearest later beat on which all the latched wheels and an unlatched one strike.
- Those three stay put if there's no such beat from 1 to 999,999,999,999, and never change a wheel or a latch.
- Rewind goes to beat 1, lifts the latches and keeps the wheels. Adding, removing or latching a wheel leaves the crank and the other wheels alone.
- The counts under the crank are exactly the numbers of the tower's wheels and of rivals that strike on its beat. The tower's is given if and only if that beat has been heard or called, or the game is over. So cranking tells you nothing new of the tower until the end.

**Saves**
- A game that's rebuilt from its record and its tower is the same game. A record doesn't hold the tower's wheels, and that a later version deals the same ones is only tested.
- Saving a tower's game replaces its record with the new one, and leaves every other tower's as it was.
- The save reads back from its text unchanged. Keeping that text in the browser is only tested.

## What's checked as it runs

- Each deal at the first five levels counts the sets of wheels that fit the first stretches, up to par, and deals again unless there's just one. The count itself is only tested.
- Each deal of a slow tower, but for the lesson, finds the sets that fit the log, and deals again unless there are from 6 to 30, listening straight on leaves more than one, and one or two stretches tell them all apart. Finding the sets is only tested.
- A save is checked as it's read. A tower whose record is damaged starts afresh, and the others are kept. If the text isn't a JSON list of records at all, every tower starts afresh. Either way, the browser keeps the old text under another key, if there's room.

## What's only tested

- That the code never panics or hangs, and so that dealing ends.
- The sets that fit, and their count, agree with a separate, plain solver, on 60 games at each level. Both agree with trying every set of three wheels. The abbeys have at least two stretches heard and the cathedrals three, to keep the solver quick. In 150 chapels and 150 guildhalls, the count after a wrong call agrees with replaying the game in each set.
- Within par, that solver finds the dealt wheels and no others, for the first 20 towers of the first five levels. By its sets, 41 towers of each slow level keep the four rules of what's dealt, the lesson among them, and the stretches that ten endings name tell them all apart.
- Each wheel strikes on the beat that was last chosen for it, through 50 drawn moves at each level, with reloads and visits to other towers among them.
- Next strike agrees with turning the crank by hand, on 2,000 drawn benches.
- The crank's line and its sound agree with a count by hand, and so with each other, and cranking costs no candle or call, through 60 drawn turns at each level. The line is in one status region with the beat, but nobody has tried that with a screen reader.
- From 320 pixels up, the crank's buttons, beat and line stay in its box, the page doesn't scroll sideways, and no stride, beat or line moves the buttons. That's tried at seven widths, with a touch screen and without, up to the longest stride and the last beat, but in just one set of fonts.
- Each Tower, Bench and Both in the notebook, and T and B, play what a count by hand gives and leave the save as it was, after each step of six games that go on past their end.
- Each wrong call is sounded, and is still explained at the end and after a reload, in 15 drawn games that are won, lost or given up.
- The wheels of each level's first 1,000 towers, and of 999 more, stay as they were dealt, or at a slow level the first 100 and 99 more. The page itself deals 21 chosen towers the same way, and opens a save in today's format.
- The page's words, controls and notes are the same in a pair of towers that have sounded the same, at each level, through a game that stops just short of the last call. For the gatehouses, every element's classes, styles and labels are compared too, at two points in that game.
- The notebook, the crank and the call form encourage a full, matching bench just when it keeps the rules, on chapel benches of every kind that are judged by trying each beat.
- The crank advises listening just while the form would take a new stretch and the page isn't saying that you've heard enough, after every move of 12 drawn games.
- A link that's spoiled, in eight ways at each level, opens the last tower played, says so and has its address put right.
- A tab that missed another's save keeps that tab's games, and gives back no candle or call. If its bench is out of date, the first move on it only brings it up to date.
- Both fields read a beat with its commas or without, in browsers set to seven languages. Each says what it takes just when an entry is no beat, on drawn entries, and with no candles too.
- Each beat's strength can be read back from the loudness of the samples, and six wheels don't clip. The sound has been measured, but nobody has judged it by ear.
- Which of the striking rivals gets which mark, which star is which, and all that the page draws, says and sends to the speaker, including after reloads, in two tabs, with a full or damaged store, and at a phone's width.

## The code

In site/src, rules/ has the game as plain functions with their claims, sound/ has the synthesizer, state/ has the vars, and views/ draws them. Saves and links name a tower only by its level and number, so don't change what rules/puzzle.stet deals, or the stretches that rules/telling.stet offers it.

A view can ask a game only what package.stet lists. Before you add to that list, cover the new question in the proof in rules/secrecy.stet.

The page uses Stet's look, icons, dialog, toasts, tooltips, shortcuts and list_keys. It leaves out tabs, since the levels are links with their own addresses, and data_table, since a stretch or the log is a strip of buttons with nothing to sort or filter. A beat's field draws its own refusal, since Stet's messages for forms would add 5 KB more to the download.
