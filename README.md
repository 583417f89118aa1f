# Midnight in the Chime Tower

This is a listening puzzle for people who like number patterns. Hidden wheels turn in a tower, and each strikes the same chime once a lap. You hear a few short stretches, work out the wheels, and name *midnight*, the first beat on which they all strike. The page synthesizes its own sound, and can also be played in silence.

## Starting the page

You need Stet, and Node 22.15 or later. Run this in the project's folder, and open http://127.0.0.1:8080.

    stet run

Stet's pages are experimental, and this one has only been tried in Chromium.

## A first game

The page first opens on Gatehouse No. 1, which hides two wheels.

1. Press **Listen**. This burns one of your four candles, and plays beats 1 to 12. The bell rings on 2, 9 and 10, and the page says that 4 sets of wheels fit.
2. Press **Listen** again. The bell rings on 18 and 22, and now only one set fits.
3. Beats 2, 10 and 18 are eight apart, so pick beat **2** and then beat **10**. That builds a wheel on your bench, with a lap of 8 and a first strike on beat 2. We write it as 8/2.
4. Pick **9** and then **22**, which builds 13/9. Both stretches now say "Matched".
5. Press **Next strike**. The crank turns your wheels to beat 2, where the first one strikes. Press the padlock beside that wheel to latch it, so that the crank stops only on its strikes.
6. Press **Next strike** again. The crank goes to beat 74, where the second wheel joins in. Latch that one too, and the page fills in 74 as your call.
7. Press **Call midnight**. You win, with three stars.

Steps 5 and 6 are the Chinese remainder theorem, done by hand. Press `?` for help and a list of the keys.

## The rules

### Towers

A tower's wheels all have different laps, and its midnight always comes, after beat 60. A beat's *strength* is the number of wheels that strike on it, and a stronger beat sounds louder.

There are seven levels. The first five go from a gatehouse with two wheels to a cathedral with six, whose midnight may be millions of beats away. The last two are slow towers, which have some more rules below.

### Listening

A *stretch* is the beat that you choose and the eleven after it. A stretch with a new beat in it burns a candle, and any other is free. The notebook keeps each stretch that you paid for, and you can always replay it. The page counts the sets of wheels that still fit, and says when you've heard enough.

The fields for listening and for calling take a whole number from 1 to 999,999,999,999, with its commas or without, and with no sign. They refuse anything else at no cost, and say what they take.

The page advises another listen only while the game is on, a candle is left and you haven't heard enough.

### The bench

You build rival wheels by picking two beats, or by adding a wheel and setting it. The notebook marks which strikes they explain, which are unexplained and which are extra. A bench *matches* if it has the tower's strength on every beat that you've heard or wrongly called. You can play it alone, or against the tower.

When you change a wheel's lap, it goes on striking on the beat that you last chose as its first strike. While the lap is too short for that beat, the first strike moves back by whole laps, so 90/85 becomes 80/5 and then 90/85 again. The first strike that's shown becomes your choice after a reload, on coming back to the tower, or if another tab moves the wheel off your beat. Picking the number that a list already shows isn't a new choice.

The page *encourages* a bench that's full, matches, keeps the rules of every tower, and has a midnight that you haven't wrongly called. It goes only by what you've heard and been told, so it may encourage wheels that aren't the tower's. If a full, matching bench falls short, the notebook and the crank both warn you. The notebook names the first fault of these: a repeated lap, never all striking, all striking by beat 60, or a midnight that was wrongly called. The crank puts never all striking first, on any bench, since cranking would then find nothing.

If a matching bench is short of a wheel, the crank advises listening further. When that can't help, it says that the rest must be silent on every beat you've heard, if your wheels are right.

### The crank

The crank turns any bench for free, between beats 1 and 999,999,999,999. You can latch a wheel while it's striking.

- **Crank** and **Back** go to the nearest beat on which all the latched wheels strike.
- **Next strike** goes on to the nearest beat on which an unlatched wheel strikes with them, and latches nothing. If there's none, it's disabled, and its key does nothing.
- **Rewind** goes to beat 1, and lifts the latches.

While an encouraged bench has every wheel latched on its own midnight, the crank lights up and fills in your call.

Under the crank's beat is its *reading*, such as "Tower: 2 strikes. Bench: silent.", which keeps up with the bench and with what you hear. Each turn sounds the reading, even a turn with nowhere to go, with the tower on the left and the bench on the right. Changing a wheel or reloading makes no sound.

Until the game is over, the reading gives the tower's strength only on a beat that you've heard or wrongly called, so that cranking can't stand in for a candle or a call. On any other beat it says "Tower: not heard yet.", and the bench sounds alone, in the middle.

### Calls and the ending

You have three calls. A wrong call sounds its beat, and counts as a clue. The game is over when you name midnight, give up or spend the third call. A win earns one star, another if it was the first call, and another if you burned no more candles than *par*.

A call is *spared* if one of the reasons below applies, and the page gives the first that does. A spared call costs nothing, sounds nothing and is no clue.

1. Its beat is 60 or less.
2. Its beat was called before, or was heard with a wheel silent.
3. You've heard every wheel strike on an earlier beat, in a stretch or by a wrong call. The page names the earliest such beat.

Any other call costs one, even if only one set of wheels fits and reasoning would rule the call out.

The ending shows the wheels, lists the wrong calls that you paid for in order, and plays the beats up to midnight. After a third wrong call, those chimes wait a second so that you can hear the call. "Hear midnight" repeats just the chimes.

### Slow towers

A lighthouse has three wheels and an observatory has four, with laps from 40 to 99. Each has four candles and a par of two. A slow wheel is drawn with a tooth for every three beats.

- **The keeper's log** has beats 1 to 120. They count as heard for every rule, but burn no candle. The page shows those on which the tower or the bench strikes, and you can pick them like a stretch's.
- **You can replay twelve beats of the log** for free, even after the end. "Replay from beat" chooses the first, from 1 to 109, without a sound, and listening from one of those beats chooses it too. It's 1 whenever the tower opens. The keys T and B play those twelve until there's a stretch, and then they play the newest stretch.
- **You aim each listen yourself.** "From beat" starts empty, and is emptied after each new stretch. While it holds a beat and the bench has a wheel, the page lists for free where the bench would strike in that stretch.
- **The deal rewards aiming.** From 6 to 30 sets of wheels fit the log. Listening straight on, from 121 and 133, leaves more than one. Some two stretches that start from 121 to 360 tell them all apart. Midnight is after beat 10,000. The page makes no use of these four facts when it counts sets or judges benches and calls. Lighthouse No. 1 is a lesson, with the wheels 71/10, 76/2 and 90/6.
- **The ending names two such stretches,** or just one if that's enough.

### Saves and links

The browser keeps all your games in one save. A call that's paid for in a save stays paid. If a tower's record is damaged, that tower starts afresh and the others are kept. Whenever some of the save can't be read, its old text is kept under another key, if there's room.

An address such as `?tower=abbey-7` opens the same tower for everyone. Capitals in the name don't matter, and nothing else is guessed at. An address with no `tower` opens the one that you last played. So does one whose tower can't be read, but the page then corrects the address without adding a step for Back, and says so until you dismiss the message or open another tower.

### Known limits

The owner accepts these as they are.

- If two tabs make moves at the same instant, one of the moves may be lost.
- A browser that's killed may lose its last minute of play.
- If the save can't be read at all, every tower starts afresh, with no message.
- Gatehouses repeat. Nos. 43 and 44 have the same wheels.
- The keys turn the crank while the bench is empty, though the crank isn't shown.
- After a reload, Back to the bare address opens the tower that was last played.
- Chromium's lists take a doubled digit as "the next one", so typing 88 in a lap gives 81. The arrow keys reach such numbers.

## What's proved

The proofs cover the code in site/src/rules, for every input on which it finishes. They don't cover the page that calls it.

- **The tower tells the truth.** Each beat of a stretch, the log, a wrong call or a reading has its true strength. Every tower's laps differ, and its midnight is the first beat on which all its wheels strike, which is after beat 60. A dealt tower has its level's number of wheels and range of laps. A slow tower's midnight is after beat 10,000.
- **The wheels stay secret until the end.** Two towers of one level that have sounded the same, after the same moves, give the page the same answers to all that it can ask. The compiler stops a view from getting round this by reading the wheels, dealing them again or trying moves on a copy. This doesn't cover state/session.stet, state/moves.stet and rules/journal.stet, or how long anything takes. Nor does it stop a cheat, who can deal the same tower in another browser.
- **Candles are charged fairly.** A stretch with a new beat costs exactly one, and is refused only if there are none or the game is over. Replaying a stretch or the log is always free, and T and B are never given a beat that hasn't been heard.
- **Calls are judged fairly.** While the game is on, a call wins if and only if it names midnight, is spared just for the reasons above, and otherwise costs exactly one. The reason that's given, the list of wrong calls, the number of stars and when the game ends all follow the rules above. No move gives back a candle or a call, or changes a finished game.
- **A bench is judged fairly.** It matches, and fills in your call, just when the rules above say. It's encouraged only if it's full and keeps the rules of every tower. While the game is on, such a bench is encouraged if and only if the game would have gone the same way in a tower of those wheels. Each beat has the right number of marks of each kind. Aiming and the log list exactly the beats that they should.
- **The crank stops where it should.** Crank, Back, Next strike and Rewind go where the rules above say, and change no wheel. A latched wheel is always striking, and Back undoes a Crank that moved.
- **A slow tower's ending gives good advice.** Its stretches do tell apart all the sets of wheels that were found to fit the log. Finding the sets is only tested.
- **Saves and links read back.** A game that's rebuilt from its record and its tower is the same game, and saving one tower leaves the others alone. The save reads back from its text, and a tower from its name in any capitals.

## What's checked as it runs

A tower of the first five levels is dealt again unless listening from the start, up to par, leaves just one set of wheels. A slow tower, but for the lesson, is dealt again unless it rewards aiming. Both checks rely on the search for sets, which is only tested. A save is checked as it's read.

## What's only tested

- **The code never panics or hangs,** and so dealing ends.
- **The search finds every set of wheels that fits,** on which the count and "You've heard enough" depend. It's compared with a separate, plain solver on 60 games at each level.
- **The ending's stretches start from 121 to 360,** and just one is named if that's enough.
- **Towers keep their wheels** from one version to the next. The tests pin about 2,000 towers at each of the first five levels, about 200 at each slow one, and a save in today's format.
- **The page says, draws and sounds what the rules give it,** and each button uses the right rule. The tests play set games and random ones, count strikes by hand, and compare the page in pairs of towers that have sounded the same.
- **Wheels remember their first strikes, and typed beats and bad links are handled** as the rules say.
- **The browser keeps the save** through reloads and in two tabs, and play goes on with a full or damaged store. A tab that missed another's save gives back no candle or call, and its first move on an outdated bench only brings that up to date.
- **The page fits screens from 320 pixels wide,** though that's tried in just one set of fonts.
- **A beat's strength can be read back from its loudness,** and six wheels don't clip.

Nobody has judged the sound by ear, or tried the page with a screen reader.

## The code

    stet run --watch    # serves the page, and rebuilds it as you edit
    stet test
    stet prove
    stet release        # writes the site to site/dist

In site/src, rules/ has the game as plain functions with their claims, sound/ has the synthesizer, state/ has the vars, and views/ draws them.

Saves and links name a tower only by its level and number. So don't change what rules/puzzle.stet deals, which also depends on rules/hindsight.stet and on the stretches that rules/telling.stet offers.

A view can ask a game only what package.stet lists. Before you add to that list, cover the new question in the proof in rules/secrecy.stet.

Tests are beside the file that they're about, under the same name, so those of the log and of replays are in views/notebook.tests. Those that span the page are at the top of site/src: app.tests plays whole games, layout.tests measures the page, links.tests tries addresses, and twins.tests looks for leaks of the secret. They all share helpers.tests. rules/by_hand.tests and rules/solver.tests are plain models, which have to stay separate from the code that they check.

The page uses Stet's look, icons, dialog, toasts, tooltips, shortcuts and list_keys. It leaves out tabs, since the levels are links with their own addresses, and data_table, since a stretch or the log is a strip of buttons with nothing to sort or filter. A beat's field draws its own refusal, since Stet's messages for forms would add 5 KB to the download.
