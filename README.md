# Midnight in the Chime Tower

A listening puzzle. Hidden wheels turn in a tower, and each strikes the same chime once a lap. From a few stretches of twelve beats, work out the wheels and name *midnight*, the first beat on which they all strike. There are five levels, from a gatehouse with two wheels to a cathedral with six, whose midnight may be millions of beats away. The page synthesizes all of its sound, and can be played with none.

It's written in Stet, whose pages are experimental, and has only been tried in Chromium.

    stet run --watch    # serves the page, with Node 22.15 or later
    stet test
    stet prove
    stet release        # writes the site to site/dist

## How to play

1. **Listen** from any beat up to 999,999,999,999. A stretch with a new beat in it burns a candle. The page counts the sets of wheels that still fit, so you know when you've heard enough.
2. **Build** rival wheels, by picking two beats or by setting a lap on the bench. Play them alone or against the tower, and see which strikes they explain.
3. **Crank** the bench, and latch each wheel as it strikes. The crank then stops only on that wheel's strikes, so its strides grow. That's the Chinese remainder theorem, done by hand.
4. **Call midnight.** You have three calls. A wrong one sounds that beat, and one that you already knew was wrong isn't counted. There's a star for finding it, one for doing so on the first call, and one for keeping within par.

The page tells you the rules that every tower keeps: its laps all differ, and its midnight always comes, after beat 60. It never encourages a full bench that breaks one. If such a bench matches what you've heard, the notebook names the first rule that it breaks, and the line under the crank warns you too. The crank still turns, but it doesn't light up or fill in your call. What the page says of a bench depends only on what you've heard and been told, so wheels that aren't the tower's may still be encouraged.

Games are saved in the browser. An address such as `?tower=abbey-7` is the same tower for everyone. Press `?` for help and the keys.

## What's proved

These hold for every call that returns. That the code never panics or hangs is only tested.

- A stretch is the chosen beat and the eleven after it, and each beat's strength is exactly the number of wheels that strike on it.
- In every tower the laps all differ, every wheel strikes at midnight, they never all strike earlier, and midnight is after beat 60. Wheels that break one of these are refused, and others are dealt.
- Replaying a stretch is always allowed and changes nothing, even with no candles or after the end. A new stretch costs exactly one candle, and is refused only if there are none or the game is over.
- While the game is on, a call wins if and only if it names the first beat on which every wheel strikes.
- A latched wheel is always striking where the crank stands, and neither the next stop nor the previous one skips a beat on which all the latched wheels strike.
- A bench is judged worth cranking if and only if it's full, is found to match what's been heard, and keeps the rules of every tower. It offers a beat to call if and only if it's fully latched and keeps them. Listing the bench's wheels, and finding whether they match, are only tested.
- When wheels are refused, the reason is the first that applies of a repeated lap, never meeting, and meeting by beat 60, and the beat that's given is their first meeting. That the notebook shows this reason is only tested.
- Whatever is on the bench, a beat's list of marks has exactly one for each of the tower's strikes, besides the bench's extras.
- A game that's rebuilt from its record is the same game. Writing that record to the browser and finding it again are only tested.

## What's only tested

- A dealt tower has its level's number of wheels and range of laps, and listening from beat 1 singles it out within par.
- The count of sets that fit agrees with trying every set, for three wheels.
- The notebook, the crank and the call form encourage a full, matching bench just when it keeps the rules, on chapel benches of every kind that are judged by trying each beat.
- Each beat's strength can be read back from the loudness of the samples, and six wheels don't clip. The sound has been measured, but nobody has judged it by ear.
- Which rival gets which mark, the stars, and all that the page draws, says and sends to the speaker, including after reloads, in two tabs, with a full or damaged store, and at a phone's width.

## The code

In site/src, rules/ has the game as plain functions with their claims, sound/ has the synthesizer, state/ has the vars, and views/ draws them. Saves and links name a tower only by its level and number, so don't change what rules/puzzle.stet deals.

The page uses Stet's look, icons, dialog, toasts, tooltips, shortcuts and list_keys. It leaves out tabs, since the levels are links with their own addresses, and data_table, since a stretch is a strip of buttons with nothing to sort or filter.
