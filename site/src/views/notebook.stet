// The keeper's log and the stretches that have been heard, with a mark for each strike.
import icons { Icon }
import ../rules/appraisal { Appraisal, appraise }
import ../rules/marks { Tally, tally, worth_showing }
import ../rules/replay { last_log_start }
import ../rules/stretch { Stretch }
import ../rules/tower { Flaw, quiet_beats }
import ../state/calipers
import ../state/commands
import ../state/log_cue
import ../state/playback { Piece }
import ../state/progress
import ../state/session
import ./beats { Beats }
import ./example { Example }

pub view Notebook() {
  if progress.is_notebook_empty { <Example/> } else { <CalipersLine/> }
  if session.game.level.is_slow() { <KeepersLog/> }
  for stretch in session.game.stretches.sorted_by(stretch => stretch.start) {
    <StretchRow stretch={stretch}/>
  }
}

view CalipersLine() {
  live appraisal = appraise(session.bench, session.game.clues())

  <div class="calipers-line hint" class.open={calipers.anchor is not none}>
    <Icon name={icons.drafting_compass}/>
    <p class="calipers" aria-live="polite">{calipers_hint(@appraisal)}</p>
    if calipers.can_undo {
      <button class="small" on.click={calipers.undo()}><Icon name={icons.undo_2}/>"Undo"</button>
    }
  </div>
}

fn calipers_hint(appraisal: Appraisal) -> Text {
  match appraisal {
    :mismatched | :incomplete => building_hint()
    :flawed(flaw) => "Your wheels explain every bell, but {objection(flaw)}"
    :miscalled(beat) => "Your wheels explain every bell, but they first meet on beat {beat.with_commas()}. The tower's met sooner."
    :plausible => "Your wheels explain every bell. The crank will find their midnight."
  }
}

fn objection(flaw: Flaw) -> Text {
  match flaw {
    :same_lap => "two have the same lap. The tower's never do."
    :never_meet => "they never all strike together. The tower's do."
    :too_early(beat) => "they all strike on beat {beat}. Midnight comes after beat {quiet_beats}."
  }
}

fn building_hint() -> Text {
  level = session.game.level
  if session.bench.free_axle() is none {
    return "The bench is full. Remove a wheel to try another."
  }

  anchor = calipers.anchor else return "Pick two beats to build a wheel that strikes on both."
  span = calipers.span else return "From beat {anchor.with_commas()}, pick the wheel's next strike."
  if level.allows_lap(span) { return "That's a lap of {span}." }
  "A lap here is from {level.shortest_lap} to {level.longest_lap} beats, not {span.with_commas()}."
}

view KeepersLog() {
  live log = session.game.log()
  live shown = worth_showing(session.bench, @log)

  // A pick leaves with its beat, or there'd be nothing to press to take it back.
  task drop_hidden_pick {
    restart on @shown

    anchor = calipers.anchor else return
    is_in_a_stretch = session.game.stretches.any(stretch => stretch.has(anchor))
    if not is_in_a_stretch and not @shown.any(clue => clue.beat == anchor) { calipers.put_down() }
  }

  <article class="log">
    <header>
      <h4>"The keeper's log, beats 1–{@log.size}"</h4>
      <Agreement tally={tally(session.bench, @log)}/>
      <div class="replay">
        <LogStartField/>
        <Players stretch={Stretch { start: log_cue.start }}/>
      </div>
    </header>
    <Beats row="log" clues={@shown}/>
    <p class="hint">
      "The keeper noted these beats for you, so they count as heard and burn no candle. "
      "Only those on which the tower or your bench strikes are shown. The rest are silent."
    </p>
  </article>
}

view LogStartField() {
  <label>
    "Replay from beat"
    // A list of numbers has no use for letters, so T and B can follow straight on from a choice.
    <select
      value={log_cue.start}
      on.change={log_cue.choose(value)}
      on.keydown={commands.press(KeyEvent { ..event, in_text_field: false })}
    >
      for start in 1..=last_log_start { <option value={start}>"{start}"</option> }
    </select>
  </label>
}

view StretchRow(stretch: Stretch) {
  live is_new = playback.is_playing(:first_hearing, stretch)
  live clues = session.game.clues_in(stretch)

  <article class="stretch" data-start={stretch.start}>
    <header>
      <h4>"Beats {stretch.span()}"</h4>
      if not @is_new { <Agreement tally={tally(session.bench, @clues)}/> }
      <Players stretch={stretch}/>
    </header>
    <Beats row="{stretch.start}" clues={@clues} is_new={@is_new}/>
  </article>
}

view Agreement(tally: Tally) {
  <p class="agreement">
    if tally.is_match() {
      <span class="matched"><Icon name={icons.check}/>"Matched"</span>
    }
    if tally.unexplained > 0 { <span>"{tally.unexplained} unexplained "</span> }
    if tally.extra > 0 { <span class="too-many">"{tally.extra} extra"</span> }
  </p>
}

view Players(stretch: Stretch) {
  <div class="players">
    <PlayButton piece={:tower} stretch={stretch} label="Tower"/>
    <PlayButton piece={:bench} stretch={stretch} label="Bench"/>
    <PlayButton piece={:both} stretch={stretch} label="Both"/>
  </div>
}

view PlayButton(piece: Piece, stretch: Stretch, label: Str) {
  live is_playing = playback.is_playing(piece, stretch)

  <button
    class="ghost small"
    aria-label="{label}, beats {stretch.span()}"
    aria-pressed={@is_playing}
    disabled={piece != :tower and session.bench.wheels().is_empty() and not @is_playing}
    on.click={if @is_playing { playback.stop() } else { playback.play(piece, stretch) }}
  >
    <Icon name={if @is_playing { icons.square } else { icons.play }}/>
    {label}
  </button>
}
