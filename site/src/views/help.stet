import widgets/dialog
import widgets/shortcuts
import ../rules/game { calls_allowed }
import ../rules/level { slow_log_size }
import ../rules/replay { last_log_start }
import ../rules/tower { quiet_beats }
import ../state/commands
import ./example { Example }

pub view Help() {
  <dialog.Dialog class="help" aria-labelledby="help-title" on.close={commands.close_help()}>
    <h2 id="help-title" tabindex="-1" autofocus>"How to play"</h2>
    <Example/>
    <ol>
      <li>
        <b>"Listen. "</b>
        "Jump to any beat, and hear a dozen from there. A new stretch burns a candle, and whatever "
        "you've already heard is free to replay."
      </li>
      <li>
        <b>"Build. "</b>
        "Pick two beats to make a wheel that goes round once between them. Its number replaces each "
        "bell that it explains, and a dashed mark is a strike that the tower didn't make. "
        "Change a wheel's lap, and it goes on striking on the beat that you chose as its first strike. "
        "Play Both to hear the tower in your left ear and your bench in your right."
      </li>
      <li>
        <b>"Crank. "</b>
        "Latch each wheel as it strikes, and the crank takes longer and longer strides. "
        "Next strike cranks on until an unlatched wheel strikes. Or work it out on paper. "
        "The tower answers each turn for free, in your left ear, and a line under the crank's beat "
        "counts its strikes and your bench's. Until the game is over, it answers only on beats that "
        "you've heard."
      </li>
      <li>
        <b>"Call midnight. "</b>
        "It always comes, and never before beat {quiet_beats + 1}. You have {calls_allowed} calls. "
        "There's a star for finding it, one for doing so on the first call, and one for burning no "
        "more candles than par. A wrong call sounds its beat, and the ending lists those that you paid for."
      </li>
    </ol>
    <h3>"Slow towers"</h3>
    <p>
      "In a lighthouse or an observatory, many stretches are silent, so it matters where you jump."
    </p>
    <ul>
      <li>
        <b>"Read the log. "</b>
        "The keeper has noted beats 1 to {slow_log_size}. They count as heard, but burn no candle. "
        "The log shows those on which the tower or your bench strikes, and the rest are silent. "
        "Several sets of wheels fit it, so pick its beats in pairs to build a guess."
      </li>
      <li>
        <b>"Replay it. "</b>
        "The log's Tower, Bench and Both play twelve of its beats for free, even after the end. "
        "Choose the first, from 1 to {last_log_start}. T and B play those too, until you've burned a candle."
      </li>
      <li>
        <b>"Aim. "</b>
        "Type in “From beat”, and the page says for free where your bench would strike in that stretch. "
        "Listen where your guess would strike and another wouldn't. Two well-chosen stretches are always enough."
      </li>
    </ul>
    <h3>"Links"</h3>
    <p>
      "A link opens the same tower for everyone, and capitals in its name don't matter. "
      "If it names no tower, the page tells you which one it opened instead."
    </p>
    <details>
      <summary>"Keyboard"</summary>
      <shortcuts.Sheet commands={commands.all}/>
    </details>
    <footer>
      <button class="primary" on.click={commands.close_help()}>"To the tower"</button>
    </footer>
  </dialog.Dialog>
}
