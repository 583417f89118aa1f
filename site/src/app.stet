import ./state/session
import ./views/listening { Listening }

view Page() {
  <div class="page dark">
    <h1>"Midnight in the Chime Tower"</h1>
    <main>
      <h2>"{session.puzzle.level.title} No. {session.puzzle.number}"</h2>
      <Listening/>
    </main>
  </div>
}
