// The field in which a beat is typed. It stops its form from being sent with anything else.
import ../rules/stretch { last_beat }
import ../rules/typed_beat { TypedBeat }

pub view BeatField(id: HtmlName, label: Str, edit entry: TypedBeat?) {
  var is_refused = false

  // The browser's own bubble wouldn't say what's wanted.
  fn refuse() {
    @is_refused = true
    Window.focus(id)
  }

  task forgive {
    run while @entry is not none

    @is_refused = false
  }

  <label>
    {label}
    // Without the pattern, `required` would let spaces alone through.
    <input
      id={id}
      inputmode="numeric"
      autocomplete="off"
      required
      pattern=`\s*\S[\s\S]*`
      value={edit @entry}
      aria-invalid={@is_refused}
      on.invalid={
        event.prevent_default()
        refuse()
      }
    />
  </label>
  if @is_refused {
    <p class="refusal" role="alert">"Enter a whole number from 1 to {last_beat.with_commas()}."</p>
  }
}
