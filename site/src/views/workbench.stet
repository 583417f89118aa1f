// The panel in which the player builds rival wheels.
import icons { Icon }
import ../rules/bench { Rival }
import ../rules/wheel { Wheel, have_different_laps }
import ../state/playback
import ../state/session
import ../state/wheel_setter { wheel_setter }
import ./crank { Crank }
import ./gear { Gear }

pub view Workbench() {
  <section class="panel" aria-labelledby="bench-title">
    <h3 id="bench-title">"Build rival wheels"</h3>
    <ol class="axles" tabindex="-1">
      for axle, mounted in session.bench.axles key axle {
        <li class="axle-{axle}">
          if mounted is some(rival) {
            <RivalRow axle={axle} rival={rival}/>
          } else {
            <EmptyAxle axle={axle}/>
          }
        </li>
      }
    </ol>
    if not have_different_laps(session.bench.wheels()) {
      <p class="twins">"Two of these have the same lap. The tower's never do."</p>
    }
    if session.bench.wheels().is_empty() {
      <p class="hint">
        "This is your bench. Build wheels that sound just like the tower's, and then crank them on to midnight."
      </p>
    } else {
      <Crank/>
    }
  </section>
}

view EmptyAxle(axle: Size) {
  fn add() {
    var lap = session.game.level.shortest_lap
    while session.bench.wheels().any(wheel => wheel.lap == lap) { lap += 1 }
    session.mount(axle, Wheel { lap, first: 1 })
    Window.focus("lap-{axle}")
  }

  <button class="plain vacant" on.click={add()}>
    <span class="socket"><Icon name={icons.plus}/></span>
    "Add wheel {axle + 1}"
  </button>
}

view RivalRow(axle: Size, rival: Rival) {
  live level = session.game.level
  live name = "wheel {axle + 1}"
  live setter = wheel_setter(axle, rival.wheel)

  <Gear class="picture" wheel={rival.wheel} beat={playback.bench_beat}/>
  <Stepper
    id="lap-{axle}"
    label="Lap"
    owner={@name}
    number={rival.wheel.lap}
    low={@level.shortest_lap}
    high={@level.longest_lap}
    on.choose={@setter.set_lap(value)}
  />
  <Stepper
    id="first-{axle}"
    label="First strike"
    owner={@name}
    number={rival.wheel.first}
    low={1}
    high={rival.wheel.lap}
    on.choose={@setter.set_first_strike(value)}
  />
  <button
    class="icon small latch"
    aria-label="Latch {@name}"
    aria-pressed={rival.is_latched}
    data-tip={if rival.is_latched { "Unlatch" } else { "Latch, when this wheel is striking" }}
    disabled={not rival.wheel.strikes(session.bench.beat)}
    on.click={session.change_bench(bench => bench.toggle_latch(axle))}
  >
    <Icon name={if rival.is_latched { icons.lock } else { icons.lock_open }}/>
  </button>
  <button
    class="ghost icon small"
    aria-label="Remove {@name}"
    on.click={session.change_bench(bench => bench.clear(axle))}
  >
    <Icon name={icons.x}/>
  </button>
}

// Stepping past either end goes round to the other, as a wheel would.
view Stepper(
  id: HtmlName,
  label: Str,
  owner: Str,
  number: Int,
  low: Int,
  high: Int,
  on.choose: Int,
) {
  fn step(change: Int) {
    on.choose(low + (number + change - low).floor_mod(high - low + 1))
  }

  <div class="stepper">
    <span aria-hidden="true">{label}</span>
    <button
      class="plain"
      tabindex="-1"
      aria-label="{label} of {owner}, one less"
      on.click={step(-1)}
    >
      "−"
    </button>
    <select id={id} aria-label="{label} of {owner}" value={number} on.change={on.choose(value)}>
      for choice in low..=high { <option value={choice}>"{choice}"</option> }
    </select>
    <button
      class="plain"
      tabindex="-1"
      aria-label="{label} of {owner}, one more"
      on.click={step(1)}
    >
      "+"
    </button>
  </div>
}
