// What the run is made from. Each item opens its editor.
import icons { Icon }
import ../editors
import ../formats/times
import ../state
import ../workbench { Switch }

pub view Sidebar() {
  <aside>
    if not state.bench.switches.is_empty() { <Switches/> }
  </aside>
}

view Switches() {
  <section class="panel switches">
    <header><h2>"Switches"</h2></header>
    <ul>
      for switch in state.bench.switches {
        <li>
          <button
            class="plain item"
            aria-label="Set up {switch.name}"
            on.click={editors.open(:switch(switch.name))}
          >
            <strong>{switch.name}</strong>
            <small class.danger={not switch.mapping.is_finished()}>{summary(switch)}</small>
            <Icon name={icons.chevron_right}/>
          </button>
        </li>
      }
    </ul>
  </section>
}

fn summary(switch: Switch) -> Text {
  if not switch.mapping.is_finished() { return "Its mapping isn't finished" }
  if switch.correction == 0 { return "Clock is on time" }
  "Clock is {times.clock_length(switch.correction.abs())} {if switch.correction < 0 { "ahead" } else { "behind" }}"
}
