import widgets/dialog
import widgets/toasts
import widgets/tooltips
import ./editors { Editor }
import ./on_show
import ./state
import ./views/batch_editor { BatchEditor }
import ./views/call { CallPanel }
import ./views/closing { ClosingDialog }
import ./views/ledger { Ledger }
import ./views/results { Results }
import ./views/sidebar { Sidebar }
import ./views/switch_editor { SwitchEditor }
import ./views/tariff_editor { TariffEditor }
import ./views/top_bar { TopBar }
import ./views/warnings { WaitingSwitches }
import ./views/welcome { SampleNotice, Welcome }

// Success, as in closing a run, is announced only once the browser has said that it's on disk.
claim before toasts.show(_, kind, _) { kind is not :success or Storage.set_file returned true }

view Page() {
  if state.is_loading { return }

  <TopBar/>
  if state.is_unreadable { <UnreadableWork/> } else { <Bench/> }
  <dialog.ConfirmDialog/>
  <toasts.ToastList class={if editors.current is none { "" } else { "over-editor" }}/>
  <tooltips.Tooltips/>
}

view UnreadableWork() {
  <main class="flow narrow">
    <p class="alert danger" role="alert">
      "The work that's saved in this browser can't be read. It has been left as it is, and nothing "
      "can be changed. Try reloading the page, or erase everything to start again."
    </p>
    <p><button class="danger" on.click={sidebar.erase()}>"Erase everything"</button></p>
  </main>
}

view Bench() {
  <div class="bench">
    if state.bench.is_sample { <SampleNotice/> }
    <WaitingSwitches/>
    <Sidebar/>
    <main>
      if state.bench.batches.is_empty() {
        <Welcome/>
      } else {
        <Ledger/>
        if on_show.call is some(shown) { <CallPanel call={shown}/> }
        <Results/>
      }
    </main>
  </div>
  if editors.current is some(editor) { <OpenEditor editor={editor}/> }
}

view OpenEditor(editor: Editor) {
  match editor {
    :new_batch => <BatchEditor key={0} batch={none} line={none}/>
    :batch(name, line) => <BatchEditor
      key={name}
      batch={state.bench.batch_named(name)}
      line={line}
    />
    :tariff => <TariffEditor/>
    // Another tab may have closed the run meanwhile.
    :closing(run) => if run == state.bench.run_number() { <ClosingDialog number={run}/> }
    // A draft lasts through another tab's rename, but isn't handed to a switch that takes the name.
    :switch(name) => for place, switch in state.bench.switches key place {
      if switch.name == state.bench.name_for_noted(name) {
        <SwitchEditor key={name} switch={switch}/>
      }
    }
  }
}
