// Which call is on show. It stays there, whatever its switch comes to be called.
import browser
import ./diagram
import ./finding { Bookmark }
import ./rules/fragments { CallId }
import ./rules/stitch { Call }
import ./state
import ./workbench { Workbench }

var chosen: Bookmark? = none

// Another tab may have renamed the chosen call's switch.
live sought: Bookmark? = @chosen.map(marked => Bookmark {
  ..marked,
  id: CallId { ..marked.id, switch: state.bench.name_for_noted(marked.id.switch) },
})

pub live call: Call? = find_call(state.run.outcome.calls, @sought)

fn find_call(calls: [Call], bookmark: Bookmark?) -> Call? {
  if bookmark is some(wanted) and finding.marked(calls, wanted) is some(found) { return found }
  diagram.most_telling(calls)
}

pub fn choose(bookmark: Bookmark) {
  @chosen = bookmark
  Window.scroll_into_view("call")
}

// This is called just before a step of this tab's own makes `next` the workbench.
pub fn follow_step(next: Workbench) {
  if edit @chosen is some(bookmark) {
    bookmark.id.switch = state.bench.name_after_step(bookmark.id.switch, next)
  }
}
