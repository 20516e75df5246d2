// The page's layout. The rules are in rules/, what the page remembers is in state/, and its parts
// are in views/.
import widgets/tabs
import widgets/toasts
import widgets/tooltips
import ./state/document
import ./state/keys
import ./state/notices
import ./state/viewing
import ./views/details { Details }
import ./views/floor_plan { FloorPlan }
import ./views/inspector { Inspector }
import ./views/legend { Legend }
import ./views/masthead { Masthead }
import ./views/moved_notice { MovedNotice }
import ./views/period_tabs { PeriodTabs }
import ./views/suggestions { Suggestions }
import ./views/toolbar { Toolbar }

view Page() {
  <main class="app" on.keydown={keys.press_anywhere(event)}>
    <Masthead/>
    if document.is_unreadable {
      <p class="alert warning">
        "The plan that was saved here can't be read, so this is the sample."
      </p>
    }
    <PeriodTabs/>
    <tabs.Panel id="periods" class="workspace">
      <section id="board" class="board"><Toolbar/><FloorPlan/><Legend/></section>
      <aside>
        if viewing.selected is some(piece) { <Inspector piece={piece}/> } else { <Suggestions/> }
      </aside>
    </tabs.Panel>
    <Details/>
    if not notices.listed_moves.is_empty() {
      <MovedNotice key={notices.listed_moves} moves={notices.listed_moves}/>
    }
    <toasts.ToastList/>
    <tooltips.Tooltips/>
  </main>
}
