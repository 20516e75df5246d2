import icons { Icon }
import widgets/tabs
import widgets/toasts
import widgets/tooltips
import ./state/document
import ./state/keys
import ./state/viewing
import ./views/details { Details }
import ./views/floor_plan { FloorPlan }
import ./views/inspector { Inspector }
import ./views/legend { Legend }
import ./views/period_tabs { PeriodTabs }
import ./views/suggestions { Suggestions }
import ./views/toolbar { Toolbar }

view Page() {
  <main class="app" on.keydown={keys.press_anywhere(event)}>
    <header class="masthead">
      <span class="logo"><Icon name={icons.headset}/></span>
      <hgroup>
        <h1>"Call Floor Voice Spill"</h1>
        <p>"Whose voice do your callers hear? Move desks and screens, and find out."</p>
      </hgroup>
      <button
        class="ghost icon"
        aria-label="Undo"
        data-tip="Undo"
        disabled={not document.can_undo}
        on.click={document.undo_step()}
      >
        <Icon name={icons.undo_2}/>
      </button>
      <button
        class="ghost icon"
        aria-label="Redo"
        data-tip="Redo"
        disabled={not document.can_redo}
        on.click={document.redo_step()}
      >
        <Icon name={icons.redo_2}/>
      </button>
    </header>
    <PeriodTabs/>
    <tabs.Panel id="periods" class="workspace">
      <section class="board"><Toolbar/><FloorPlan/><Legend/></section>
      <aside>
        if viewing.selected is some(piece) { <Inspector piece={piece}/> } else { <Suggestions/> }
      </aside>
    </tabs.Panel>
    <Details/>
    <toasts.ToastList/>
    <tooltips.Tooltips/>
  </main>
}
