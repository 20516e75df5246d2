import icons { Icon }
import widgets/tabs
import ./views/floor_plan { FloorPlan }
import ./views/legend { Legend }
import ./views/period_tabs { PeriodTabs }
import ./views/seat_table { SeatTable }

view Page() {
  <main class="app">
    <header class="masthead">
      <span class="logo"><Icon name={icons.headset}/></span>
      <hgroup>
        <h1>"Call Floor Voice Spill"</h1>
        <p>"Whose voice do your callers hear? Move desks and screens, and find out."</p>
      </hgroup>
    </header>
    <PeriodTabs/>
    <tabs.Panel id="periods" class="workspace">
      <section class="board"><FloorPlan/><Legend/></section>
    </tabs.Panel>
    <section class="details"><SeatTable/></section>
  </main>
}
