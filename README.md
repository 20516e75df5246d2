# Call Floor Voice Spill

An office plan that estimates how much of each agent's voice reaches the neighboring headsets, shift
by shift, as desks and screens are moved. It names the worst neighbor of every seat, and suggests
which desks the night shift should use and where the spare screens would help most.

It runs in the browser, with no server. It's written in Stet, whose pages are experimental, and has
been tried only in Chromium.

    stet run --watch    # serves it at http://127.0.0.1:8080
    stet test           # needs Chromium for the page's tests
    stet prove

## Using it

- **Choose a time** in the tabs on top. There's one for each shift, and one for each handover. The
  number on a head is what that headset picks up, and an arrow comes from its worst neighbor.
- **Drag** a desk, a partition or a screen to move it, or a head to change that agent's desk.
  A finger works too, so scroll the page from outside the plan.
- **Click a seat** to see whose voices reach it and by what path, and to turn the desk or the agent.
- **Pinch** anywhere on the plan to zoom and pan, which never changes it. A second finger, even one
  that misses the plan, drops any drag, and nothing can be dragged until all have lifted.
- **Zoom** with the buttons above the plan too. A piece that Tab reaches, that's added, or whose
  agent is chosen in the table comes into view, at the same zoom. One that's pressed stays where it
  is.
- **Take a suggestion** from beside the plan. Any shift can be reseated. Click the bare floor to get
  the suggestions back after selecting something.
- **Below the plan** are the worst neighbors, the roster with the shifts' hours, and the room's
  size, its stock of screens and the level that counts as overheard. In a Desk or Shift menu, a
  choice that's reached by keys is made on Enter or on leaving the menu. Escape or Ctrl+Z drops it.
  In a Shift hours menu, Ctrl+Z just puts all six back to the saved hours, if they differ from
  those.

An edit that sends agents to other desks says who went where. More than five moves are listed one
to a line, in a box that scrolls and takes the focus. It stays until it's closed or the plan changes
again, by an undo or another tab too, and any dialog opens over it. Other notices go by themselves,
and the same words never show twice at once.

Every change is saved in the browser, though one that crashes may lose the last minute's. The last
200 can be undone, until the page is reloaded or another tab changes the plan. What's typed in a
form isn't kept until it's submitted. The Plan menu saves a file or starts an empty floor, and "How
it works" lists the keys.

Open, "Start an empty floor" and "Load the sample floor" ask before they replace the plan, and offer
to save it to a file first. They don't ask if it's the unchanged sample, the unchanged empty floor
or the same as the one coming in. Undo brings a replaced plan back.

## A desk that's out of service

Select a desk and tick **Out of service**, or press O. The same puts it back in service. Either is
one change, which Undo takes back.

- The mark covers all shifts. Anyone who has the desk goes to another, and the notice says who went
  where. Putting it back moves nobody.
- It's still furniture, which keeps its number and can be moved, turned or removed. On every tab,
  its chair is crossed out and it says "Out of service". A screen reader says so too.
- No edit, sheet or suggestion gives it to anyone. It can't be chosen in a Desk menu, and a head
  that's dropped on it goes back, with a notice that says why.
- A sheet's row that names it is a mistake, unless that agent is on leave.
- The mark is kept in the browser and in the plan file. Older plans open with every desk in service,
  and a new desk starts in service.

Where the ticket was silent:

- Its agents are reseated just as if the desk had been removed. If no other is free, as few as
  possible move to make room. If everyone can't be seated without it, the mark is refused, and the
  notice says who'd have no desk.
- A screen may still be suggested along it, since it's still furniture.
- A file isn't opened if it seats someone at such a desk, or marks a desk that it doesn't have.

## The roster as a spreadsheet

Under "Roster and shifts", **Save as CSV** writes Name, Shift, Voice and Desk, in roster order.
**Bring in a sheet** takes pasted cells or a CSV file.

- The first row that isn't blank has the headings: Name and Shift, and optionally Voice and Desk, in
  any order. Tabs separate cells if the headings have one, and otherwise commas. Other columns
  are ignored, and blank rows, capitals and outer spaces don't count.
- Shift is Day, Mid, Night or On leave. A blank Voice stays as it is, or is Normal for someone new.
  A known agent keeps their spelling, facing and place on the roster, and new ones go last. Agents
  who are missing from the sheet stay as they are, unless you choose leave or removal.
- The sheet is one change, so only where it ends has to fit. An agent gets the desk that their row
  names, unless they're on leave. Of the others, as few as possible move, and then as few as
  possible whose shift didn't change. A refusal says whether it would fit without the named desks.
- Every wrong row is listed at once, by its number in the spreadsheet, and the text stays to be
  corrected.
- The preview begins with any warnings, whatever else it says. They don't keep a sheet from being
  applied. One names the ignored columns, by heading, or else by position unless they're wholly
  blank. The other gives every cell that runs over more than one line, with its row's number.
- Nothing changes until the preview is applied, and one Undo takes it all back. If the plan changes
  meanwhile, the preview is worked out again.

Where the ticket was silent:

- A row that's blank in those four columns is ignored, whatever the others hold. A blank Shift
  beside a name is a mistake. A line break in a new name becomes a space.
- A quote that's never closed is a mistake too. Its row and those below get no other mistake or
  warning until it is. A repeated Name, Shift, Voice or Desk is a mistake, and isn't called ignored.
- A saved name that a spreadsheet would run or convert, such as `=1+1` or `007`, has a `'` before
  it, which comes off again on the way in.
- A file that isn't UTF-8 is read as Latin-1, with a warning, which suits most of Excel's plain
  "CSV". One that can't be, such as a workbook or one with curly quotes, is refused with advice.

## The estimate

A voice is 54, 60 or 66 dB(A) a meter ahead of the mouth. On its way to a headset, it loses:

| For | Decibels |
|-|-|
| Facing an angle θ away | 3.5 × (1 − cos θ) |
| A distance of r meters | 20 log r |
| A detour of z meters over the partitions | 10 log(3 + 20 z / 0.686), up to 15, as in ISO 9613-2 at 500 Hz |

The detour follows a string that's pulled tight over every partition and screen in between. Mouths
and microphones are 1.2 m high, so a partition that's no higher stops nothing. A seat's level is
that of all its neighbors talking at once. Echoes, sound that bends round the end of a screen, and
a headset's noise canceling are left out, so it's for comparing layouts. It hasn't been checked
against measurements, and the limit of 58 dB is only a starting point.

Both suggestions lower the sound power at all the headsets, added up over the hours worked. The
desks come from a search by swaps, from many starting points. The screens are placed one at a time,
along the desks' fronts and sides. Neither is sure to find the best arrangement. New desks are only
suggested if they cut what that shift hears and spills by 2%. The figures beside them are for
everyone who's at work during its hours, so they include a shift that it overlaps.

The desk search passes over any seating that would leave more agents overheard, either in that
figure or over the whole day. The count on a single tab may still rise, if another's falls. It
lists just those who move, and moves nobody from a desk that it would give to someone with the same
voice and facing.

## Its limits

- **Sound doesn't bend round a screen's ends,** which flatters screens. One between two desks in a
  row counts as 9.6 dB, and the same formula over its top and both ends gives 6.5.
- **Furniture may overlap,** except for chairs. A partition through the very middle of a chair stops
  nothing for that seat, and 10 cm away it can stop 7 dB. Desks that overlap by even 2 cm get no
  screen suggested between them, and nor do chairs back to back.
- **The page knows of no aisles or doors.** In rows that face one way, 180 cm apart, screens can
  close a seat in but for gaps of 40 cm. So beside suggested screens, it says to check that everyone
  can still get out.
- **A stray `"` can join a sheet's rows.** Two ditto marks look just like one cell of several lines,
  and are read as that, so the lines between them are lost. The page warns of it, and doesn't guess.
- **A large floor is slow.** With 96 desks, an edit took about 0.1 s and suggestions 1.5 s. With 210
  that was 0.4 s and 14 s, and with 324, 0.5 s and 47 s. Those reseated the day shift, with agents
  facing every way. When the quietest desks would leave more overheard, a second search is needed,
  and it takes up to twice as long. A sheet's preview took 0.3 s for 200 agents at 96 desks, and
  0.8 s for 656 at 324.

## The rules that it keeps

These are proved, for every plan. A seating is a way to give everyone on a shift a desk in service.

- **Every agent on a shift has exactly one desk.** It exists, and nobody whose hours overlap theirs
  has it too. That holds after every edit, sheet and suggestion.
- **Nobody ever sits at a desk that's out of service,** and a new desk starts in service.
- **Marking a desk that nobody has, or putting any desk back, changes nobody's seat or level,** and
  is never refused. Marking any desk leaves the other marks, the furniture and the roster alone.
- **Agents whose shifts never overlap are never reported as disturbing each other,** at a seat or
  as the pair that a suggested screen would part.
- **Everyone who's at work has a reading,** which lists the voices that reach their own desk. It has
  just the others who are at work then, and the worst neighbor is the loudest of those. Each figure
  is the estimate for that neighbor's voice, chair and facing, past every partition and screen.
- **Empty desks add no noise,** and nor does anyone who's off shift or on leave. They change no
  reading, and none of the voices that the noise map is drawn from.
- **Changing the roster or the hours, or removing a desk, is only refused for want of a desk if no
  seating exists.**
- **Removing a desk moves just its own agents,** if that's enough to seat everyone.
- **A roster change that leaves one agent in need of a desk moves nobody else,** if that's enough to
  seat everyone. Who moves when several need desks, as after new hours, is mostly only tested, and
  isn't always the fewest.
- **Dragging furniture reseats nobody,** and dragging a head moves no furniture.
- **An agent who's sent to a desk gets it, or nothing changes.** Only those in the way move. It's
  always refused if the desk is out of service, and otherwise only if someone is in the way. Two
  agents on one shift can always swap.
- **Every row that's read from a sheet goes in.** Its agent gets the row's shift, and its voice and
  desk if it gives them. Known agents keep their spelling and facing, and nobody else is added.
  Missing agents keep their shift, go on leave or are removed, as you chose. One who stays may still
  change desks.
- **A column with anything in it is listed as ignored,** unless it has one of the four headings.
  Telling those headings, and what's blank, is only tested.
- **A sheet is only refused for want of desks if no seating has its named desks.** The refusal is
  right about whether it would fit without them.
- **A sheet changes nobody whom its preview doesn't name,** and never the floor or the hours.
- **Suggestions never use more screens than the center owns,** counting those already out, and the
  floor never has more on it than that. Taking the suggestion adds just the listed screens.
- **A desk suggestion moves no other shift,** and leaves the floor and the roster alone.
- **Each agent has a name of their own,** in a file too, and a name is only refused if it's blank or
  taken.

The proofs are about site/src/rules/. They don't rule out a crash, or say that the page hands those
rules the right plan and time and shows their answers. They take a shift's hours, and which names
count as blank or the same, from code that's only tested. They'd also allow suggesting nothing.

These are checked at run time:

- **A desk suggestion never raises the number of agents overheard,** during that shift or over the
  day. Each one is counted again, as the page counts, before it's offered, and it's proved that none
  skips that check. The counting itself is only tested.
- A file or a saved plan isn't opened if it breaks a rule about desks or the one about screens.

These are only tested:

- The estimate's arithmetic, and adding the voices up. The levels are compared with figures that
  were worked out by hand, and both the readings and the map's levels with a slow model, on
  generated floors with barriers at any angle.
- That the tabs cut the day wherever someone comes or goes, and the ratings and averages.
- That marking a desk which someone has follows the same rules as removing it.
- That a change which has to make room moves as few agents as possible, and always the same ones,
  and that new hours move only those who'd meet at their desk. That's tried on small generated
  floors, against a search of every seating. So is that sending an agent to a desk is only refused
  if those in the way can't all be seated without moving anyone else.
- Reading a sheet's text into rows, finding every cell of several lines, and that no other column
  is called ignored. The page is tried with generated sheets, to see that it shows both warnings.
- That a pinch zooms and changes nothing, which is tried with emulated touch and on no real phone.
- That a notice of who moved can be read to its end, and that no notice shows twice at once.
- That a preview is of the sheet that was read, that it gives every change to those whom it names,
  and that "Nothing would change" is true.
- That a sheet which fits gets its seats without a crash, with the fewest moves, and always the same
  ones. That's tried against every seating on small floors.
- That a sheet's mistakes are all found, that its new agents go last, and that a saved roster
  changes nothing when it's brought back, which is tried with generated names.
- That a desk suggestion moves nobody for the sake of someone with the same voice and facing.
- That furniture which fits isn't refused, and that a saved plan reads back as it was.
- That a desk stays out of service while furniture is moved, added or removed, and that an older
  plan opens with every desk in service.
- That the suggestions are good. On small generated floors, the desks are compared with every
  seating that leaves no more overheard, and each screen with every other site. Suggested screens
  stand inside the walls, and clear of the furniture but for 4 cm at each end, where they may meet
  it.
- All that the page draws and does: its tables, arrows and noise map, dragging, pinching, panning,
  the keys, undo and saving. That includes asking before a plan is replaced, applying just the plan
  that was previewed, and refusing an edit if another tab has saved a plan that this one hasn't yet
  heard of.

## Where the brief was silent

- There are three shifts, with the same hours every day. One that starts as another ends doesn't
  overlap it, so the two can share desks.
- An edit that takes someone's desk sends them to one that's free for their whole shift. If there's
  none, as few agents as possible move to make room, from any shift. The notice names all who moved.
  Sending an agent to a chosen desk never makes room in that way, except by a sheet.
- If two who share a desk both get new hours and now meet, it's kept by the one whose shift overlaps
  more of the others, and then by the one who's earlier on the roster.
- Screens are all 140 cm wide and 160 cm high, and stay put between shifts. Partitions are built
  in, and don't count against the stock.
- Two chairs stay 60 cm apart. Other furniture may be dragged so that it overlaps.
- If two neighbors are equally loud, the one who's earlier on the roster is named as the worst.
- Names that differ only in capitals, spacing or invisible characters are the same. A file with a
  blank or repeated name is refused, with a notice that says which. If an earlier version left such
  a plan in the browser, it opens with those names numbered, as in "Paolo 2" or "Agent 1".

## The code

site/src/rules/ has the model, its claims and the searches, with no page in them, and its proofs/
has the lemmas about seating. site/src/state/ has what the page remembers and how that changes, and
site/src/views/ draws it.

The page uses Stet's look, data_table, code_view, zoomable, gestures, undo, uploads, icons, tabs,
menus, dialog, toasts, tooltips and shortcuts. It leaves extra/sortable, since furniture is placed
freely and not put in order, extra/panes, since the side column has one good width and stacks on a
phone, and range_slider, since a shift's hours can run past midnight. The roster's menus are the
browser's own and not menus.Select, in which Tab closes the list without picking. A preview has
plain lists and not data_table, whose cards would make 200 rows very long on a phone, or diff_view,
which compares text and not agents. A long list of moves isn't a toast, which is plain text and
would lie over a dialog's buttons.
