# Call Floor Voice Spill

Callers to a support center can often hear other people's conversations. This page helps the floor
manager to find out why, and what to move. It's an office plan that estimates how much of each
agent's voice reaches the neighboring headsets, shift by shift. It names the worst neighbor of every
seat, and suggests which desks a shift should use and where the spare screens would help most.

It runs in the browser, with no server. To start it, run this in the project's folder, and open
http://127.0.0.1:8080.

    stet run --watch

## A walk through the sample

A first visit shows a sample floor with 28 desks, and 28 agents on three shifts. The number on each
head is what that headset picks up, in decibels. From 58 dB, the agent counts as overheard.

1. **Find a seat's worst neighbor.** Choose the Night tab, which says "6 of 7 overheard". The table
   below the plan begins with Ysa, at desk 23, whose headset picks up 63 dB. Her worst neighbor is
   Vince, at desk 20. Click her name, and the panel beside the plan shows that his voice is 60% of
   what her callers hear. It starts at 66.0 dB, loses 5.1 over the 1.8 m between them, and arrives
   at 60.9.
2. **Take the night shift's desks.** Close that panel with its ✕ to get the suggestions back.
   "Quieter desks for Night shift" offers to bring the agents overheard from 6 to 0, and the average
   from 60.8 to 43.7 dB. Seven agents move, among them Vince, from desk 20 to 25. Press **Show
   desks** to see where they'd go, and then **Use these desks**. The tab now says "0 of 7
   overheard".
3. **Place the spare screens.** The center has six to spare. With the night shift reseated, "Where
   spare screens help most" offers to bring the agents overheard all day from 11 to 1, and the
   average from 55.5 to 51.9 dB. The first site, A, is between Paolo and Bea. Press **Show
   screens**, and then **Place 6 screens**. Only the Day + Mid tab has anyone left, with "1 of 21
   overheard".

Press Undo twice to get the sample back. For your own office, choose "Start an empty floor" in the
Plan menu, add desks with the buttons above the plan, and add agents under "Roster and shifts".

## What is proved, checked and tested

The four rules of the brief, SPEC.md, are **proved** for every plan.

1. **Empty desks add no noise,** and nor does anyone who's off shift or on leave. They change no
   reading, and none of the voices that the noise map is drawn from.
2. **Agents whose shifts never overlap are never reported as disturbing each other,** at a seat or
   as the pair that a suggested screen would part.
3. **Every agent on a shift has exactly one desk.** It exists, and nobody whose hours overlap theirs
   has it too. That holds after every edit, sheet and suggestion.
4. **Suggestions never use more screens than the center owns,** counting those already out, and the
   floor never has more on it than that.

More rules are proved, and each subject below lists its own. The proofs are about site/src/rules/.
They don't rule out a crash, or say that the page hands those rules the right plan and time and
shows their answers. They take a shift's hours, and which names count as blank or the same, from
code that's only tested. They'd also allow suggesting nothing.

Two things are **checked at run time.** One is the number overheard in each desk suggestion, and the
other is each plan that's opened. "Suggestions" and "Saving and undoing" give those rules.

Everything else is **only tested.** That includes the estimate's arithmetic, the ratings and
averages, how good the suggestions are, reading a sheet's text, and all that the page draws and
does.

- Levels are compared with figures that were worked out by hand. The readings and the noise map are
  also compared with a slow model, on generated floors with barriers at any angle.
- Who moves, after an edit or a sheet, is compared with a search of every seating on small generated
  floors. So are the suggested desks, and each suggested screen is compared with every other site.
- Sheets are tried with generated names, columns and quotes.
- The page is tried in Chromium, with emulated touch. It hasn't been tried in another browser, on a
  real phone, or with a screen reader or a spreadsheet program.

## The rules

### The estimate

A voice is 54, 60 or 66 dB(A) a meter ahead of the mouth. It loses the following on its way to a
headset.

| For | Decibels |
|-|-|
| Facing an angle θ away | 3.5 × (1 − cos θ) |
| A distance of r meters | 20 log r |
| A detour of z meters over the partitions | 10 log(3 + 20 z / 0.686), up to 15, as in ISO 9613-2 at 500 Hz |

- The detour follows a string that's pulled tight over every partition and screen in between. Mouths
  and microphones are 1.2 m high, so a partition that's no higher stops nothing.
- A seat's level is that of all its neighbors talking at once. The level that counts as overheard is
  set under "Room and screens", along with the room's size and its stock of screens.
- An arrow comes to each seat that isn't quiet from its worst neighbor. If two neighbors are equally
  loud, the one who's earlier on the roster is named as the worst.

It's proved that everyone who's at work has a reading, which lists the voices that reach their own
desk. It has just the others who are at work then, and the worst neighbor is the loudest of those.
Each figure is the estimate for that neighbor's voice, chair and facing, past every partition and
screen.

### The floor

- Drag a desk, a partition or a screen to move it, or a head to change that agent's desk. A finger
  works too, so scroll the page from outside the plan. "How it works" lists the keys.
- Click a seat to see whose voices reach it and by what path, and to turn the desk or the agent.
  Click the bare floor to get the suggestions back.
- Two chairs stay 60 cm apart. Other furniture may overlap, and whatever fits isn't refused.
- Screens are all 140 cm wide and 160 cm high, and stay put between shifts. Partitions are built in,
  and don't count against the stock.
- Zoom with the buttons above the plan, or pinch anywhere on it to zoom and pan. A pinch never
  changes the plan. A second finger, even one that misses the plan, drops any drag, and nothing can
  be dragged until all have lifted.
- A piece that Tab reaches, that's added, or whose agent is chosen in the table comes into view, at
  the same zoom. One that's pressed stays where it is.

It's proved that dragging furniture reseats nobody, and that dragging a head moves no furniture.

### The roster and its shifts

- There are three shifts, with the same hours every day. One that starts as another ends doesn't
  overlap it, so the two can share desks.
- The tabs on top cut the day wherever someone comes or goes, so there's one for each shift and one
  for each handover.
- Names that differ only in capitals, spacing or invisible characters are the same.
- In an agent's Desk or Shift menu, a choice that's reached by keys is made on Enter or on leaving
  the menu. Until then, Escape, Ctrl+Z or Ctrl+Shift+Z drops it, and does nothing else.
- In a Shift hours menu, Ctrl+Z just puts all six back to the saved hours, if they differ from
  those.

It's proved that each agent has a name of their own, in a file too, and that a name is only refused
if it's blank or taken.

### Who gets which desk

A seating is a way to give everyone on a shift a desk that's in service.

- An edit that takes someone's desk sends them to one that's free for their whole shift. If there's
  none, as few agents as possible move to make room, from any shift, and always the same ones.
- New hours move only those who'd meet at their desk. Unless room has to be made, the one whose
  hours didn't change keeps it. If both have new hours, it's kept by the one whose shift overlaps
  more of the others, and then by the one who's earlier on the roster.
- Sending an agent to a chosen desk never makes room in that way, except by a sheet. It's only
  refused for want of a desk if those in the way can't all be seated without moving anyone else.

These rules are proved.

- Changing the roster or the hours, or removing a desk, is only refused for want of a desk if no
  seating exists.
- Removing a desk moves just its own agents, if that's enough to seat everyone.
- A roster change that leaves one agent in need of a desk moves nobody else, if that's enough to
  seat everyone. Who moves when several need desks is mostly only tested.
- An agent who's sent to a desk gets it, or nothing changes. Only those in the way move. It's always
  refused if the desk is out of service, and otherwise only if someone is in the way. Two agents on
  one shift can always swap.

### A desk that's out of service

Select a desk and tick **Out of service**, or press O. The same puts it back in service. Either is
one change, which Undo takes back.

- The mark covers all shifts. The desk's agents are reseated just as if it had been removed. If
  everyone can't be seated without it, the mark is refused, and the notice says who'd have no desk.
- It's still furniture, which keeps its number and can be moved, turned or removed, and a screen may
  be suggested along it. It keeps its mark while furniture is moved, added or removed.
- On every tab, its chair is crossed out and it says "Out of service". A screen reader is told too.
- It can't be chosen in a Desk menu, and a head that's dropped on it goes back, with a notice that
  says why.

These rules are proved.

- Nobody ever sits at a desk that's out of service, whether by an edit, a sheet or a suggestion. A
  new desk starts in service.
- Marking a desk that nobody has, or putting any desk back, changes nobody's seat or level, and is
  never refused. Marking any desk leaves the other marks, the furniture and the roster alone.

### Suggestions

Both suggestions lower the sound power at all the headsets, added up over the hours worked. Neither
is sure to find the best arrangement.

- Any shift can be reseated. Its desks come from a search by swaps, from many starting points, and
  are only suggested if they cut what that shift hears and spills by 2%.
- The figures beside the desks are for everyone who's at work during that shift's hours, so they
  include a shift that it overlaps.
- The list has just those who move. Nobody is moved from a desk that would go to someone with the
  same voice and facing.
- The screens are placed one at a time, along the desks' fronts and sides. They stand inside the
  walls, and clear of the furniture but for 4 cm at each end, where they may meet it.

It's proved that taking the desks moves no other shift and leaves the floor and the roster alone,
and that taking the screens adds just those that were listed.

It's checked at run time that a desk suggestion never raises the number of agents overheard, during
that shift or over the whole day. The search passes over a seating that would, though the count on a
single tab may still rise if another's falls. Each suggestion is counted again, as the page counts,
before it's offered. It's proved that none skips that check, and the counting itself is only tested.

### The roster as a spreadsheet

Under "Roster and shifts", **Save as CSV** writes Name, Shift, Voice and Desk, in roster order.
Bringing that file back changes nothing. A name that a spreadsheet would run or convert, such as
`=1+1` or `007`, is saved with a `'` before it, which comes off again on the way in.

**Bring in a sheet** takes pasted cells or a CSV file, and reads them like this.

- A file that isn't UTF-8 is read as Latin-1, with a warning, which suits most of Excel's plain
  "CSV". One that can't be, such as a workbook or one with curly quotes, is refused with advice.
- The first row that isn't blank has the headings, which are Name and Shift, and optionally Voice
  and Desk, in any order. Tabs separate the cells if the headings have one, and otherwise commas.
- Other columns are ignored, and so is a row that's blank in those four. Capitals and outer spaces
  don't count, and a line break in a new name becomes a space.
- Shift is Day, Mid, Night or On leave, and beside On leave the desk is ignored. A blank Voice stays
  as it is, or is Normal for someone new.
- A known agent keeps their place on the roster, and new ones go last.
- The sheet is one change, so only where it ends has to fit. Of the agents whose desk it doesn't
  name, as few as possible move, and then as few as possible whose shift didn't change. The same
  plan and sheet always give the same seats.

A preview then shows what the sheet would do.

- It gives every change to each agent, or says that nothing would change. Nothing does until it's
  applied, and one Undo takes it all back. If the plan changes meanwhile, it's worked out again.
- It lists every wrong row at once, by its number in the spreadsheet, and the text stays to be
  corrected. Among the mistakes are a blank Shift beside a name, a desk that's out of service, and a
  repeated Name, Shift, Voice or Desk heading, which isn't also called ignored.
- A quote that's never closed is a mistake too. Its row and those below get no other mistake or
  warning until it's closed.
- It begins with any warnings, whatever else it says, and they don't keep a sheet from being
  applied. One names just the ignored columns, by heading, or else by position unless they're wholly
  blank. The other gives every cell that runs over more than one line, with its row's number.

These rules are proved.

- Every row that's read goes in. Its agent gets the row's shift, and its voice and desk if it gives
  them. Known agents keep their spelling and facing, and nobody else is added.
- Agents who are missing from the sheet keep their shift, unless you choose that they go on leave or
  are removed. One who stays may still change desks.
- A column with anything in it has one of the four headings, or is listed as ignored. Telling those
  headings, and what's blank, is only tested.
- A sheet is only refused for want of desks if no seating has its named desks. The refusal says
  rightly whether it would fit without them.
- A sheet changes nobody whom its preview doesn't name, and never the floor or the hours.

### Notices

- An edit that sends agents to other desks says who went where, including anyone who had no desk,
  and that can always be read to its end. A suggestion or a sheet has listed its moves already, so
  its notice doesn't.
- More than five moves are listed one to a line, in a box that scrolls and takes the focus. It stays
  until it's closed or the plan changes again, by an undo or another tab too, and any dialog opens
  over it.
- Other notices go by themselves, and the same words never show twice at once.

### Saving and undoing

- Every change is saved in the browser, though one that crashes may lose the last minute's. What's
  typed in a form isn't kept until it's submitted. The Plan menu saves a file, which Open reads back
  as it was, with any desks that are out of service.
- The last 200 changes can be undone, until the page is reloaded or another tab changes the plan. An
  edit is refused if another tab has saved a plan that this one hasn't yet heard of.
- Open, "Start an empty floor" and "Load the sample floor" ask before they replace the plan, and
  offer to save it to a file first. They don't ask if it's the unchanged sample, the unchanged empty
  floor or the same as the one coming in. Undo brings a replaced plan back.
- An older plan, which has no marks, opens with every desk in service.
- A file with a blank or repeated name is refused, with a notice that says which. If the browser has
  kept such a plan, it opens with those names numbered, as in "Paolo 2" or "Agent 1".

It's checked at run time that a file or a saved plan keeps the rules about desks and the one about
screens. It isn't opened if it breaks one, as by seating someone at a desk that's out of service, or
by marking a desk that it doesn't have.

## Its limits

### Of the estimate and the suggestions

- **It's only for comparing layouts.** It leaves out echoes and a headset's noise canceling, and
  hasn't been checked against measurements. The limit of 58 dB is only a starting point.
- **Sound doesn't bend round a screen's ends,** which flatters screens. One between two desks in a
  row counts as 9.6 dB, and the same formula over its top and both ends gives 6.5. One whose very
  tip is between two agents can stop 10 dB, and 10 cm further out it stops nothing.
- **Overlapping furniture gives odd levels.** A partition through the very middle of a chair stops
  nothing for that seat, and 10 cm away it can stop 7 to 12 dB.
- **The page can say that no screen would help, when there's just no room for one.** None is
  suggested between desks that overlap by even 2 cm, between chairs that are back to back, or where
  a partition already stands, even one that's too low to stop anything.
- **More screens may be offered right after "Any more would make little difference",** once those
  that were suggested have been placed. They gain very little.
- **The page knows of no aisles or doors.** In rows that face one way, 180 cm apart, screens can
  close a seat in but for gaps of 40 cm. So beside suggested screens, it says to check that everyone
  can still get out.
- **A large floor is slow.** With 96 desks, an edit takes about 0.1 s and suggestions 1.5 s. With
  210 that's 0.4 s and 14 s, and with 324, 0.5 s and 47 s. Those times are for the day shift, with
  agents facing every way. With 770 desks, suggestions can take two minutes. If the quietest desks
  would leave more overheard, a second search takes up to twice as long. A sheet's preview takes
  0.3 s for 200 agents at 96 desks, and 0.8 s for 656 at 324.

### Of seating and sheets

- **New hours can move two agents where one would do.** If Day and Night both grow into Mid, two who
  share a desk with a Mid agent both leave it.
- **Sending an agent to a desk can be refused with "Add or free a desk first" though there are
  enough,** if someone else would have to move too. A sheet can make both moves at once.
- **A stray `"` can join a sheet's rows.** Two ditto marks look just like one cell of several lines,
  and are read as that, so the lines between them are lost. The page warns of it, and doesn't guess.
- **A name such as "April 2" is saved with no `'`.** Excel is likely to turn it into a date, which
  would come back as a new agent.

### Of the controls

- **Ctrl+Z in the Shift menu of "Add an agent" undoes the plan's last change,** which may be out of
  sight, and leaves the menu as it is.
- **Holding O flips a desk's mark at each repeat,** so a long press can leave it in service.
- **On a phone, a tap that slips 5 pixels can move a desk 20 cm,** with no notice.
- **A notice that's still showing can cover Cancel and Apply** in "Bring in a sheet", until it goes
  or is closed.
- **A large roster can be sorted, but not searched.** From 84 agents, only the rows in view are on
  the page, so the browser's Find misses the others.
- **"Overheard from" takes a whole number from 30 to 80.** Anything else gets a red border and no
  reason.
- **With forced colors, as in Windows' high contrast, the legend loses its swatches,** so the plan's
  colors have no key.

## The code

It's written in Stet, whose pages are experimental. The page's tests need Chromium.

    stet test
    stet prove

site/src/rules/ has the model, its claims and the searches, with no page in them, and its proofs/
has the lemmas about seating. site/src/state/ has what the page remembers and how that changes, and
site/src/views/ draws it. Tests are in .tests files, beside the code that they try.

| To change | Begin in site/src/ with |
|-|-|
| The estimate | rules/sound.stet and rules/spill.stet |
| Who gets which desk | rules/seating.stet, and then edit_seating.stet or sheet_seating.stet |
| The suggestions | rules/desk_advice.stet and rules/screen_advice.stet |
| A sheet | rules/preview.stet, which reads it by sheet.stet and takes it in by merging.stet |
| How an edit is saved or refused | state/document.stet and state/notices.stet |
| What a finger, the mouse or a key does | state/pointing.stet and state/keys.stet |

The slow models in the tests, and the spec functions in the claims, repeat some of the code on
purpose. Keep them apart from it, so that one slip can't change both.
