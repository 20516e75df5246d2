# Call Floor Voice Spill

An office plan that estimates how much of each agent's voice reaches the neighboring headsets, shift
by shift, as desks and screens are moved. It names the worst neighbor of every seat, and suggests
which desks the night shift should use and where the spare screens would help most.

It runs in the browser, with no server. It's written in Stet, whose pages are experimental, and has
been tried only in Chromium.

    stet run --watch    # serves it at http://127.0.0.1:8080
    stet test           # needs Chromium for the page's tests
    stet prove

## Using it

- **Choose a time** in the tabs on top. There's one for each shift, and one for each handover. The
  number on a head is what that headset picks up, and an arrow comes from its worst neighbor.
- **Drag** a desk, a partition or a screen to move it, or a head to change that agent's desk.
- **Click a seat** to see whose voices reach it and by what path, and to turn the desk or the agent.
- **Take a suggestion** from beside the plan. Any shift can be reseated. Click the bare floor to get
  the suggestions back after selecting something.
- **Below the plan** are the worst neighbors, the roster with the shifts' hours, and the room's
  size, its stock of screens and the level that counts as overheard.

Every change can be undone, and is saved in the browser. The Plan menu saves a file or starts an
empty floor, and "How it works" lists the keys.

## The estimate

A voice is 54, 60 or 66 dB(A) a meter ahead of the mouth. On its way to a headset, it loses:

| For | Decibels |
|-|-|
| Facing an angle θ away | 3.5 × (1 − cos θ) |
| A distance of r meters | 20 log r |
| A detour of z meters over the partitions | 10 log(3 + 20 z / 0.686), up to 15, as in ISO 9613-2 at 500 Hz |

The detour follows a string that's pulled tight over every partition and screen in between. Mouths
and microphones are 1.2 m high, so a partition that's no higher stops nothing. A seat's level is
that of all its neighbors talking at once. Echoes, sound that bends round the end of a screen, and
a headset's noise canceling are left out, so it's for comparing layouts. It hasn't been checked
against measurements, and the limit of 58 dB is only a starting point.

Both suggestions lower the sound power at all the headsets, added up over the hours worked. The
desks come from a search by swaps, from many starting points. The screens are placed one at a time,
along the desks' fronts and sides. Neither is sure to find the best arrangement.

## The rules that it keeps

These are proved, for every plan:

- **Every agent on a shift has exactly one desk.** It exists, and nobody whose hours overlap theirs
  has it too. That holds after every edit and suggestion, and a file that breaks it isn't opened.
- **Agents whose shifts never overlap are never in each other's readings.** Everyone who's at work
  has a reading, which lists just the others who are at work then, and its worst neighbor is the
  loudest of those.
- **Empty desks add no noise.** As long as those at work stay where they are, adding, moving or
  removing any other desks changes no reading for that time.
- **Suggestions never use more screens than the center owns,** counting those already out, and the
  floor never has more on it than that.

These are only tested:

- The levels themselves, against figures that were worked out separately.
- That a change isn't refused when there's a desk for each agent, and leaves alone those whom it
  needn't move.
- That the suggestions are good. On small generated floors, the desks are compared with every
  possible seating, and each screen with every other site. Suggested screens stand clear of the
  furniture, and none is spent on two agents who never meet.
- All that the page draws and does: its tables, arrows and noise map, dragging, undo and saving.

## Where the brief was silent

- There are three shifts, with the same hours every day. One that starts as another ends doesn't
  overlap it, so the two can share desks.
- A change that takes someone's desk sends them to a free one, and says so. If none is free for
  their whole shift, it's refused. The page doesn't reshuffle the other shifts to make room.
- Screens are all 140 cm wide and 160 cm high, and stay put between shifts. Partitions are built
  in, and don't count against the stock.
- Two chairs stay 60 cm apart. Other furniture may be dragged so that it overlaps.
- If two neighbors are equally loud, just one of them is named as the worst.

## The code

site/src/rules/ has the model, its claims and the searches, with no page in them. site/src/state/
has what the page remembers and how that changes, and site/src/views/ draws it.

The page uses Stet's look, data_table, zoomable, undo, uploads, icons, tabs, menus, dialog, toasts,
tooltips and shortcuts. It leaves extra/sortable, since furniture is placed freely and not put in
order, extra/panes, since the side column has one good width and stacks on a phone, and
range_slider, since a shift's hours can run past midnight.
