# Reviews

Bugs 1 to 3 below have since been fixed. So have two of the second review's questions: Ctrl+Z in a
Shift hours menu, and naming a sheet's ignored columns. The owner chose to leave the rest as it is.

## 2027-01-09, at 1a9f348

I drove the built page in Chromium. I had no spreadsheet program, screen reader or real phone.

- On 192 random floors, I compared the levels, worst neighbors and both suggestions' figures with a
  model of my own. They agreed, but for one average of 18.2 dB that the page gave as 18.3.
- On 186 small floors, I made five changes each (marks, shifts, hours and sheets), and compared them
  with every seating. None broke a rule, was wrongly refused or moved more agents than it had to.
- I also tried double clicks, keys during a drag, dragging while zoomed, two tabs, full storage,
  broken and edited plan files, replacing a plan and getting it back, odd names and sheets, and
  floors of up to 770 desks.

### Bugs

**1. Ditto marks in an ignored column make a sheet lose rows, with no warning.** On the sample,
paste this, with a tab for each `→`:

    Name→Shift→Team
    Amihan→Day→Billing
    Paolo→Day→"
    Bea→Night→"

- Right: Bea goes from Day to Night, as she does with `Billing` in those two cells. README.md says
  that other columns don't count, and cells.stet that a spreadsheet copies a cell's quotes as they
  are. The text could also be one cell of two lines, so a mistake or a warning would do too.
- Seen: "Nothing would change." With all 28 agents listed, the same two marks, and missing agents
  removed, the preview says "1 agent is removed", and Apply removes Bea, though she has a row. A
  later cell such as `monitor 24"` pairs with a ditto mark too, and every row down to it is lost.

**2. A long notice of who moved can't be read to its end.** In a window of 1366 × 900, take 210
desks, with 90 agents on Mid and 90 on Night who share desks 1 to 90. Their names are like
"Jose Reyes 12". Start Night at 21:00, and save the hours.

- Right: all 90 moves can be read. README.md says "The notice names all who moved", and nothing
  else on the page lists them.
- Seen: the notice runs off the bottom of the window at the 55th name, and can't be scrolled. Unless
  the pointer is on it, it's gone in 5 seconds, as a short one is.

### For the owner to decide

- **New hours can move two agents where one would do.** There are three desks. Ana (Day,
  06:00–14:00), Ben (Mid, 14:00–22:00) and Cora (Night, 22:00–06:00) share desk 1. End Day at 14:30
  and start Night at 21:30. Ana and Cora both go to desk 2, where moving Ben alone would do. Should
  the fewest move, or those whose hours changed?
- **A name such as "April 2" or "Jun 2" is saved in the CSV file with no `'`,** unlike `007` or
  `TRUE`. Excel is likely to turn it into a date, which would come back as a new agent.
- **The page can say that no screen would help two who are overheard.** Two loud agents at desks
  130 cm apart read 60 dB, and it says "No free place beside a desk would make a noticeable
  difference." At 140 cm it offers a screen worth 10 dB. It says the same of two who face each other
  over a 120 cm partition, which stops nothing. Should it say that there's no room for one?
- **Sending an agent to a desk can be refused with "Add or free a desk first" though there are
  enough.** There are three desks, and Night starts at 21:00. Ana (Day) and Cora (Night) have desk
  1, Ben (Mid) has 2 and Dan (Night) has 3. Ana can't be sent to 2, though Cora could go with her.
- **A notice covers Cancel and Apply in "Bring in a sheet"** at 1366 × 900, until it goes or is
  closed. To see it, mark desk 15 and open that dialog at once.
- **The limits in README.md are as it says, and can hurt.** Between two agents 140 cm apart, a screen
  whose very tip touches the line between them takes off 10 dB, and 10 cm further out nothing. A
  partition through a chair's middle takes off nothing, and 10 cm away 12 dB. In three rows 180 cm
  apart, suggested screens closed in two seats but for gaps of 40 cm. With 770 desks and 900 agents,
  suggestions took two minutes.

## 2027-01-09, second review, at 997218a

The code is as it was, so the two bugs above are still open. I drove the built page in Chromium, with
emulated touch. I had no real phone, printer, screen reader or spreadsheet program.

- I made about 10,000 random drags, clicks, keys and undos, with 3,500 changes among them. Along the
  way I compared the plan, the tables and the noise map with the saved plan and a model of my own.
  Nothing disagreed, and nothing crashed.
- I also tried pinching, printing (90 seats all print), forced colors, Tab through a roster of 120,
  a long thin room, hours that make five tabs, bad numbers in the room's form, odd pasted sheets,
  old and cut-off saved plans, taking a suggestion twice, and edits while one is being worked out.

### Bugs

**3. Pinching to zoom moves furniture or reseats agents, if either finger lands on one.** Open the
sample on a touch screen of 390 × 800. Put one finger on the top of desk 1 and another on the top of
desk 3, and spread each 30 pixels outward.

- Right: the plan zooms, as it does when both fingers are on bare floor. At the least, nothing
  changes. Nobody who pinches means to drag a desk, and at this size it's hard to miss them.
- Seen: there's no zoom. Desk 1 moves a meter west, with no notice, and Day goes from 3 to 1 of 13
  overheard. That's saved at once, so after a reload Undo can't take it back. With a finger on
  Rafa's head, a pinch swapped Rafa and Pia. Of 40 pinches at random places round the middle of the
  sample, 16 zoomed, 22 changed the plan (18 with no notice), and 2 did neither.

### For the owner to decide

- **A tap that slips 5 pixels moves a desk 20 cm,** with no notice, at that phone's size. A real
  phone may filter out so small a slip. Should a finger get more slack than a mouse?
- **Ctrl+Z in a Shift hours menu undoes some earlier change, out of sight.** Mark desk 5, scroll down,
  step "Day starts" with an arrow key and press Ctrl+Z. The menu keeps its new time, and desk 5 is
  back in service, with no notice. In the Desk and Shift menus beside it, that key drops the choice.
- **A sheet's preview doesn't say which columns it ignored.** `Name,Shift,Desk No.` / `Paolo,Day,5`
  gives just "Nothing would change", though Paolo is at desk 2.
- **A large roster can't be searched.** From 84 agents, only the rows in view are on the page, so the
  browser's Find misses the others, and there's no search box. The table can still be sorted.
- **A wrong limit gets a red border and no reason.** Type 55.5 or 85 in "Overheard from". Nothing
  says that it takes a whole number from 30 to 80.
- **More screens are offered right after "Any more would make little difference".** Give the sample
  30 screens, and place the 21 that are suggested. The page then offers 6 more, for 0.1 dB.
- **Holding O flips a desk's mark at each repeat,** so a long press can leave it in service.
- **With forced colors, as in Windows' high contrast, the legend loses its swatches.** The plan keeps
  its colors, so there's then no key to them.
