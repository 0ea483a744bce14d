# Reviews

## 2027-01-08, a second review, at 3d55b52

I found three more bugs, all seen in the built page, in Chromium. The code hasn't changed since the
review below, so its two bugs and six questions are still open.

### Bugs

**1. Adding a part can set levels that give away most of the flow, so a workable loop fails.**

- Input: open the caviar raceways. With **Add a part**, add a trickling tower and then a fixed bed.
  Press **Set levels**.
- Right: about 146 m³/h, 432 fish and a good verdict. README.md says that if even falls "would lose
  flow, each level is fitted for the most flow". The page gives those answers for the same parts when
  the levels after the tanks are typed as 0.86, 0.82, 0.48, 0.44, 3.87, 1.83 and 1.19 m.
- Seen: 44.0 m³/h, 142 fish and "Failing: the loop can't settle", with the pump blamed. Every fall has
  9 cm to spare, and Set levels says "The levels are already set." Adding an air basin too, which only
  adds lift, raises the flow to 144.2 m³/h.

**2. An entry that's refused is dropped without a word if the next click leaves its form.**

- Input: in the grow-out hall, under **Limits**, type `0,5` or `0.5 mg/L` for Most ammonia. Without
  pressing Enter, click **Stock** or a part in the picture. Or type `25,5` for the drum screen's Most
  flow, and click the next part in the list.
- Right: the page says that the entry wasn't taken, as it does after Enter: "The page is still using
  1.20." The same clicks do take `0.5`, which gives 733 fish and a failing verdict.
- Seen: no message, then or on going back to the form. The limit is still 1.20, and the page says
  1,235 fish and "The loop settles within every limit".

**3. In a narrow window, dragging the picture sideways with a mouse moves a part instead.**

- Input: open the grow-out hall in a window 700 pixels wide. Do as the key says: "Drag the picture
  sideways to follow the loop." Start on the drain, and drag 250 pixels left and 8 up.
- Right: the picture pans and the loop stays as it was, as with a finger. README.md says to drag it
  sideways "in a window under 900 pixels wide", and at that width the key doesn't say that parts move.
- Seen: the picture doesn't pan. The drain goes from 0.70 to 0.85 m, which is saved, and the verdict
  becomes "Failing: the water doesn't go round". A drag that's exactly level does nothing. The parts'
  columns cover about half of the picture, and a drag on the charts under them does pan.

### For the owner to decide

- **Should removing a part say that the levels are still set for it?** Add a trickling tower to the
  raceways, and press **Remove this part**. The sample's own equipment now fails, with 368 fish where it
  held 528, and the pump is blamed. Set levels mends it, but nothing suggests that.
- **Should Add a part warn that a second set of pumps goes in line with the first?** Add a high-lift
  pump to the hall from that menu. The flow falls from 177.3 to 120.0 m³/h, and the loop fails. It's the
  **+** beside the pumps that puts one alongside.

### What I tried

- Every part added to each of the three running samples, and some swaps, removals and narrower pipes,
  looking at the levels that the page chose.
- 400 loops built from the samples by clicking, of which 383 ran. All 1,004 offers under "What one more
  would do" gave the fish that they promised, and one more of the blamed part never lowered the capacity.
- Blocked storage, a saved loop cut short, going Back to the page after another tab's change, a link
  opened in the same tab, two links in a row, a reload at the question, and links with a stray ending.
- Undo by key in a field and under a dialog, changing a type by keyboard, a plan that shrinks while its
  table is on a later page, the CSV, nine stages in dark mode, and a phone 320 pixels wide.

## 2027-01-08, at 6615cce

I found two bugs, and no wrong verdict, capacity or plan. Everything below was seen in the built
page, in Chromium.

### Bugs

**1. A replaced loop is lost for good if another tab makes a change, though Undo was promised.**

- Input: in one tab, add an oxygen cone to the grow-out hall and enter 1,111 fish. Open a link to the
  caviar raceways in a second tab, as a link from a message does, and press **Replace**. In the first
  tab, which now shows the raceways too, switch the drum screen off. Close or reload neither.
- Right: Undo brings the hall back, since the question said "Undo can bring yours back, but only until
  you leave this page". If it can't, the question shouldn't promise it.
- Seen: the second tab's Undo goes gray, and the first tab's only takes back the switch. There's no
  notice, and the hall is nowhere in the browser's storage.

**2. The Water table rounds a figure that breaks its limit onto the limit.**

- Input: in the caviar raceways, switch the oxygen box off, enter 99 fish and open **Water**. Or enter
  5,331 fish in the nursery.
- Right: the tanks have 6.497 mg/L of oxygen (6.499 in the nursery), as Headroom says. README.md says
  that "a figure that's close to its limit is shown to more places".
- Seen: 6.50, which meets the limit of 6.5, under the verdict "Oxygen in the tanks is under your limit".

### For the owner to decide

These follow README.md or the ticket, but could mislead someone.

- **Should a drain that's off be blamed for solids?** In the hall, remove the screen and set New water
  to 50 m³/h, which holds 1,421 fish. Switch the drain off, and feeding is capped at 0 g by "No screen",
  with "Add that part to feed more". With a screen added it's still 0 g. The ticket blames an off stage
  that "would treat" the substance, but README.md counts the drain for nitrate alone.
- **Should an aerating filter that's off be blamed when there's oxygen equipment too?** Add a moving bed
  and an air basin to the nursery, and switch the tower off. The cap falls from 15.6 to 12.2 kg a day on
  tank oxygen, but the page names the pump, and the headline figures don't mention the tower.
- **Should an off stage be blamed when switching it on does harm?** Add an air basin to the hall, move it
  after the cone, press Set levels and switch it off. It's said to cap feeding: "This part is off."
  Switching it on lowers the capacity from 1,236 to 923, and the loop fails.
- **Should Growth's first failing day say that it counts on a thinning today?** With the raceways' box
  off, the verdict is that oxygen runs out, while Growth has a green "None. Every day through harvest
  meets every limit." That's after 318 of the 400 fish are taken out on day 0, as its other figures show.
- **Should switching a set of pumps off stop a loop that has another?** Add a high-lift pump to the hall
  as a standby. Switching off either set stops the water: with the new one off, the flow rises and five
  pipes back up. So a standby pump can't be modeled.
- **Should a loop with no filter break the filter oxygen limit?** Remove the nursery's tower, and Headroom
  has "Filter oxygen, Unsettled, Broken". With the tower only switched off, it's met.

### What I tried

- 300 drawn loops with switches and plans, of which 226 ran, against a model of my own: the flow, the
  falls, every stage's water, the capacity, the harvest, the first failing day and the largest batch.
  They agreed, to within rounding. Six flows were up to 5.4 m³/h lower, as rounding friction up to a
  centimeter does to a pump near its highest lift.
- 130 loops with figures at the ends of their ranges, through Set levels and the report's tabs. Nothing
  panicked, and no click took over a quarter of a second.
- Capacities and thinnings from the ticket's cases, odd numbers in fields, clicking away in the middle of
  an entry, dragging and reordering, sorting and paging, 132 undos, whole and cut-off links, two tabs,
  full storage and a phone's width.
- Two slips in a scratch copy: a box or cone that ignores its share per pass, and blaming solids on the
  wrong kind of part. All 137 claims were still proved, and the tests failed.
