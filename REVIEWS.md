# Reviews

## 2027-01-09, of 20ef098

No wrong days, rations or requests were found. There are three small bugs, all in the page around
the calculation.

### Bugs, worst first

1. **Cleared entries are lost, though the page promised that Undo could bring them back.**
   - Input: enter a shelter, and have the page open in two tabs. In the first, choose "Start from
     nothing". It says "Undo can bring them back until this page is closed or reloaded." Press "Clear
     them". In the second tab, add a group. Go back to the first, which was never closed or reloaded.
   - Right: Undo brings the shelter back, or else the question doesn't promise that. People say yes
     on the strength of it.
   - Seen: Undo is disabled in the first tab, and in the second it only goes back to the empty page.
     The shelter is gone. One tab can lose it too: after "Go back to the example" and 200 ticks and
     unticks, Undo stops at the example. Both limits on Undo look deliberate, but neither the page nor
     README.md gives them.
2. **On a phone, a group's card cuts its daily need down to one digit.**
   - Input: at 375 px wide, start from nothing, choose kg, and add Cattle and Poultry.
   - Right: 12.5 and 0.12, the page's own starting figures, which are there to be checked.
   - Seen: "1…" and "0…". They don't fit at 390 px either. At 360 px, neither does a goat's 1.8 kg, and
     12.5 lb is "1..". The sums use the whole number.
3. **A delivery can go on a different feed from the one that it was opened for.**
   - Input: the first feed is Hay, in bales of 60 lb. Press its "Add a delivery", and type 10. In
     another tab, open a file that has no Hay, and whose first feed is 5 bags of Sweet feed at 40 lb.
     Back in the first tab, press Enter.
   - Right: the question has closed, as README.md says it does when another tab removes the feed.
   - Seen: it stays open with the hay's 10 and 60, under a title that now says Sweet feed. Enter makes
     that 15 bags of 53.3 lb, which is about 600 lb that isn't there.

### For the owner to decide

These follow a ticket or README.md, but could hurt someone.

- **Small deliveries can count for little or nothing, and the losses add up.** 499 bales of 50 lb and
  one of 45 become 500 of 49.9, which adds 0 lb. Twenty 45 lb bales, added one at a time to 300 of
  50 lb, add 360 lb of the 900 that came, and give 20 horses 38 days. Added together, they give 39.
  Nothing says that weight was dropped. Should the average always keep its hundredths? That bears on
  README.md's open question too, whose two cases go as it says.
- **Feed is kept for a group that can't be fed, while another goes without.** 20 horses at 20 lb have
  6 bales of hay, and may have 5 lb of sweet feed. 20 pigs at 5 lb eat only that. With 20 bags, and
  everything at 50 lb, the horses have 1 day, and 400 lb is kept for them. The pigs are shown 5 days,
  and could have 9 if no hay came.
- **The copied request doesn't say that a feed is uncounted, or that a limit is blank.** With the
  Hay's count blank, and 3,000 lb of sweet feed under a blank limit, it asks for all 14 days' hay for
  20 horses, "first thing" today. The page warns of both, but whoever gets the message isn't told.
- **"Each animal" is coarse for poultry.** 2,000 hens at 0.12 kg, with 500, 500 and 1,400 kg of three
  feeds, get rows of 0.03, 0.03 and 0.07 kg. Going by those would use up the first two feeds on day 9
  of 10. The sheet does say to go by "Whole group".

### What was tried

All of it was on the built site, in Chromium.

- **6,630 random shelters** of up to 4 groups and 5 feeds, with limits, blanks, ties and chosen feeds.
  The days, percents, sheet, drawing and request all agreed with a model written for this review.
- **3,435 more, fed by the sheet** until each group ran short. What was left, with each line of the
  request from its due day, always reached the target within the limits.
- **120 shelters of 40 groups and 40 feeds,** some with extreme numbers. None panicked, and the slowest
  was drawn in about a second.
- **Odd numbers and dates,** such as "1e3", "1.200,5", February 31 and the year 9999, and a time zone
  that's a day behind.
- **Files** that were cut short, doubled, empty, or had bad numbers, ids or names. A saved shelter that
  was cut short, and a browser whose storage was full.
- **Double clicks and taps** on "Add to the stack" and Remove, Undo and Redo, and leaving the page and
  coming back after another tab's edit.
- **A delivery from each of two tabs.** Both count if they're 20 ms apart. Sent at the same instant,
  one is lost, but no person could do that.
- **Printing to PDF,** with 16 groups and with 40. A long drawing leaves a page or two nearly blank.

## 2027-01-09, of acd64f7

This looked where the review above didn't: at a plan that's edited days after the count, and at what
the browser itself does to the fields. There are two bugs, and the first could leave animals unfed.
The code hasn't changed since that review, so its three still stand.

### Bugs, worst first

1. **A delivery entered days after the count gives one group feed that another has already eaten.**
   The page then promises days that aren't there, and moves an urgent request later.
   - Input: 20 Horses at 20 lb may eat Hay and Alfalfa, and 20 Cattle at 20 lb only Hay. There are 112
     bales of Hay and 48 of Alfalfa, all of 50 lb. The count is dated 8 days ago (Jan 1), and the
     target is 12 days from today (Jan 21). The page says that 2 days are left, and asks for 88 bales
     of each by Jan 11. Everyone has been fed by its sheet, which gives 560 lb of hay a day, 160 of it
     to the horses. Today the alfalfa comes, so add a delivery of 88 bales.
   - Right: the cattle still have 2 days, and still need hay on Jan 11. Only 1,120 lb of hay is left,
     they eat 400 a day, and they may not have alfalfa. A recount gets just that from the page. If it
     can't know what was eaten, it shouldn't say that more days are left.
   - Seen: "That leaves 6 days from today" and "Everyone is fully fed through Thu, Jan 14". The request
     for hay falls to 56 bales, "needed first thing Fri, Jan 15", so the cattle would go four days
     without a full ration. The note ends "Count it again to be sure", as it did before the delivery,
     and the copied request has no warning. With the delivery on the day that it's due, when no hay is
     left, the note goes from "there isn't enough for today" to "That leaves 4 days from today".
   - The ticket does say that the date stays, and that the plan follows as if the numbers had been
     typed. It doesn't ask for these days from today, but the owner may want a say in the cure.
2. **Ctrl+Z after a tick cuts the last digit off a number on another card.**
   - Input: in the example, type 45 over the Horses' head count. Scroll down, tick Senior feed for the
     Cattle by mistake, and press Ctrl+Z.
   - Right: the tick is taken back, or nothing happens. README.md says that Ctrl+Z is left to the field
     that has the focus, and the tick has it.
   - Seen: the tick stays, and the Horses become 4 head, which is saved. Their card stays out of sight,
     and there's no message. The answer goes from 8 days to 16, and 233 bales of Grass hay and 39 of
     Alfalfa drop out of the request. Unticking by hand leaves it so, though the Undo button can bring
     the 45 back. Ctrl+Z after Remove cuts the number in the same way.

### For the owner to decide

- **When animals go home, the feed that they ate comes back.** 40 horses at 20 lb have 160 bales of
  50 lb, counted 8 days ago. 30 leave, so the head count is changed to 10. The 1,600 lb that's left is
  8 days. The page says "That leaves 32 days from today", and that nothing need be requested. This
  follows from "Day 1 is the day of the count", and is close kin to the first bug. Should an edit to
  an old count ask for a recount?
- **Undo joins separate edits to one field.** Change 20 bales to 137, look at the other cards for a
  minute, and then type 9 over it by mistake. Undo gives 20 and Redo gives 9, so the 137 is lost.
- **Names that differ only at the end look the same on a phone.** At 375 px, "Horses in barn A" and
  "Horses in barn B" are cut to the same words in the drawing and under "How long each group lasts".
  So are the page's own "Round-baled hay" and "Round-baled hay 2" in the drawing. On paper, it cuts
  names at about 20 letters. The sheet has them in full.

### What was tried

All of it was on the built site, in Chromium. Nothing else went wrong.

- **1,000 random shelters** of up to 10 groups and 10 feeds, with limits. Shuffling the rows changed
  no group's days, nor the weight missing. Adding a few bales never shortened any group's own days,
  raised the weight missing, or swapped a group's whole diet.
- **20 shelters of 40 by 40 built to be slow,** with up to 40 different last days. The slowest took
  about half a second.
- **Dates typed a key at a time,** a name edited in the middle or by an input method, names with markup
  and emoji, and Ctrl+Z after a delivery and after Undo.
- **The browser killed** a tenth of a second after an edit, storage that's blocked, a frozen tab, and
  Back with and without the browser's page cache.
- **Six languages and time zones,** from UTC-11 to UTC+14.
- **Files** with a byte order mark, Windows line ends or UTF-16, and the same file opened twice.
- **"Feed to ask for"** while its feeds are unticked, removed and brought back, sorting the sheet, and
  double clicks on the menus and on the buttons that start over.
