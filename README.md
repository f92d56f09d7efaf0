# Days of Feed Left

A feed calculator for an emergency animal shelter. It finds how long shared stocks last when
different animals can eat different things. It runs in the browser, with no server.

It's written in Stet, whose pages are experimental. It has only been tried in Chromium.

## Using it

The page opens on an example. Change it, or press **Start my own**.

1. Under **Animals**, add each group, with its head count and what one animal eats in a day.
2. Under **Feed**, add the bales and bags on hand, and what one weighs.
3. Tick what each group may eat, from either tab. Nothing is ticked for you.
4. If a group may have only so much of a feed, such as grain, mark it **Limited** on the group's
   card, and enter the daily limit.
5. Choose the date to feed everyone through.
6. When more feed comes, press **Add a delivery** on its card.

The page then shows the days of feed, who runs short first and why, the flows from feed to animals,
each group's own days, what to request and by when, and a daily feeding sheet. A group with less
than a day's feed gets a part ration. Entries are kept in the browser. The menu at the top saves
them as a file for the next shift, or prints the plan. Opening a file, or starting over, asks before
it replaces your own entries.

    stet run --watch                   # serves it at http://127.0.0.1:8080 (needs Node 22.15)
    stet prove --thorough              # proves the claims
    stet test --thorough --scripts     # runs the tests, some of them in Chromium
    stet release                       # writes the site to site/dist

## A count that's out of date

The page can't know what has been eaten. It shares out the stock afresh from the day of the count,
so after a later edit it can give one group feed that another has already had. **The figures can
then promise more days than there are,** and only a new count puts that right.

- **A count is out of date** once, on a later day than the count's, a delivery is added or a group
  or feed is added, removed or edited. Names, the target, the unit and the feed to ask for don't
  count, and nor does an edit that changes nothing.
- **It stays so** through a reload and in a saved file, until the count is given another date or
  Undo takes the change back. Any other date ends it, even if the first is then typed in again.
  Undo and Redo bring back the entries as they were, out of date or not. Older files open without it.
- **The note then gives no days from today.** It says that the entries have changed since the count,
  that feed may run out sooner than shown, and to count every feed again. So do the request, its
  copied text and the sheet, on paper too, and a phone's bar while the entries hide the plan. The
  figures stay as they are.

This must always hold:

- Once a count is out of date, no plan on screen, on paper or copied is without that warning.

## Deliveries

**Add a delivery,** on a feed's card, asks how many came and what one weighs, which starts as the
feed's own weight.

- **The count** goes up by the number that came. The date of the count stays.
- **The weight of one** becomes the average over the whole stack, rounded down to a hundredth. If the
  two weights are equal, or the count was 0, it's the delivery's weight as typed.
- **If that would leave the stack lighter than it was,** as one 40 lb bale would 5,000 of 50 lb, the
  delivery is refused, and can be entered as a feed of its own. This goes by the stack and not by
  today's answer, since the lost weight would cost a day once the animals or the other feeds changed.
- **It's also refused,** with the reason, if either number is blank, unreadable or 0, if the count
  would pass 100,000, or if the feed's own count or weight is blank or unreadable. The question stays
  open, so that it can be put right.
- **A message** gives the new count and weight. Each delivery is one step for Undo, and Cancel or
  Escape changes nothing.
- **If another tab removes the feed,** or changes its name, its package or the unit, the question
  closes. A message says that nothing was added, and stays until it's dismissed or another delivery
  is begun. After any other change, the delivery goes on top.

These must always hold:

- A delivery goes on the feed that it was opened for, or on none.
- It never adds more weight to the stock than came, and never takes any away.
- It changes no other feed, no group, no tick or mark, and neither date. A refused one changes nothing.

## Daily limits

A group has one daily limit: the most that one animal may eat of all its limited feeds together. It
divides the group's need into two parts. The **allowance**, up to the limit, can be any ticked feed.
The **remainder** must be unlimited feed. With no ticked feed marked, or a limit at or above the
need, nothing is divided, and the marks make no difference to the plan or the request.

- **A blank or unreadable limit counts as 0,** and the group is named above the answer and on the
  sheet, unless its head count is 0. An unticked feed keeps its mark, and a removed one doesn't.
- **Days are settled for the two parts as if each were a group,** and the group lasts as long as the
  shorter. The feed for an allowance's later whole days is "kept", and not "left over". For a group
  on a part ration, those are the days after the first. Whenever the drawing has some feed that's
  kept, a line under it says what that means, on a phone too.
- **The reason** has just the parts that run short first. If that leaves out an allowance, even one
  of 0, it says that the group is at its limit. "Keep … from …" is only about the reason's feeds,
  and is never said of a group that is itself among the first to run short.
- **The sheet** has one row for each group and feed, for the group's own days. A limited feed's row
  gives the limit, even one that's at or above the need.
- **A part ration** is a percent of the whole need, and the limit doesn't shrink with it. Limited
  feed beyond a group's limit may go to better fed groups.
- **The request** is for an unlimited feed, by the usual rule among those, unless another is chosen.
  A limited feed, chosen or for want of any other, makes up only what the allowance lacks. What the
  remainder lacks is asked for in the usual unlimited feed, or is "Not covered" if there's none. A
  line is due on the morning that the first part it's for runs short.

These must always hold:

- No animal is allotted more of its limited feeds in a day than its limit, in whole days, in a part
  ration or with the request.
- The answer is the most whole days that everyone can be fully fed within the limits. Adding stock
  or raising a limit never shortens it.
- If every group is covered and each line comes when it's due, everyone can be fed within the limits
  through the target. No lighter delivery than the weight said to be missing could do that.

## Undo

- **Undo has limits.** Closing or reloading the page, a change in another tab, or 200 more steps ends
  the chance to take a change back. Every question that replaces the entries says so, and that
  saving a file first is the sure way to keep them.
- **The keys for undo and redo,** with Ctrl or Cmd, only take back or bring back typing in the field
  that has the focus. Anywhere else they do nothing, and the buttons at the top are for the rest.
  Text can't be dragged out of a field, since the browser would undo that from the wrong one.

This must always hold:

- Ctrl+Z never changes a field that didn't have the focus.

## Decisions where the brief is silent

- **Feed is counted by weight.** A pound of any suitable feed meets a pound of need. Nothing is
  allowed for waste, and diets aren't balanced. The weights that a new row starts with are rough
  figures, not a vet's.
- **Day 1 is the day of the count,** before its first meal, and the target date is a day to be fed.
  When the count is older than today, a note says how many of its days are left, unless it's out of
  date.
- **"These are today's counts" asks first,** since it takes nothing off for feed eaten since the
  count. A yes applies to the entries as they then stand, even a file that another tab has just
  opened. Typing a date under "Stock counted" doesn't ask.
- **Switching between lb and kg converts nothing,** so it asks first if there's any group or feed.
  For both questions, no or Escape changes nothing, and yes is one step for Undo.
- **The other groups go on after the first run short,** for as long as they can without taking
  feed from any group that runs short sooner. Each is shown whole days only, and the rest is left over.
- **Groups that compete for the same feed run short together,** since any of them could be the one.
- **A group with no whole day gets a part ration** for the day of the count, which is a whole
  percent of its need. Percents are settled as days are, with a hundredth of a day in place of a
  day, so what's short of one more percent is left over and doesn't go to a better fed group. A
  group at 0% has no rows, and is still named. Part rations change no days, and no request.
- **The sheet rounds to the nearest hundredth,** for part rations too. So its figures can come to a
  little more than the stock or a limit, though the rations never do, and it says to go by "Whole
  group".
- **A request is for more of what each group eats most** in its whole days, unless another suitable
  feed is chosen, or that one is limited. A tie, as when it has no whole day, goes to the one with the most in stock. It
  takes account of what's left over, and each line is rounded up to whole bales or bags. In the
  copied text, a group with no feed to ask for comes first, and is due on the day of the count.
- **A row with a blank or unreadable number counts for nothing,** and is named above the answer.
  So is a group that has animals and a daily need of 0. Such groups are also named on the sheet and
  in the copied request. A head count of 0 draws no warning, even if the need is blank.
- **A comma may separate thousands or be a decimal mark,** as in 1,200 and 1,5, so 1,250 is always
  1250. A head count has no decimal mark.
- **From 320 px up, a card shows any number of up to six characters whole,** with its unit. A unit
  that doesn't fit beside its number goes under it.
- **The printed plan is dark on white,** in light or dark mode, and has the answer, the warnings,
  the request and every row of the sheet. A row's days, such as "11 days", stay on one line.
- **The most it takes** is 40 groups, 40 feeds, numbers up to 100,000 with two decimals, and a request
  for 366 days. With 40 of each, an edit took about a tenth of a second to show in Chromium, with
  limits or without.

## The rules that it keeps

These are **proved** for any entries, whenever the calculation gives a result. The files are in
site/src.

A "part" is a group's allowance or its remainder, as under "Daily limits". A group with no limited
feed, or with a limit at or above its need, is all remainder, and its feeds all count as unlimited.

| The answer | Where |
|-|-|
| No group is allotted a feed that isn't ticked for it, and the allotments of a feed never exceed its stock. | `Allotment`, in rules/allotment.stet |
| No group is allotted more of its limited feeds than its limit for each of its days, or for the one day of a part ration. That holds with the request too. | `Forecast`, in shelter/forecast.stet, and `supply_for` |
| Every group is fully fed within its limit for the days in the answer, and no sharing within the limits could feed them all for one more. | `outlook_of`, in rules/outlook.stet |
| Raising a count or a weight of feed, filling in a blank one, adding a delivery or a feed, ticking one or raising a limit never shortens the answer. | `adding_stock_never_shortens`, in shelter/adding_stock.stet |
| A group is named as first to run short just when one of its parts is. Those parts can't all be fed for another day, even with all the feed that they may eat. They're the smallest set of parts that lacks the most for that day. | `outlook_of` |
| The same rule settles which parts have run short by each later day. A group lasts as long as its shorter part. | `those_that_end_lack_the_most`, in rules/lack.stet, and `Outlook` |
| The headline's reason has just the feeds that the first parts to run short may eat, and their true need, stock and lack. A group that it says is at its limit has all of it, or too much for one more percent. | `Outlook` and its methods |
| Each group's rations add up to exactly its own days of need, or to its part ration. With what's kept, they never exceed the stock. | `Outlook` |
| No feed that a group may eat goes to one that lasts longer, unless it's a limited feed and the group is at its limit. | `the_worst_fed_come_first`, in rules/outlook.stet |
| "Keep … from …" is said of each group that outlasts the answer, and names just the reason's feeds that are in stock and that it may eat. That group's rations have none of them. | `Outlook.withheld_from` |

| Part rations | Where |
|-|-|
| Just the groups that need feed and have no whole day get one, and it's from 0% to 99%. | `Outlook` and its `part_ration` |
| It has only feeds that are ticked for its group, and all rations together never exceed the stock. | `Allotment`, which holds them all |
| No sharing within the limits could give everyone one percent more than the lowest part ration. | `Forecast.new` |
| No feed that a group on a part ration may eat goes to a group with a higher percent, or with a whole day, unless it's a limited feed and one more percent would pass the limit. | `the_worst_fed_come_first` |
| Each part's percent is settled by the rule that settles days, counting in hundredths of a day, with the allowance eaten first. A group has the lower of its two. | `plan_percents`, in rules/part_rations.stet, and `those_that_end_lack_the_most` |

| The request | Where |
|-|-|
| It's for the days through the target date, at the shelter's own bale and bag weights. | `target_days` and `supply_for`, in shelter/supply.stet |
| It's only for feeds that are ticked for their groups. It's for the coordinator's choice, if that's ticked and has a weight, but a limited feed is only ever asked for an allowance. | `supply_for` |
| Otherwise it's for an unlimited feed, and one that's in stock if any is. For a group with a whole day, it's the unlimited feed that the group eats most. If no unlimited feed has a weight, a limited one is picked for the allowance in the same way. | `supply_for` |
| Its lines have every feed that's asked for, once and in full, with the most urgent first. Each is due on the morning that the first of its parts runs short. | `lines_of`, in rules/lines.stet |
| A part that lacks feed is on a line, unless none of its feeds has a weight. Then its group is marked as not covered. | The same, `supply_for` and `Supply.uncovered` |
| If every group is covered and each line comes on the morning that it's due, there's enough within the limits on every day through the target. This assumes the best sharing up to each day. It isn't proved or tested that feeding by the sheet in the meantime leaves enough. | `each_line_comes_in_time`, in rules/request_proofs.stet |
| No lighter delivery could reach the target within the limits than the weight that's said to be missing. Rounding then adds less than one bale or bag of each feed. | `nothing_less_is_enough`, in the same file, and `request_for` |

| The feeding sheet | Where |
|-|-|
| It has each of a group's rations once, and only feeds that are ticked for it. Each figure is the nearest hundredth. | `portions_of`, in shelter/portions.stet |
| A group with animals in it has rows, or else is at 0% or among those not counted yet. | The same |
| A group's rows add up to what one animal needs, and to what the group does, or to its percent of each, to within half a hundredth for each row. | The same |
| Putting out the "Whole group" amounts for all their days stays within the stock, apart from half a hundredth for each row on each day. | The same |

| A delivery | Where |
|-|-|
| It never adds more weight to the stock than came. Rounding loses less than a hundredth of a lb or kg for each bale or bag in the stack, which can be all that came. | `with_delivery`, in shelter/delivery.stet |
| It never takes weight away. That's checked on every delivery, and one that would is refused. | The same |
| The count goes up by the number that came, and the weight of one is as "Deliveries" says above. | The same |
| It's refused in just the cases that "Deliveries" lists. | The same |
| It goes on the feed that has the id, name and package that it was opened for, if the unit is the same too, and otherwise changes nothing. | `changed`, in shelter/changes.stet |
| It changes only that feed's count and weight: no other feed, no group, no tick or mark, and neither date. A refused one changes nothing. | The same, and `with_delivery` |

| The entries | Where |
|-|-|
| The calculation uses just what was entered: the ticks, the limited marks, each group's need and limit times its head count, and each feed's count times its weight. A blank counts as 0. The request and the sheet use the same entries. | `Shelter.herd` and `Forecast`, in shelter/ |
| A group is "not counted yet" just when its head count is blank, or it has animals and a daily need that's blank or 0. The answer and the request have nothing for it. | `Shelter.uncounted_groups` |
| A number, a tick or an untick takes effect, and changes no other number or mark. No edit but a tick makes a feed suitable. This doesn't cover Undo, opening a file or starting over, which replace all the entries. | `changed`, in shelter/changes.stet |
| The unit and the two dates change only when they're set, and a choice of feed to ask for takes effect. | The same |
| An edit leaves the count marked out of date in just the cases that "A count that's out of date" gives. On a later day than the count's, no edit changes a group's need or limit, a feed's stock, a tick or a limited mark without that. | The same |
| The calculation can't run forever: it ends with a result or a panic. This doesn't say how soon. | `outlook_of`, `supply_for` and `portions_of` |

**The proofs stop** at those figures and lists. They don't cover state.stet, which hands the shelter
and its target to them, or the views and wording that show them.

**Checked as it runs:** arithmetic and indexes that the compiler couldn't prove safe, where a failure
is a panic and not a wrong figure, and the sizes and ids of a shelter that's read from a file or
from the browser's storage.

These are **only tested**:

- That nothing overflows or panics at the most that it takes, on full shelters of extreme numbers.
- That the page says what was proved. On 80 random shelters, views/results.tests reads back the
  headline, the advice, the sheet and its percents, the request and its copied text, and checks them
  against a slow model that tries every set of groups (rules/model.tests). The ribbons and bars are
  read back on the example and on small shelters, and compared with sums done by hand.
- The same with limits, on 40 random shelters, apart from the ribbons and bars. views/limits.tests
  reads those back, and has the cases that were worked out by hand.
- That what's kept is the allowances' later whole days, and is only their limited feed.
- That a line explains "kept" just when the drawing has some.
- That a delivery's question hands on the feed that it was opened for and the numbers that were
  typed, gives the right message or reason, is one step for Undo, and works on a phone, by the
  keyboard and with two tabs. The cases are in views/delivery_dialog.tests.
- That an edit is given today's date, that a count stays out of date through Redo, a reload and a
  file, and that its warning is shown, printed and copied. The cases are in views/out_of_date.tests.
- That Undo lasts as long as the questions say.
- That the keys for undo and redo change no field but the one with the focus, in Chromium.
- That the reason names every group that's at its limit, that limited rows give the limit, and that
  a blank limit is named.
- The weights that are said to be not covered, and that they can't be a limited feed.
- That part rations leave the other groups' rations, and the feed that's asked for, as they'd be
  without them.
- That the other groups' lines come in time when some group isn't covered.
- That a tie between two feeds on hand goes to the larger stock.
- That the page names the groups which are at 0% or aren't counted yet.
- Reading typed numbers, writing dates, and that adding or removing a row leaves the others alone.
- Saving, Undo, files, asking before entries are replaced, redated or put in another unit, two tabs
  at once, and the layout on a phone, with room for six digits in each field of a card.
- The printed plan. Page tests read it back with the print styles on, and test/print_colors.mjs
  reads its pixels in Chromium, in light mode and in dark.

How a printout breaks into pages, and the dark colors on the screen, have no tests.

## How it's built

- **site/src/rules/** has the arithmetic, on plain numbers. `herd` divides each group into its two
  parts. `filling` and `search` are a maximum flow, `plan` uses that to find each part's days, and
  `part_rations` uses `plan` again for the percents. `group_rations` puts the parts back together.
  `lack` and `limit_bound` show why no sharing does better. `more_stock`, `progress`,
  `group_proofs` and `request_proofs` are proofs too, and never run.
- **site/src/shelter/** has what the coordinator enters, the edits to it, deliveries, the sheet's
  figures, and the wording.
- **site/src/state.stet** saves the shelter and derives the rest, and **site/src/views/** draws it.

It uses Stet's look, icons, tabs, menus, dialog, toasts, tooltips, undo, file button and data table.
It leaves these:

- **The data table's grid, for the entries.** A row's ticks are a list, which the grid doesn't edit,
  and cards with open fields are easier on a phone. The feeding sheet is a data table.
- **MultiSelect, for the ticks.** It hides what isn't chosen, and what a group may not eat matters as much.
- **Panes.** The entries have one useful width, and a phone shows one side at a time.
- **Shortcuts.** Ctrl+Z is left to the field that has the focus, and there's little else to bind.
- **Stet's tied number fields.** They keep the last value that could be read, so a mistyped 200000
  would be counted as 20,000.
