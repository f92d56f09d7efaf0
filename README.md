# Days of Feed Left

This is a feed calculator for an emergency animal shelter. You enter the animals, the feed on hand
and who may eat what. The page works out how many days everyone can be fed, who runs short first,
what to put out each day, and what to request to reach a target date. It runs in the browser, with
no server, and has only been tried in Chromium.

## Running it

It's written in Stet, whose pages are experimental, and serving it needs Node 22.15.

    stet run --watch                   # serves it at http://127.0.0.1:8080
    stet prove --thorough              # proves the claims
    stet test --thorough --scripts     # runs the tests, some of them in Chromium
    stet release                       # writes the site to site/dist

## A worked example

The page opens on a sample fairground. To enter a shelter of your own:

1. Press **Start my own**.
2. Press **Add animals**, choose **Horses**, and type 10 as the head count. Add 10 **Cattle** in the
   same way. The page fills in a daily need of 20 lb for a horse, and 28 lb for a cow.
3. On the **Feed** tab, press **Add feed**, choose **Grass hay**, and type 40 as the number on hand.
   Add 4 of **Round-baled hay** in the same way. Their bales start at 50 lb and 900 lb.
4. Tick Horses and Cattle on the grass hay's card, and only Cattle on the round-baled hay's.

The answer is **10 days of feed**, and the horses are first to run short. They need 200 lb a day,
and all that they may eat is the 2,000 lb of grass hay. So the page says to keep that from the
cattle, who last 12 days on the round bales. This is the daily feeding sheet:

| Group | Feed | Each animal | Whole group | That's about | For |
|-|-|-|-|-|-|
| Horses | Grass hay | 20 lb | 200 lb | 4 bales | 10 days |
| Cattle | Round-baled hay | 28 lb | 280 lb | 0.31 round bales | 12 days |

The date under **Feed everyone through** starts at 14 days, counting today. To reach it, the request
is for **16 bales of Grass hay** and **1 round bale of Round-baled hay**, each with the morning when
it's needed. Press **Copy the request** to send it to a supplier. When the hay comes, press **Add a
delivery** on its card and enter 16, and the answer becomes 13 days, since the cattle can now share
it.

The menu at the top prints the plan, or saves the entries as a file for the next shift.

## How the feed is shared

**Feed is counted by weight.** A pound of any ticked feed meets a pound of need. Nothing is allowed
for waste, diets aren't balanced, and a new row's weights are rough figures and not a vet's. Day 1
is the day of the count, before its first meal, and the target date is a day to be fed.

**The worst fed come first.** Groups that compete for the same feed run short together, since any of
them could be the one. The others go on for as long as they can without taking feed from a group
that runs short sooner. Each gets whole days only, and the rest is left over.

**A daily limit** is for a feed such as grain. Mark the feed **Limited** on a group's card, and
enter the most that one animal may eat of all its limited feeds together. That divides the group's
need into two **parts**. The **allowance**, up to the limit, can be any ticked feed, and the
**remainder** must be unlimited feed. Days are settled for each part as if it were a group, and the
group lasts as long as the shorter. With no ticked feed marked, or a limit at or above the need, the
group is all remainder and its feeds all count as unlimited. An unticked feed keeps its mark, and a
removed one doesn't.

**Feed is "kept"** if it's for an allowance's whole days after its group has run short. For a group
on a part ration, those are the days after the first. A line under the drawing explains the word
whenever some feed is kept.

**A part ration** is what a group with no whole day gets on the day of the count. It's a whole
percent of the group's whole need, from 0% to 99%. Percents are settled as days are, with a
hundredth of a day in place of a day, so what's short of one more percent is left over. The limit
doesn't shrink, and the allowance is eaten first. A group at 0% has no rows on the sheet, but is
still named there.

**The reason** under the answer gives the need, the feeds and the lack of the parts that run short
first, which are the smallest set that lacks the most for one more day. If that leaves out a group's
allowance, even one of 0, it says that the group is at its limit. "Keep … from …" is said of each
group that outlasts the answer, and names those of the reason's feeds that are in stock and that it
may eat.

**The sheet** has a row for each feed that a group gets, for the group's own days. A limited feed's
row gives the limit, even one at or above the need. Figures are rounded to the nearest hundredth, so
they can add up to a little more than the stock or a limit, and the sheet says to go by "Whole
group".

**The request** makes up what each part lacks for the target, after counting what's left over.

- It's for the feed that you choose, if that's ticked and has a weight. Otherwise it's for the
  unlimited feed that the group eats most in its whole days. A tie, as when the group has no whole
  day, goes to the feed with the most in stock.
- A limited feed, whether chosen or picked in that way for want of any other, makes up only what the
  allowance lacks. The remainder is asked for in the usual unlimited feed.
- A part that has no feed with a weight is "Not covered". In the copied text it comes first, and is
  due on the day of the count.
- Each feed that's asked for has one line, rounded up to whole bales or bags. It's due on the
  morning that the first of its parts runs short, and the most urgent line is first.

## Keeping the entries up to date

### Numbers and names

- A row with a blank or unreadable number is "not counted yet", and so is a group that has animals
  and a daily need of 0. It counts for nothing and is named above the answer. Such a group is also
  named on the sheet and in the copied request.
- A blank or unreadable limit counts as 0, and its group is named above the answer and on the sheet.
  A group with a head count of 0 draws neither warning.
- A comma may separate thousands or be a decimal point, as in 1,200 and 1,5, so 1,250 is always
  1250. A head count has no decimals.
- Nothing is ticked for you, and a row with a blank name is "Unnamed group" or "Unnamed feed".
- The page takes up to 40 groups, 40 feeds, numbers up to 100,000 with two decimals, and a request
  for 366 days. With 40 of each, an edit takes about a tenth of a second to show.

### Deliveries

**Add a delivery** asks how many came and what one weighs, which starts as the feed's own weight.
The count goes up by the number that came. The weight of one becomes the average over the whole
stack, rounded down to a hundredth, or the weight as typed if the count was 0. A message gives the
new count and weight, and Cancel or Escape changes nothing.

A delivery is refused if either of its numbers is blank, unreadable or 0, if the feed isn't counted
yet, or if the count would pass 100,000. It's also refused if rounding would leave the stack
lighter, as one 40 lb bale would 5,000 of 50 lb, and can then be entered as a feed of its own. The
question gives the reason, and stays open.

If another tab removes the feed, or changes its name, its package or the unit, the question closes.
A message says that nothing was added, until it's dismissed or another delivery is begun. After any
other change, the delivery goes on top.

### An old count

When the count is older than today, a note says how many of its days are left. But the page can't
know what has been eaten, so after a later edit it can give one group feed that another has already
had. **The figures can then promise more days than there are,** and only a new count puts that
right.

- A count is **out of date** once, on a later day than its own, a delivery is added or a group or
  feed is added, removed or changed. Names, the target, the unit and the feed to ask for don't
  count. The page then gives no days from today, and warns that every feed should be counted again.
- It stays out of date through a reload and in a saved file. Any other date for the count ends that,
  even if the first is then typed in again. Undo and Redo bring back the entries as they were, out
  of date or not, so undoing, days later, an edit from the count's own day brings no warning.
- **These are today's counts** asks first, since it takes nothing off for feed that has been eaten.
  A yes applies to the entries as they then stand, even a file that another tab has just opened.
  Typing a date under "Stock counted" doesn't ask.
- A count that's dated today has no such button, even if it came out of date from a device whose
  date is ahead.

### Saving, starting over and Undo

- Entries are kept in the browser, and are the same in all of its tabs. A file over 1,000,000 bytes
  isn't opened, and one from before limits or out-of-date counts opens with neither.
- Opening a file or starting over asks before it replaces your own entries. The question gives
  Undo's limits, and says that saving a file first is the sure way to keep them. Starting from
  nothing keeps the unit, and dates the count today.
- Switching between lb and kg converts nothing, so it asks first if there's any group or feed.
- In each of these questions, no or Escape changes nothing. A yes, a delivery, or a run of typing in
  one field is one step for Undo. Closing or reloading the page, a change in another tab, or 200
  more steps ends the chance to take a step back.
- The keys for undo and redo, with Ctrl or Cmd, only act on typing in the field that has the focus,
  and the buttons at the top are for everything else. Text can't be dragged out of a field, since
  the browser would undo that from the wrong one.

### On a phone and on paper

- From 320 px up, a card shows any number of up to six characters whole. A unit that doesn't fit
  beside its number goes under it.
- There are eight colors for feeds, so the ninth feed has the first one's.
- A date has its year once it's more than 300 days from the count.
- The printed plan is dark on white, even in dark mode. It has the answer, the warnings, the request
  and every row of the sheet, and a row's days stay on one line.

## Rules that must always hold

"Proved" means for any entries, whenever the calculation gives a result. The names in the last
column are in site/src.

| Rule | How it's checked |
|-|-|
| No group is allotted a feed that isn't ticked for it. All that's allotted or kept of a feed is within its stock. | It's proved by `Allotment` and `Outlook`. |
| No animal is allotted more of its limited feeds in a day than its limit, in whole days, in a part ration or with the request. | It's proved by `Forecast` and `supply_for`. |
| The answer is the most whole days that everyone can be fully fed within the limits. | It's proved by `outlook_of`. |
| Raising or filling in a feed's count or weight, adding a delivery or a feed, ticking a feed or raising a limit never shortens the answer. | It's proved by `adding_stock_never_shortens`. |
| No feed that a group may eat goes to a better fed group, unless it's a limited feed and the first group is at its limit, or one more percent would pass that. | It's proved by `the_worst_fed_come_first`. |
| If every group is covered and each line of the request comes when it's due, everyone can be fed within the limits on each day through the target. | It's proved by `each_line_comes_in_time`, for the best sharing up to each day. That feeding by the sheet in the meantime leaves enough is neither proved nor tested. |
| No lighter request than the weight that's said to be missing could reach the target. | It's proved by `nothing_less_is_enough`. |
| A delivery never adds more weight than came, and never takes any away. | The first half is proved by `with_delivery`, which checks the second on every delivery. |
| A delivery goes on the feed that it was opened for, or on none. It changes no other feed, no group and neither date, and a refused one changes nothing. | It's proved by `changed`, which gives no new entries for a refused one. That the question hands on the right feed, and saves nothing after a refusal, is only tested. |
| Once a count is out of date, no plan on screen, on paper or copied is without the warning. That includes a phone's bar while the entries hide the plan. | When a count is out of date is proved by `changed`. Giving it today's date, keeping it so, and showing the warning are only tested. |
| Ctrl+Z never changes a field that didn't have the focus. | It's only tested, in Chromium. |

## What else is proved

- **The entries.** The calculation uses just the numbers, ticks and marks that were entered, with a
  blank as 0, and the right groups are "not counted yet" (`Shelter` and `Forecast`). An edit to a
  number, tick, mark, date, unit or feed to ask for takes effect, and changes none of the others. No
  edit but a tick makes a feed suitable (`changed`). That leaves out Undo, opening a file and
  starting over.
- **The days and percents.** Each part's are settled as described above
  (`those_that_end_lack_the_most` and `plan_percents`), and each group's rations add up to exactly
  its own (`Outlook`). No sharing could give everyone one percent more than the lowest part ration
  (`Forecast.new`).
- **The reason and the advice.** The parts, feeds and figures are those described above. A group
  that's said to be at its limit is, and a group's rations have nothing that's to be kept from it
  (`Outlook`).
- **The request.** Its weights, feeds, lines and due days are as described above, apart from how a
  tie is settled and the order of the copied text (`target_days`, `supply_for` and
  `Supply.uncovered`).
- **The sheet.** It has each ration once, to the nearest hundredth. Its rows add up to each need,
  and stay within the stock, to within half a hundredth for each row on each day. A group with
  animals has rows, or is at 0%, or isn't counted yet (`portions_of`).
- **A delivery.** Its count, weight and refusals are as described above. Rounding loses less than a
  hundredth of a lb or kg for each bale or bag in the stack, which can be all that came
  (`with_delivery`).
- **The calculation ends,** with a result or a panic, though the proof doesn't say how soon.

Arithmetic and indexes that the compiler couldn't prove safe are checked as the page runs, so a
failure is a panic and not a wrong figure. A shelter's sizes and ids are checked when it's read from
a file or from the browser.

## What is only tested

The proofs stop at those figures and lists. They don't cover the state that hands them the entries,
or the views that show them. These things are only tested:

- The page says what was proved. On 120 random shelters, 40 of them with limits, views/results.tests
  reads back the answer, the advice, the sheet and the request, and checks them against a slow
  model. The drawing is compared with sums done by hand, and app.tests follows the worked example
  above.
- Nothing overflows or panics on full shelters of extreme numbers.
- The weights that are kept or not covered are right, a tie goes to the larger stock, and the other
  groups' lines come in time when some group isn't covered.
- The warnings name the right groups and feeds, and the reason names every group that's at its
  limit.
- Typed numbers are read correctly, dates are written correctly, and adding or removing a row leaves
  the others alone.
- Saving, files, Undo, the questions, two tabs at once, a phone's layout and the printed plan work
  as described above. The scripts in test/ check the colors of the feeds and of the printout, and
  that the page says so when the browser won't copy.

How a printout breaks into pages, and the dark colors on the screen, have no tests.

## How it's built

The code is in site/src, and each file's tests are beside it. helpers.tests has what they share.

- **rules/** has the arithmetic, on plain numbers. `herd` divides the groups into parts, and `plan`
  finds each part's days by a maximum flow (`filling` and `search`). `part_rations` uses `plan`
  again for the percents, `group_rations` puts the parts back together, and `outlook` gathers the
  results. `lack` proves that no sharing does better, and `limit_bound` carries that over to limits.
- **shelter/** has the entries, the edits to them, Undo's steps, the request, the sheet's figures
  and the wording.
- **state.stet** saves the shelter and derives the rest, and **today.stet** follows the date.
- **views/** draws the page, and `questions` there has the changes that ask first.

In rules/, a list's index is named for what it counts: `group`, `part` or `feed`. Code that serves
both groups and parts calls them eaters. A *tick* says that a feed is suitable, a *mark* says that
it's limited, and a *limit* is a weight.

The page uses Stet's look, icons, tabs, menus, dialog, toasts, tooltips, undo, file button and data
table. It does without these:

- The data table's grid can't edit a list of ticks, and cards are easier on a phone, so only the
  sheet is a data table.
- MultiSelect hides what isn't chosen, and what a group may not eat matters as much.
- Panes aren't needed, since the entries have one useful width and a phone shows one side at a time.
- Shortcuts aren't needed, since Ctrl+Z belongs to the focused field and there's little else to
  bind.
- Stet's tied number fields keep the last value that could be read, so a mistyped 200000 would be
  counted as 20,000.
