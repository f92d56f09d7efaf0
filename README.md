# Days of Feed Left

A feed calculator for an emergency animal shelter. It finds how long shared stocks last when
different animals can eat different things. It runs in the browser, with no server.

It's written in Stet, whose pages are experimental. It has only been tried in Chromium.

## Questions for the owner

1. **May the sheet's rounded figures come to more than the stock?** The allotments never do, but the
   sheet rounds to the nearest hundredth. In the example, 666.67 lb for 9 days is 0.03 lb over. For
   2,000 hens, 0.005 each shows as 0.01, which is double, so the sheet says to go by "Whole group".
   Rounding down would stay within the stock, and fall short of the need instead.
2. **Should a group with less than a day's feed be given part rations?** The sheet names it and keeps
   its feed for it, but gives no amounts, and the drawing calls that feed left over.
3. **Should switching between lb and kg convert the numbers?** It only relabels them, and says so. A
   50 lb bale that isn't retyped becomes 50 kg, which more than doubles its days.
4. **Should "These are today's counts" ask first?** It redates an old count without changing it, so
   a press without a recount shows eaten feed as still on hand.
5. **Should a daily need of 0 draw a warning?** It's taken at its word, so that group is in no
   answer, sheet or request.
6. **Will anyone type three decimals after a comma?** 1,250 is read as 1250, and never as 1.25.

## Using it

The page opens on an example. Change it, or press **Start my own**.

1. Under **Animals**, add each group, with its head count and what one animal eats in a day.
2. Under **Feed**, add the bales and bags on hand, and what one weighs.
3. Tick what each group may eat, from either tab. Nothing is ticked for you.
4. Choose the date to feed everyone through.

The page then shows the days of feed, who runs short first and why, the flows from feed to animals,
each group's own days, what to request and by when, and a daily feeding sheet. Entries are kept in
the browser. The menu at the top saves them as a file for the next shift, or prints the plan.
Opening a file, or starting over, asks before it replaces your own entries.

    stet run --watch                   # serves it at http://127.0.0.1:8080 (needs Node 22.15)
    stet prove --thorough              # proves the claims
    stet test --thorough --scripts     # runs the tests, some of them in Chromium
    stet release                       # writes the site to site/dist

## Decisions where the brief is silent

- **Feed is counted by weight.** A pound of any suitable feed meets a pound of need. Nothing is
  allowed for waste, and diets aren't balanced. If horses need both hay and grain, enter them as two
  groups, one for each. The weights that a new row starts with are rough figures, not a vet's.
- **Day 1 is the day of the count,** before its first meal, and the target date is a day to be fed.
  When the count is older than today, a note says how many of its days are left.
- **The other groups go on after the first run short,** for as long as they can without taking
  feed from any group that runs short sooner. Each is shown whole days only, and the rest is left over.
- **Groups that compete for the same feed run short together,** since any of them could be the one.
- **A request is for more of what each group eats most,** unless another suitable feed is chosen.
  A tie, as when there's less than a day's feed, goes to the one with the most in stock. It takes
  account of what's left over, and each line is rounded up to whole bales or bags. In the copied
  text, a group with no feed to ask for comes first, and is due on the day of the count.
- **A row with a blank or unreadable number counts for nothing,** and is named above the answer.
  Such a group is also named on the sheet and in the copied request.
- **A comma may separate thousands or be a decimal mark,** as in 1,200 and 1,5. A head count has no
  decimal mark.
- **The limits** are 40 groups, 40 feeds, numbers up to 100,000 with two decimals, and a request
  for 366 days. With 40 of each, an edit took 0.1 to 0.4 seconds to show in Chromium.

## The rules that it keeps

These are **proved** for any entries, of every calculation that gives a result. None depends on
checking an answer afterward. The files are in site/src.

| The answer | Where |
|-|-|
| No group is allotted a feed that isn't ticked for it, and the allotments of a feed never exceed its stock. | `Allotment`, in rules/allotment.stet |
| Every group is fully fed for the days in the answer, and no sharing at all could feed them all for one more. | `outlook_of`, in rules/outlook.stet |
| Raising a count or a weight of feed, filling in a blank one, adding a feed or ticking one never shortens the answer. | `adding_stock_never_shortens`, in shelter/adding_stock.stet |
| The groups that are named first can't all be fed for another day. No set of groups lacks more for that day, and none of them could be left out without the lack being smaller. Only one set is like that. | `outlook_of` |
| The same holds of the groups that have run short by any later day, which settles each group's own days. | `those_that_end_lack_the_most`, in rules/lack.stet |
| The headline's reason has just the feeds that the named groups may eat, and their true need, stock and lack. | `Outlook` and its methods |
| Each group's rations add up to exactly its own days of need, and have no feed that a group which runs short sooner may eat. | `Outlook` |
| "Keep … from …" has just the feeds in stock that a group which lasts longer shares with the named groups. It has none of them in its rations, and still outlasts the answer. | `Outlook.withheld_from` |

| The request | Where |
|-|-|
| It's for the days through the target date, at the shelter's own bale and bag weights. | `target_days` and `supply_for`, in shelter/supply.stet |
| It's only for feeds that are ticked for their groups, and is for the coordinator's choice if that's ticked and has a weight. | `supply_for` |
| Otherwise it's for the feed that the group has most of in its rations. It's never for one that's out of stock while another that's ticked is on hand. | `supply_for` |
| Its lines have every feed that's asked for, once and in full, with the most urgent first. Each is due on the morning that the first of its groups runs short. | `lines_of`, in rules/lines.stet |
| A group that lacks feed is on a line, unless none of its feeds has a weight. Then it's marked as not covered. | The same, and `supply_for` |
| If every group is covered and each line comes on the morning that it's due, there's enough on every day through the target. | `each_line_comes_in_time`, in rules/request_proofs.stet |
| No lighter delivery could reach the target than the weight that's said to be missing. Rounding then adds less than one bale or bag of each feed. | `nothing_less_is_enough`, in the same file, and `request_for` |

| The feeding sheet | Where |
|-|-|
| It has each of a group's rations once, and only feeds that are ticked for it. Each figure is the nearest hundredth. | `portions_of`, in shelter/portions.stet |
| A group that needs feed has rows, or else is among those named as having less than a day's. No rations have a feed that those may eat. | The same, and `under_a_day` |
| A group's rows add up to what one animal needs, and to what the group does, to within half a hundredth for each row. | `portions_of` |
| Putting out the "Whole group" amounts for all their days stays within the stock, apart from half a hundredth for each row on each day. | The same |

| The entries | Where |
|-|-|
| The calculation gets just the marks that were ticked, heads times daily need, and counts times weights. The request and the sheet come from that same shelter. | `Shelter.barn` and `Forecast`, in shelter/ |
| A number, a tick or an untick takes effect, and changes no other number or mark. No edit but a tick adds a mark. Undo and opening a file bring their own. | `changed`, in shelter/changes.stet |
| The unit and the two dates change only when they're set, and a choice of feed to ask for takes effect. | The same |
| The calculation can't run forever: it ends with a result or a panic. This doesn't say how soon. | `outlook_of`, `supply_for` and `portions_of` |

**The proofs stop** at those figures and lists. They don't cover state.stet, which hands the shelter
and its target to them, or the views and wording that show them.

**Checked as it runs:** arithmetic and indexes that the compiler couldn't prove safe, where a failure
is a panic and not a wrong figure, and the limits and ids of a shelter that's read from a file or
from the browser's storage.

These are **only tested**:

- That nothing overflows or panics within the limits above, on full shelters of extreme numbers.
- That the page says what was proved. On 60 random shelters, views/results.tests reads back the
  headline, the advice, the sheet, the request and its copied text, and checks them against a slow
  model that tries every set of groups (rules/model.tests). The ribbons and bars are read back on
  the example and edits of it, and compared with sums done by hand.
- That the other groups' lines come in time when some group isn't covered.
- That a tie between two feeds on hand goes to the larger stock.
- That the groups which aren't counted yet are named.
- Reading typed numbers, writing dates, and that adding or removing a row leaves the others alone.
- Saving, Undo, files, asking before entries are replaced, two tabs at once, and the layout on a
  phone.

The printed layout and the dark colors have been looked at, but have no tests.

## How it's built

- **site/src/rules/** has the arithmetic, on plain numbers. `filling` and `search` are a maximum
  flow, `plan` uses that to find each group's days, and `bound` shows why no sharing does better.
  `lack`, `more_stock`, `progress` and `request_proofs` are proofs too, and never run.
- **site/src/shelter/** has what the coordinator enters, the edits to it, the sheet's figures, and
  the wording.
- **site/src/state.stet** saves the shelter and derives the rest, and **site/src/views/** draws it.

It uses Stet's look, icons, tabs, menus, dialog, toasts, tooltips, undo, file button and data table.
It leaves these:

- **The data table's grid, for the entries.** A row's ticks are a list, which the grid doesn't edit,
  and cards with open fields are easier on a phone. The feeding sheet is a data table.
- **MultiSelect, for the ticks.** It hides what isn't chosen, and what a group may not eat matters as much.
- **Panes.** The entries have one useful width, and a phone shows one side at a time.
- **Shortcuts.** Ctrl+Z is left to the field that has the focus, and there's little else to bind.
- **Stet's tied number fields.** They keep the last value that could be read, so a mistyped 200000
  would be counted as 20,000.
