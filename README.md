# Days of Feed Left

A feed calculator for an emergency animal shelter. It finds how long shared stocks last when
different animals can eat different things. It runs in the browser, with no server.

It's written in Stet, whose pages are experimental. It has only been tried in Chromium.

## Using it

The page opens on an example. Change it, or press **Start my own**.

1. Under **Animals**, add each group, with its head count and what one animal eats in a day.
2. Under **Feed**, add the bales and bags on hand, and what one weighs.
3. Tick what each group may eat, from either tab. Nothing is ticked for you.
4. Choose the date to feed everyone through.

The page then shows the days of feed, who runs short first and why, the flows from feed to animals,
each group's own days, what to request and by when, and a daily feeding sheet. Entries are kept in
the browser. The menu at the top saves them as a file for the next shift, or prints the plan.

    stet run --watch                   # serves it at http://127.0.0.1:8080 (needs Node 22.15)
    stet prove --thorough              # proves the claims
    stet test --thorough --scripts     # runs the tests, some of them in Chromium
    stet release                       # writes the site to site/dist

## Decisions where the brief is silent

- **Feed is counted by weight.** A pound of any suitable feed meets a pound of need. Nothing is
  allowed for waste, and diets aren't balanced. If horses need both hay and grain, enter them as two
  groups, one for each. The weights that a new row starts with are rough figures, not a vet's.
- **Day 1 is the day of the count,** before its first meal, and the target date is a day to be fed.
  When the count is older than today, a note says how many of its days are left.
- **The other groups go on after the first run short,** for as long as they can without taking
  feed from any group that runs short sooner. Each is shown whole days only, and the rest is left over.
- **Groups that compete for the same feed run short together,** since any of them could be the one.
- **A request is for more of what each group eats most,** unless another suitable feed is chosen.
  It takes account of what's left over, and each line is rounded up to whole bales or bags.
- **A row with a blank or unreadable number counts for nothing,** and is named above the answer.
- **Switching between lb and kg** changes the labels, and doesn't convert the numbers.
- **The limits** are 40 groups, 40 feeds, numbers up to 100,000 with two decimals, and a request
  for 366 days. With 40 of each, an edit took 0.1 to 0.4 seconds to show in Chromium.

## The rules that it keeps

These are **proved** for any needs, stocks and marks, whenever the calculation finishes. They're
proved of the sharing itself, and none depends on checking an answer afterward.

| Rule | Where, in site/src |
|-|-|
| No group is allotted a feed that isn't marked as suitable for it. | `Allotment`, in rules/allotment.stet |
| The allotments of a feed never exceed its stock. | The same |
| Every group is fully fed for the days in the answer, and no sharing at all could feed them all for one more. | `outlook_of`, in rules/outlook.stet |
| Each group's rations add up to exactly its own days of need. | The same |
| More of any feed never shortens the answer. | `more_stock_never_shortens`, in rules/answer.stet |
| A request for a group is only for a feed that suits it. | `request_for`, in rules/request.stet |
| Delivering the request reaches the target, provided that each group that lacks feed has a suitable one with a weight. | `supply_for`, in shelter/supply.stet |
| No lighter delivery could reach the target than the weight that's said to be missing. Rounding then adds less than one bale or bag of each feed. | `nothing_less_is_enough`, in rules/request_proofs.stet, and `request_for` |
| The calculation gets just the marks that were ticked, and no edit but a tick adds one. Undo and opening a file bring their own. | `Shelter.barn` and `changed`, in shelter/ |

These are **only tested**:

- That the calculation finishes, and without overflow, within the limits above.
- Which groups are named as first to run short, and that the later groups' days are the best
  possible. Both are compared with a slow model that tries every set of groups (rules/model.tests).
- That adding a new kind of feed never shortens the answer.
- Reading typed numbers, turning heads and bales into weights, and turning dates into days.
- Gathering the request into lines, and the day that each is due.
- Everything that's drawn or written. Page tests read back the figures, ribbons, bars and sheet, and
  compare them with sums done by hand. The sheet's daily amounts are rounded to hundredths.
- Saving, Undo, files, two tabs at once, and the layout on a phone.

The printed layout and the dark colors have been looked at, but have no tests.

## How it's built

- **site/src/rules/** has the arithmetic, on plain numbers. `filling` and `search` are a maximum
  flow, `plan` uses that to find each group's days, and `bound` shows why no sharing does better.
- **site/src/shelter/** has what the coordinator enters, the edits to it, and the wording.
- **site/src/state.stet** saves the shelter and derives the rest, and **site/src/views/** draws it.

It uses Stet's look, icons, tabs, menus, dialog, toasts, tooltips, undo, file button and data table.
It leaves these:

- **The data table's grid, for the entries.** A row's ticks are a list, which the grid doesn't edit,
  and cards with open fields are easier on a phone. The feeding sheet is a data table.
- **MultiSelect, for the ticks.** It hides what isn't chosen, and what a group may not eat matters as much.
- **Panes.** The entries have one useful width, and a phone shows one side at a time.
- **Shortcuts.** Ctrl+Z is left to the field that has the focus, and there's little else to bind.
- **Stet's tied number fields.** They keep the last value that could be read, so a mistyped 200000
  would be counted as 20,000.
