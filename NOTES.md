# Notes

## Open questions
The brief is silent on these. Each says what the app does until the owner decides.

- **What if the ship's date passes and it hasn't come?** Nobody knows how long the stock has to last, so allowances are held to essential use, a week at a time, until the planner gives a new date. No supply is said to have enough, and the amount to fly in covers just the current week.
- **What do departments get while essentials are short?** Each gets the same fraction of its essential use. No department outranks another, and a flight counts only once it's recorded as delivered.
- **Should equal needs get equal allowances, even if that's nothing?** They do. With 19 filters for 10 weeks, two departments that each need 1 a week both get 0 this week, and 1 has to be flown in. The alternative is to break such ties, by turns or by a ranking.
- **Does the ship's own week count?** Yes, in full, unless the ship is due on its Monday. On that Monday nothing has to be flown in, and whatever is in store is divided as for one week.
- **May a planner who also heads a department approve their own request?** Yes, since a mine may have just one planner. The ledger names whoever approved.
- **May a head undo their own draw with nobody's approval?** Yes, even an approved one, whose request stays marked approved. So a head could take the goods, undo the draw and draw again, and only the ledger or a count would show it. The alternative is that only a planner undoes.
- **Is an approved draw taken from the store at once?** The app assumes so. If the stock is counted before the goods are collected, the count puts them back, and the stock is then too high. The alternative is that the head records the draw after the approval.
- **Should a waiting request lapse?** It doesn't, in a new week or if its department's use is set to 0, and approving it still draws all of it. A draw for a department with no use is in the ledger, but has no line on the sheet.
- **May people take any name?** Yes, even someone else's, and the ledger and requests show the current one. So a head can make their past entries read as another's. Planners pick people by email address. The alternative is that only planners set names.
- **May a supply's unit be changed once it has entries?** Yes, and no figure is converted, so 40 drums in the ledger or in a waiting request then read as 40 litres. The alternative is to make it a new supply.

## Rules that must always hold

### Who may see and do what
- Only people who've been invited can sign in. A visitor sees nothing.
- Everyone who is signed in sees the ship's date, the stock, every department's allowances and the ledger.
- Why a department asked for more, and the planner's reply, are seen only by its heads and the planners. Neither is ever changed.
- Only a planner sets the ship's date, the supplies, the departments, their heads and their weekly use, or records a delivery or a count.
- Heads draw, and ask for more, only for their own departments. That goes for a planner too.
- An admin is a planner who also gives out roles. Only planners see email addresses.

### Allowances
- An allowance is a whole number of units, and is never more than the department's normal use.
- What a head is shown as left is just what they can draw.
- Together, the allowances never need more than the stock before the ship arrives.
- Nobody gets more than their essential use until everybody's is covered.
- What remains is shared in proportion to further need, which is normal use less essential use.
- If the essentials won't last, the amount to fly in is just what would make them last.
- A draw within an allowance changes nobody's allowance that week.
- Less stock or a later ship never raises an allowance, except that a new date lifts an overdue ship's hold.

### Stock
- Nobody goes over an allowance without a planner's approval.
- A request is answered once, and approving it draws just what was asked for.
- An undo never adds back what a count has already found.
- Nobody draws more than is in stock, even with approval.
- The stock, and what each department has drawn in a week, are what the ledger adds up to.
- Nothing in the ledger is ever changed or removed, and each entry records whose account made it.

## Other rules that a user would notice
- A week runs from Monday to Sunday in the mine's time zone, which is UTC until a planner sets it. A new zone applies at once, so around Sunday midnight it can reopen the week that has just ended, with what was left of its allowances.
- Allowances are worked out afresh whenever anything changes, even in the middle of a week. What's been drawn stays drawn, and the rest is divided.
- An unused allowance isn't carried over. It stays in stock, and is shared out again.
- Shares are rounded to the nearest unit, and equal needs get equal allowances. An odd unit that can't be shared fairly stays in stock for later weeks.
- A request is for the whole draw, and not just the part that's over. Approving it records that draw in the week of the approval. It waits until it's answered or withdrawn, and a department can have one waiting for each supply. Of the closed requests, the 100 that were made last are listed.
- A department can draw or ask for a supply only if it has a weekly use of it, and the ship has a date.
- Its head or a planner can undo a draw during that week, unless the stock has been counted since. Any other mistake in the stock is put right by a count.
- The ship's date can be from today to two years ahead. When the ship is in, the planner enters its cargo and the next date together. A ship is unloaded once, and any other form that was open for it is refused.
- A stock or a weekly use is at most a billion units.
- No two supplies, and no two departments, have the same name.
- Removing a supply writes off its stock. A department can be removed once it uses nothing. Neither can while a request for it is waiting, and both stay in the ledger.
- The ledger refuses a filter that names more supplies and departments than are on record.
