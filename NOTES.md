# Notes

## Open questions
None.

## Rules that must always hold

### Who may see and do what
- Only people who've been invited can sign in. A visitor sees nothing.
- Everyone who is signed in sees the ship's date, the stock, every department's allowances, the flights and the ledger.
- Why a department asked for more, and the planner's reply, are seen only by its heads and the planners, in the ledger too. Nobody else can learn of them by searching. Neither is ever changed.
- Only a planner sets the ship's date, the supplies, the departments, their heads and their weekly use, or records a delivery or a count.
- Only a planner books, changes, cancels or lands a flight.
- Heads draw, and ask for more, only for their own departments. That goes for a planner too.
- An admin is a planner who also gives out roles. Only planners see email addresses.

### Allowances
- An allowance is a whole number of units, and is never more than the department's normal use.
- What a head is shown as left is just what they can draw.
- If flights land as booked, the store can meet the allowances in every week before the ship.
- Nobody gets more than their essential use on the strength of a booking. If the stock alone covers the essentials until the ship, flights make no difference.
- Nobody gets more than their essential use until everybody's is covered.
- What remains is shared in proportion to further need, which is normal use less essential use.
- The amount to fly in is the most that full essential use would lack by the end of any week to be covered, given the flights that count by then.
- Booking the amount shown, for the Sunday shown, gives everyone their essential use.
- A draw within an allowance changes nobody's allowance that week.
- Less stock or a later ship never raises an allowance, except that a new date lifts an overdue ship's hold.
- A new time zone never takes the mine back from a week that has had a draw.

### Stock
- Nobody goes over an allowance without a planner's approval.
- A request is answered once, and approving it draws just what was asked for.
- An undo never adds back what a count has already found.
- Nobody draws more than is in stock, even with approval.
- A flight's cargo enters the stock only when it's landed, and just once.
- A landed or cancelled flight stays listed, and is never changed.
- A supply that's on a booked flight stays on the sheet.
- The stock, and what each department has drawn in a week, are what the ledger adds up to.
- Nothing in the ledger is ever changed or removed, and each entry records whose account made it.

### The ledger's lines
- A reason on a line is the one that was given for that very draw, word for word.
- A search leaves out no line that passes the filters and shows what was typed in its supply, department, kind of entry, recorder's name, note or reason.
- With no search, the ledger has every entry that passes the filters, with the newest first.

### The page
- No name or figure is cut short, on paper or on a screen from a phone's width up.
- Pressing a form's button either saves or says why not, and a form that's refused over its contents can be corrected without starting again.

## Other rules that a user would notice

### Weeks and allowances
- A week runs from Monday to Sunday in the mine's time zone, which is UTC until a planner sets it. A new zone applies at once. One that would take the mine back to an earlier week is refused if a draw has been recorded or approved in this one, even if it was undone, and the planner is told to try again once it's Monday there. With no such draw, it reopens the week that has just ended, with what was left of its allowances.
- The ship's own week is covered in full, unless it's due on the Monday. On that Monday nothing has to be flown in, and whatever is in store is divided as for one week.
- While the ship is overdue, allowances are held to essential use, a week at a time, until the planner gives a new date. No supply is said to have enough, and the amount to fly in covers just the current week.
- If the stock alone won't cover the essentials, each department gets the same fraction of its essential use, and none outranks another. It's the largest, up to all of it, at which no more is needed by the end of any week than the stock and the flights that count by then.
- Allowances are worked out afresh whenever anything changes, even in the middle of a week. What's been drawn stays drawn, and the rest is divided.
- An unused allowance isn't carried over. It stays in stock, and is shared out again.
- Shares are rounded to the nearest unit, and equal needs get equal allowances, even if that's nothing. An odd unit that can't be shared fairly stays in stock for later weeks.

### Flights
- A flight has a date from today to two years ahead (732 days, as for the ship), an optional note, and from 1 to a billion of each of one or more supplies. More than a billion has to be booked as several flights.
- Before booking, changing or cancelling one, the planner sees each affected supply's total allowance and amount to fly in, now and afterwards.
- A booked flight counts from the Monday after its date, so never for this week. Once its date has passed, it's shown as overdue, and counts for nothing until it's landed or given a new date. The previews of a ship's date and of an approval count flights in the same way.
- An overdue flight can be changed without a new date, and then stays overdue.
- The amount to fly in is needed by the Sunday before the first week that would lack anything, or now if that's this week.
- If a supply is needed now, the alert names each flight that's booked with it from today to this Sunday, and says that it helps this week only once it's landed. Only what would still be lacking with those landed is yet to be arranged. A booking of just that is offered, for today, and none if it's 0. The allowances, the standing and the amount to fly in take no account of this.
- A supply needs a flight just when that amount is above 0. It relies on a flight if the amount is 0 only thanks to booked ones.
- Weeks of cover are those of the stock alone. The chart marks each booked flight where it begins to count, and gives that Monday's date.
- A flight can be landed on any day, with more, less or none of each supply. What came goes into stock together, as deliveries that name the flight, and nothing more is expected from it. If any stock would go over a billion, none of it is saved.
- A landing takes only the supplies that were booked. For any other, the planner adds it to the flight first, or records an ordinary delivery.
- Cancelling or landing a flight is stopped once if it has changed since the planner was shown it. A landing then says that the flight has changed and that nothing was saved. It keeps the amounts that were typed, and the others follow the booking.
- The form for an ordinary delivery points out any booked flight with that supply, but doesn't refuse the delivery.
- Unloading the ship leaves flights booked.

### Draws and requests
- A request is for the whole draw, and not just the part that's over. Approving it records that draw in the week of the approval. It waits until it's answered or withdrawn, even into a new week or if its department's use is set to 0, and a department can have one waiting for each supply. Of the closed requests that someone may see, the 100 that were closed last are listed, with the latest first. Any that were closed before the app kept that order come below the rest, with the last to be made first.
- A planner who also heads a department may approve their own request. The ledger names whoever approved.
- A draw leaves the stock as it's recorded or approved. So the form for a count says to leave out goods that are drawn or approved but not yet collected.
- A draw for a department with no use is in the ledger, but has no line on the sheet.
- A department can draw or ask for a supply only if it has a weekly use of it, and the ship has a date.
- Its head or a planner can undo a draw during that week, unless the stock has been counted since. That goes for an approved one too, whose request stays marked approved. Any other mistake in the stock is put right by a count.

### The ship, supplies and people
- The ship's date can be from today to two years ahead. When the ship is in, the planner enters its cargo and the next date together. A ship is unloaded once, and any other form that was open for it is refused.
- A stock or a weekly use is at most a billion units.
- No two supplies, and no two departments, have the same name.
- People may take any name, even someone else's, and the ledger and requests show the current one. Planners pick people by email address.
- A supply's unit can be changed at any time, and no figure is converted, whether in the ledger, a request or a flight.
- Removing a supply writes off its stock. A department can be removed once it uses nothing. Neither can while a request for it is waiting, and both stay in the ledger.
- If a supply or a department goes while a form is open, what was typed for it is dropped, and the rest is kept.

### The sheet on screen and on paper
- A long name wraps, and a table that's too wide for the screen scrolls sideways.
- The sheet is printed for upright A4 or Letter, with up to five columns of figures to a table. Each table has every supply, and each page has the departments' names. The whole mine's column comes last.

### Reading the ledger
- An approved draw shows its reason where a delivery shows its note, however old it is, and even once it's undone. The undo's own line has none.
- A search is for one phrase, within one of a line's supply, department, kind of entry, recorder's name, note or reason. It goes by the words that the person is shown, so it finds current names, and "By the flight of 3 Mar 2027" on a flight's delivery.
- Upper and lower case count as the same, and spaces at either end of a search are ignored. Accents count, so "etage" doesn't find "étage". So does each space within the phrase, and the ledger shows spaces as they were typed. No character has a special meaning, and an empty search finds every line.
- A search covers the whole ledger, together with the two filters. The count and the pages are those of the lines found, and a new search starts on the first page. If it finds nothing, the page says that, and not that nothing has been recorded.
- The ledger refuses a filter that names more supplies and departments than are on record.
