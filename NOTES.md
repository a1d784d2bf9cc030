# Notes

## Rules that must always hold

### Who may see and do what
- Only people who've been invited can sign in. A visitor sees nothing.
- Everyone who is signed in sees the ship's date, the stock, every department's allowances, the flights and the ledger. Only planners see email addresses.
- Why a department asked for more, and the planner's reply, are seen only by its heads and the planners, in the ledger too. Nobody else can learn of them by searching. Neither is ever changed.
- Only a planner sets the ship's date, the time zone, the supplies, the departments, their heads and their weekly use, records a delivery or a count, or books, changes, cancels or lands a flight. Only an admin gives out roles.
- Heads draw, and ask for more, only for their own departments. That goes for a planner too.

### Allowances
- An allowance is a whole number of units, and is never more than the department's normal use.
- What a head is shown as left is just what they can draw.
- If flights land as booked, the store can meet the allowances in every week before the ship.
- Nobody gets more than their essential use until the stock alone covers everybody's, and flights then make no difference. What remains is shared in proportion to further need, which is normal use less essential use.
- The amount to fly in is the most that full essential use would lack by the end of any week to be covered, given the flights that count by then. It's needed by the Sunday before the first week that would lack anything, or now if that's this week. Booking it for the Sunday shown gives everyone their essential use.
- A draw within an allowance changes nobody's allowance that week.
- Less stock or a later ship never raises an allowance, except that a new date lifts an overdue ship's hold.
- A new time zone never takes the mine back from a week in which a draw was recorded or approved, even if it was undone. The planner is told to try again once it's Monday there. Any other zone applies at once, and if it reopens last week, that has what was left of its allowances.

### Stock
- Nobody goes over an allowance without a planner's approval, or draws more than is in stock even with it.
- A request is answered once, and approving it draws just what was asked for.
- An undo never adds back what a count has already found.
- A flight's cargo enters the stock only when it's landed, and just once.
- A landed or cancelled flight stays listed, and is never changed.
- A supply that's on a booked flight stays on the sheet.

### The ledger
- The stock, and what each department has drawn in a week, are what the ledger adds up to.
- Nothing in the ledger is ever changed or removed, and each entry records whose account made it.
- An approved draw's line has the reason that was given for that very draw, word for word, however old it is and even once it's undone. The undo's own line has none.
- A search finds every line of the whole ledger that passes the two filters and has the phrase within one of its supply, department, kind of entry, recorder's name, note or reason. It goes by the words that the person is shown, such as current names. The newest line comes first, and an empty phrase matches every line.

### The page
- No name or figure is cut short, on paper or on a screen from a phone's width up. A long name wraps, and a table that's too wide for the screen scrolls sideways.
- Pressing a form's button either saves or says why not, and a form that's refused over its contents can be corrected without starting again. If a supply or a department goes while a form is open, what was typed for it is dropped, and the rest is kept.

## Other rules that a user would notice

### Weeks and allowances
- A week runs from Monday to Sunday in the mine's time zone, which is UTC until a planner sets it.
- The ship's own week is covered in full, unless it's due on the Monday. On that Monday nothing has to be flown in, and whatever is in store is divided as for one week.
- While the ship is overdue, allowances are held to essential use, a week at a time, until the planner gives a new date. No supply is said to have enough, and only the current week has to be covered.
- If the stock alone won't cover the essentials, each department gets the same fraction of its essential use. It's the largest, up to all of it, at which no more is needed by the end of any week than the stock and the flights that count by then.
- Allowances are worked out afresh whenever anything changes, even in the middle of a week. What's been drawn stays drawn, and the rest is divided. An unused allowance isn't carried over, but stays in stock and is shared out again.
- Shares are rounded to the nearest unit, and equal needs get equal allowances, even if that's nothing. An odd unit that can't be shared fairly stays in stock for later weeks.

### Flights
- A flight has an optional note, and from 1 to a billion of each of one or more supplies. Its date, like the ship's, is from today to 732 days ahead.
- A booked flight counts from the Monday after its date, so never for this week. Once its date has passed it's overdue, and counts for nothing until it's landed or given a new date. It can be changed without one, and then stays overdue.
- Before booking, changing or cancelling one, the planner sees each affected supply's total allowance and amount to fly in, now and afterwards.
- A supply needs a flight just when its amount to fly in is above 0, and relies on a flight if only booked ones keep that at 0.
- If a supply is needed now, the alert names each flight that's booked with it from today to this Sunday, and says that it helps this week only once it's landed. Only what would still be lacking with those landed is yet to be arranged. A booking of just that is offered, for today, and none if it's 0.
- Weeks of cover are those of the stock alone. The chart marks each booked flight where it begins to count, and gives that Monday's date.
- A flight can be landed on any day, with more, less or none of each supply that was booked on it, and with no other. What came goes into stock together, as deliveries that name the flight, and nothing more is expected from it. If any stock would go over a billion, none of it is saved.
- Cancelling or landing a flight is stopped once if it has changed since the planner was shown it. A landing then says that the flight has changed and that nothing was saved. It keeps the amounts that were typed, and the others follow the booking.
- The form for an ordinary delivery points out any booked flight with that supply, but doesn't refuse the delivery.

### Draws and requests
- A department can draw or ask for a supply only if it has a weekly use of it, and the ship has a date.
- A request is for the whole draw, and not just the part that's over. A department can have one waiting for each supply. It waits until it's answered or withdrawn, even into a new week or if the department's use is set to 0.
- Approving a request records its draw in the week of the approval, in the approver's name, even if it's their own request. If the department no longer uses the supply, the draw is in the ledger but has no line on the sheet.
- Of the closed requests that someone may see, the 100 that were closed last are listed, with the latest first. Any that were closed before the app kept that order come below the rest, with the last to be made first.
- A draw leaves the stock as it's recorded or approved. So the form for a count says to leave out goods that are drawn or approved but not yet collected.
- Its head or a planner can undo a draw during that week, unless the stock has been counted since. That goes for an approved one too, whose request stays marked approved. Any other mistake in the stock is put right by a count.

### The ship, supplies and people
- When the ship is in, the planner enters its cargo and the next date together, and booked flights count toward the new season. A ship is unloaded once, and any other form that was open for it is refused.
- A stock or a weekly use is at most a billion units.
- No two supplies, and no two departments, have the same name. People may take any name, and the ledger and requests show the current one, so planners pick people by email address.
- A supply's unit can be changed at any time, and no figure is converted, whether in the ledger, a request or a flight.
- Removing a supply writes off its stock. A department can be removed once it uses nothing. Neither can while a request for it is waiting, and both stay in the ledger.

### Printing and searching
- The sheet is printed for upright A4 or Letter, with up to five columns of figures to a table. Each table has every supply, and each page has the departments' names. The whole mine's column comes last.
- A search ignores case, and the spaces at its ends. Accents count, and so does each space within it, which the ledger shows as it was typed. No character has a special meaning.
- The ledger's count and pages are those of the lines found, and a new search starts on the first page. One that finds nothing says so, and not that nothing has been recorded. A filter that names more supplies and departments than are on record is refused.
