# Reviews

Every bug below has since been mended, apart from the second review's third, about the first steps. The owner has answered the first review's questions 2 and 7, as NOTES.md now says, and for all the others the app stays as it is.

## 9 January 2027, at 1f58082

Three bugs, all on the page. I found no wrong allowance, stock or amount to fly in from the server, no lost data, and no way to see or change what's someone else's.

### What I tried
- **In scenes:** odd numbers, names, dates, searches and page numbers; a page left open into a new week; a lost reply, then a second press or a reload; forms for counts, supplies, flights and requests while someone else changed the record; demoting, disabling and re-inviting people; and signing in after someone who had left a reason half typed.
- **On the built server:** 300 supplies, 30 departments, 100 flights and a ship two years off. Twelve callers made some 25,000 draws at once. I killed the server in the middle, and repeated the unanswered calls after a restart. Every total was right, and no allowance had moved. The sheet took 0.2 s, and a search 0.03 s. Visitors were refused, and so was a second server on the same data. With its saved file cut short, it said so and wouldn't start.
- **In Chromium:** typing dates and searches, the pickers, a supply's screen at a phone's width, and printing.

### Bugs, worst first

**1. The printed ration sheet cuts figures short, and leaves out departments.**
- Input: twelve departments, named Mill, Camp, Underground, Power plant, Maintenance, Assay lab, Port operations, Airstrip, Tailings, Medical, Exploration and Surface haulage. Each is allowed 28,846 litres of diesel and 200 bags of lime. Print /sheet from Chromium, on upright Letter paper with the default settings.
- Right answer: every column, with 346,152 and 2,400 for the whole mine. The sheet is made to be printed and pinned up at the store, as site/src/sheet_screen.stet says, and paper can't be scrolled.
- What it did: it printed "346,15" and "2,40". With Geology, Kitchen and Security added, upright A4 has none of those three departments' allowances, and no totals. A4 on its side still loses the totals. Nothing warns of it.

**2. "Add the cargo" can do nothing, and not say why.**
- Input: a flight is booked with 120 drums of diesel. A planner opens its landing form, and types 100. Meanwhile the flight is changed to carry 5 coils of rope as well, and the form gains a field for that. The planner then presses "Add the cargo".
- Right answer: the landing is stopped once, as NOTES.md says, and the planner is told that nothing was saved. They are told so if they've typed nothing and the diesel's amount has changed.
- What it did: nothing on the screen changed, and the flight stayed booked, both in a scene and in Chromium. A second press lands it. A planner who presses once and walks away leaves the cargo out of stock.

**3. "Keep mine" leaves a flight's form unable to be saved.**
- Input: as in 2, but the flight is changed to carry rope in place of diesel. The planner presses "Add the cargo", and is told “100” was removed while they were editing. They choose "Keep mine", and press again.
- Right answer: a form that can be corrected and saved, or no such choice.
- What it did: it refuses each time, with "Enter what came of each supply on the flight, and of no other." The only field is the rope's, which is filled in, so there's nothing to correct. Reloading, or cancelling and starting again, clears it. "Change a flight" sticks in the same way, with "That supply isn't on the sheet.", if an amount is typed for a supply that's then removed.

### For the owner to decide
These follow NOTES.md, so they aren't bugs, but each could hurt someone. I saw each happen.
1. **Should a supply that's in stock ever give everyone nothing?** Twelve departments each need 1 coil of rope a week, and 300 coils have to last 26 weeks. That's just 12 short, yet every allowance is 0, while the alert says that nothing is needed until 27 June. With 10 coils, two such departments and 10 weeks, nobody gets any for the first five. Each coil then takes an approval.
2. **Should the alert say that a flight "has yet to be arranged" once it's booked?** With 20 drums in stock and essentials of 70 a week, it asks for 680 now. After booking those for today, it asks for 50 now. After booking those too, it still asks for 50, with the same button. A planner could pay for flights that add nothing.
3. **Should it ask for a flight on the day that the ship is due?** With those 20 drums on a Tuesday, one screen says both "The ship is due today" and that 50 drums must be flown in now.
4. **Should an overdue ship stop a plentiful supply that isn't essential?** With 9,000 bars of soap, an essential use of 0 and a normal use of 20, the allowance is 0 from the day after the ship's date.
5. **Should a new unit rewrite the past?** Changing diesel from drums to litres turns the ledger's "+1,000 drums" into "+1,000 litres", with no record of the change.
6. **Should a head be able to take another's name?** Ann renames herself "bo", and the ledger then says that bo recorded her draw, even to a planner.
7. **Should a new time zone reopen a week?** At 01:00 UTC on Monday, Ann draws all 37 drums of the new week's allowance. The planner sets the zone to Anchorage, and she has 27 more to draw, from the week before.
8. **Should names that look alike count as the same?** `Jet fuel` is accepted again with two spaces in it, and the sheet shows two rows that can't be told apart.

## 9 January 2027, a second look, at 7635eed

Three more bugs, all in what the page shows, and one more form with the third bug above. The code hasn't changed since that review, so its bugs stand. Again I found no wrong figure from the server, no lost data, and no way to see or change what's someone else's.

### What I tried
- **In Chromium:** the main screens at a phone's and a tablet's width, with long names and large figures; scrolling through 120 supplies, and printing 300; two planners in the forms for weekly use, heads and the ship's date; a row removed under the cursor; typing followed by Back or a reload; undoing while the ledger moves; searching on a slow link and offline; and signing in before the script has come.
- **On the built server:** starting on data saved by b65c035, from before flights and reasons; a flight and a ship with 1,000 supplies each; all 598 time zones; searches in Greek, Cyrillic and syllabics; invitations that are repeated, disabled or outranked; and a restart with a member's address as ADMIN_EMAIL.
- **In scenes:** a draw whose reply is late or lost for 45 s, the clock set back across a restart, and an overdue ship from one week into the next.
- **Not tried:** backing up and restoring, since this machine lacks the tool that out/backup is made from.

### Bugs, worst first

**1. On screen, the ration sheet cuts supplies' names short, so that rows can't be told apart.**
- Input: eight departments, and supplies named "Hydraulic oil ISO 32", "Hydraulic oil ISO 46", "Grinding balls 50 mm" and "Grinding balls 75 mm". The mill is allowed 20 drums of the first oil, and 70 of the second. Open /sheet in a window 1,366 pixels wide.
- Right answer: each row says which supply it's for, as it does in print. A name may have 40 characters, and these have 20.
- What it did: two rows read "Hydraulic oil I…", one with 20 and one with 70, and two read "Grinding balls …". Scrolling sideways doesn't show the rest, nor does a window of 1,920 pixels, and pointing at a cut name shows nothing. The reader has to open each supply. At 1,280 pixels the cutting begins with six departments, and on a phone with two.

**2. On a tablet, the preview of a ship's date cuts off the new allowance.**
- Input: 3,000,000 litres of diesel have to last 10 weeks. Two departments each have an essential use of 100,000 and a normal use of 200,000. In a window 820 pixels wide, open /ship, and pick a date five weeks later.
- Right answer: "300,000 → 200,000". That figure is what the planner is deciding on.
- What it did: it showed "300,000 → 20…", with nothing to scroll. The two oils of bug 1 both read "Hydraulic oil IS…" there. At 768 and 1,280 pixels nothing is cut.

**3. The first steps say that the time zone and the heads are done when neither is.**
- Input: on a new server, add one department, with no head. Don't set the time zone. Open This week.
- Right answer: "Add the departments and their heads, and set the time zone" isn't marked as done, or it claims only what has been.
- What it did: it marked that step "Done", with the zone still UTC and nobody able to draw. A mine in Alaska that trusts it starts each week on Sunday afternoon.

**The earlier bug 3 is also in "Edit weekly use".** Type a use for a department that another planner then removes, press Save, choose "Keep mine", and press again. It refuses with "That department isn't on the sheet.", and shows a row with no name.

### For the owner to decide
These break no rule in NOTES.md, but each could hurt someone. I saw each happen.
1. **Should an overdue ship give more warning of a flight?** The ship was due on Tuesday, and the last 70 drums are drawn on Wednesday, as that week's essentials. On Sunday the store is empty, yet diesel is "Essentials only", and there's no alert. On Monday every allowance is 0, and 70 drums are "needed now".
2. **Should the sheet say that a head is over, when they kept to their allowance?** Ann draws her 30 drums, and the ship then slips from 10 May to 21 June. The sheet that's pinned up at the store says that the mill is "21 over", just as if she had been given more.
3. **Should a date that's a year off give its year?** On Monday 1 March 2027, with the ship due on 13 March 2028, the sheet says "the ship due on 13 Mar", and that 70 drums are "needed by Sunday 5 Mar". Both read as this month. This can happen each summer, once the next ship's date is entered.
4. **Should landing a flight that's weeks away ask first?** On 1 March, "Land" and then "Add the cargo" put the 500 drums of 2 May's flight into stock. The form gives the date, but no warning. Allowances rose at once from 30 and 70 to 50 and 80, and a landing can't be undone.
5. **Should a count leave a mistaken draw on the allowance?** Ann takes 3 drums and records 30, and the planner's count finds the other 27. The stock is then right, but she has 1 left for the week in place of 28, and nobody can undo the draw.
6. **Should disabling an admin end the invitations that they sent?** An admin invites a second address as an admin, and is then disabled. The link still works, and that address becomes an admin. People lists it, but doesn't say who invited it.
