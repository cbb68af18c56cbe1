# Notes

## Open questions
- Should an outage or another fact that's recorded while a booking is being checked make the check start again? For now it doesn't, so that a busy schedule can't hold bookings up. The booking is saved as if it had come first, and any flight that's then short shows as a shortfall.

## What must always hold
1. A truck counts only while it's serviceable and every seat has an on-duty firefighter who is qualified for it.
2. No firefighter counts on two trucks, or in two seats, at once.
3. A flight is called covered only if it has its trucks, water and foam at every moment of its standby period.
4. A window is offered only if every flight that it touches stays covered throughout its standby period.
5. Windows that are each safe alone can't be booked so that together they leave a flight short, whether by making bookings or by changing them.
6. No shortfall is reported, and no window held back, when another choice of crews would have covered every flight.
7. Only the chief sets the levels, and nobody else changes the records of another trade.
8. Postings never change which flights are covered, their shortfalls, which bookings are accepted, or the windows offered without `max_moves`.
9. When every flight on standby can be covered, no more people are moved than that takes, and every move is listed.
10. No firefighter has two postings at once, even when requests arrive together.
11. A change to a booking is saved whole or not at all. A refused one leaves the booking exactly as it was.
12. Whoever may change a booking can always cut it short, even while another booking is being checked.
13. At each moment, no other choice of crews meets the levels of more flights. While a flight is short, none that meets as many gives a higher share.
14. With nobody else calling, a booking or a change inside a window is saved, unless its check takes over 20 seconds.

## Other rules
- A posting is in force during its period while the firefighter is on shift and unbooked, the vehicle is serviceable and unbooked, and they qualify for one of its seats. They're moved while it's in force and they ride another vehicle. Riding nothing isn't a move, and anyone with no posting in force may ride anything.
- Of the assignments that cover every flight on standby, the one that moves the fewest people is used. Ties go to the most vehicles, then water, then foam, and then to the most people riding the vehicle that they're posted to.
- When no assignment covers every flight on standby, protection comes first. It's that of the assignment that meets the levels of the most flights at that moment, counting each flight. Ties go to the highest share, and then to the most vehicles, then water, then foam. Of those that give exactly that, the one with the fewest moves is used, and then the one with the most people on their own vehicle. Each flight is compared with that one assignment.
- For an assignment's share, take its vehicles, water and foam as percentages of what each flight on standby needs, rounded down, leaving out needs of 0. The share is the lowest of them all.
- A flight's shortfalls are divided where the crews would change if nobody were posted, so their edges needn't be those of the spells in `/assignments`.
- A request to post several people gets 404 if any of them is unknown, else `not_qualified` if any is, else `already_posted`. The message gives the name and id of the first such person in the list. Changing a posting's times doesn't check qualifications again.
- Changing trucks takes no time. A firefighter may be on one until 10:00 and another from 10:00.
- Flights that overlap don't add up. One assignment of crews has to meet the level of each.
- A window never touches a flight that is short anyway. A day with no flights entered counts as quiet, and has windows.
- A firefighter is known by their record alone, so someone who is entered twice counts twice. So does a truck that's entered as "Crash 1" and "crash 1".
- The tokens that a chief handed out still work after that chief is removed.
- `/healthz` only says that the server is answering, even if the database is down.
- A booking or a change whose check takes over 20 seconds gets 503, and isn't saved.
- A check goes by the records as they were when it began. A fact, a cut or a cancellation that's saved meanwhile counts as having come after the booking. If time that bears on it is booked meanwhile, or the booking's own times are changed, it's checked again. Other bookings and gains wait for that, and any that runs out of its 30 seconds gets 503.
- Outages, shifts, flights and levels are facts, so a change to one is saved even if it leaves a flight short. A booking that it makes unsafe stands until someone changes or cancels it, and the flight shows as a shortfall.
- A booking is of one vehicle or one firefighter, for up to 31 days. Whoever may cancel it may change its times and its reason, and nothing else. Work that overruns, and can't be given more time, is recorded as an outage.
- Any time that a changed booking gains has to be inside a window, worked out with the time that it gives up already free and the time that it keeps still booked. So it can't gain time that a flight needs, and the time that it keeps isn't checked again. A change that gains no time isn't compared with any other record.
- A change to a booking gets 404 if it's unknown, else 403 for another trade, else 400 for its fields, else `no_window`.
- A window is only offered while the vehicle is serviceable or the firefighter is on shift, and isn't already booked.
- A firefighter's shifts can't overlap, and the 409 says so. Sickness is recorded by shortening or removing a shift.
- A flight is refused until its category has a level. A level can't be removed, and a higher category isn't forced to require more than a lower one.
- A flight is known by its number and time. An import adds flights and updates their categories, all or nothing, and never removes or moves one. Imports and changes to flights that arrive together take turns.
- No history is kept. A change to a level, a tank or a qualification applies to past times too, and removing a vehicle or a firefighter removes their outages, shifts, bookings and postings. Past times can be reported on and booked like any others.
- A report or a booking has to lie within the years 0 to 9999, in UTC.
- A qualification is 1 to 40 lower-case letters, digits or hyphens. Call signs are unique.
- Sizes: 20 vehicles, of 1 to 8 seats; 50 qualifications for a firefighter; 10,000 flights in an import; categories 1 to 99; up to 100 vehicles in a level; up to 1,000,000 whole liters; and standby of up to a day on each side, with at least a minute after.
