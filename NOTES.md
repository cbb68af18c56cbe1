# Notes
README.md explains the words that these rules use, and gives the limits.

## What must always hold
1. A vehicle counts only while it's serviceable and every seat has an on-duty firefighter who is qualified for it.
2. No firefighter counts on two vehicles, or in two seats, at once.
3. At each moment, no other choice of crews meets the levels of more flights, so no shortfall is reported, and no window held back, when some choice would have covered every flight. While a flight is short, no choice that meets as many gives a higher share.
4. A flight is called covered only if it has its vehicles, water and foam at every moment of its standby period.
5. A window is offered only if every flight that it touches stays covered throughout its standby period.
6. Windows that are each safe alone can't be booked so that together they leave a flight short, whether by making bookings or by changing them.
7. With nobody else calling, a booking or a change inside a window is saved, unless its check takes over 20 seconds.
8. A change to a booking is saved whole or not at all. Whoever may change a booking can always cut it short, even while another is being checked.
9. Postings never change which flights are covered, their shortfalls, which bookings are accepted, or the windows offered without `max_moves`.
10. When every flight on standby can be covered, no more people are moved than that takes, and every move is listed.
11. No firefighter has two postings at once, even when requests arrive together.
12. Only the chief sets the levels, and nobody else changes the records of another trade.

## Other rules
### Crews
- Of the assignments that cover every flight on standby, the one that moves the fewest people is used. Ties go to the most vehicles, then water, then foam, and then to the most people riding the vehicle that they're posted to.
- When no assignment covers them all, protection comes first. It's that of the best assignment by rule 3, counting each flight, with ties going to the most vehicles, then water, then foam. Of those that give exactly that, the one with the fewest moves is used, and then the one with the most people on their own vehicle.
- The percentages behind a share are rounded down, and leave out needs of 0.
- Flights that overlap don't add up. Each is compared with the same assignment.
- Changing vehicles takes no time. A firefighter may be on one until 10:00 and another from 10:00.
- A posting is in force during its period while the firefighter is on shift and unbooked, the vehicle is serviceable and unbooked, and they qualify for one of its seats. Only then can they be moved. Riding nothing isn't a move, and anyone with no posting in force may ride anything.
- A flight's shortfalls are divided where the crews would change if nobody were posted, so their edges needn't be those of the spells in `/assignments`.

### Windows and bookings
- A window is only offered while the vehicle is serviceable or the firefighter is on shift, and isn't already booked. It never touches a flight that is short anyway. A day with no flights entered counts as quiet, and has windows.
- Whoever may cancel a booking may change its times and its reason, and nothing else. The window for any time that it gains is worked out with the time that it gives up already free, and the time that it keeps still booked. The time that it keeps isn't checked again. A change gets 404 if the booking is unknown, else 403 for another trade, else 400 for its fields, else `no_window`.
- A check starts again if time that bears on it is booked meanwhile, or the booking's own times are changed. Other bookings and gains wait for that, and any that runs out of its 30 seconds gets 503. If another booking is cut short or canceled during a check, that counts as coming afterward.
- Outages, shifts, flights and levels are facts, so a change to one is saved even if it leaves a flight short. A booking that it makes unsafe stands until someone changes or cancels it. Work that overruns, and can't be given more time, is recorded as an outage.

### Records
- A firefighter's shifts can't overlap, and the 409 says so. Sickness is recorded by shortening or removing a shift.
- A request to post several people gets 404 if any of them is unknown, else `not_qualified` if any is, else `already_posted`. The message gives the name and id of the first such person in the list. Changing a posting's times doesn't check qualifications again.
- A flight is refused until its category has a level. A level can't be removed, and a higher category isn't forced to require more than a lower one.
- A flight is known by its number and time. An import adds flights and updates their categories, all or nothing, and never removes or moves one. Imports and changes to flights that arrive together take turns.
- A firefighter is known by their record alone, so someone who is entered twice counts twice. Call signs are unique, but "Crash 1" and "crash 1" are two vehicles.
- A qualification is 1 to 40 lower-case letters, digits or hyphens.
- No history is kept. A change to a level, a tank or a qualification applies to past times too, and removing a vehicle or a firefighter removes their outages, shifts, bookings and postings. Past times can be reported on and booked like any others.

### The server
- The tokens that a chief handed out still work after that chief is removed.
- `/healthz` only says that the server is answering, even if the database is down.
