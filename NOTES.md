# Notes

## Open questions
SPEC.md is silent on these. Each has the answer that the service goes by until the owner says otherwise.

- **Who enters the flight schedule?** A fourth role, `scheduler`, or the chief.
- **How long is a flight's standby period?** The chief enters it with each level, as minutes before and after the flight's time.
- **Do flights that overlap add up?** No. One assignment of crews has to meet the level of each, as for one accident at a time.
- **How long does a crew take to change trucks?** No time. A firefighter may be on one truck until 10:00 and another from 10:00.
- **May a window touch a flight that is short anyway?** No, even if sparing the truck or firefighter makes it no worse.
- **Is an empty schedule a quiet airport?** Yes. The service can't tell a day with no flights from one that hasn't been entered, and offers windows in both.
- **How is a firefighter known?** By their record alone, since two people can share a name. So someone who is entered twice can count on two trucks, and a truck entered as "Crash 1" and "crash 1" counts twice. The alternative is to require a unique badge or fleet number.
- **Do the tokens that a chief handed out end when that chief is removed?** No, so a dismissed chief who kept one can use it until it's replaced. The alternative signs those people out too.
- **Does a booking need to be as long as 31 days?** It may be. But its check can't pause, and `/healthz` answers 503 while one has run for over a second. At 20 seconds it fails with 500, and isn't saved. That takes a large fleet with many kinds of crew (README.md, Speed). The alternative is a lower limit on bookings or vehicles.
- **Should `/healthz` fail when the database is down?** No. It only says that the server is answering. The alternative lets a monitor see that no report can be had.

## What must always hold
1. A truck counts only while it's serviceable and every seat has an on-duty firefighter who is qualified for it.
2. No firefighter counts on two trucks, or in two seats, at once.
3. A flight is called covered only if it has its trucks, water and foam at every moment of its standby period.
4. A window is offered only if every flight that it touches stays covered throughout its standby period.
5. Windows that are each safe alone can't be booked so that together they leave a flight short.
6. No shortfall is reported, and no window held back, when another choice of crews would have covered every flight.
7. Only the chief sets the levels, and nobody else changes the records of another trade.

## Other rules
- When no assignment covers every flight on standby, the one that meets the most of their levels is used. Ties go to the most vehicles, then water, then foam. Each flight is compared with that one assignment.
- Outages, shifts, flights and levels are facts, so a change to one is saved even if it leaves a flight short. A booking that it makes unsafe stands until someone cancels it, and the flight shows as a shortfall.
- A booking is of one vehicle or one firefighter, for up to 31 days. It can't be edited. Work that overruns is recorded as an outage.
- A window is only offered while the vehicle is serviceable or the firefighter is on shift, and isn't already booked.
- A firefighter's shifts can't overlap. Sickness is recorded by shortening or removing a shift.
- A flight is refused until its category has a level. A level can't be removed, and a higher category isn't forced to require more than a lower one.
- A flight is known by its number and time. An import adds flights and updates their categories, all or nothing, and never removes or moves one.
- No history is kept. A change to a level, a tank or a qualification applies to past times too, and removing a vehicle or a firefighter removes their outages, shifts and bookings. Past times can be reported on and booked like any others.
- A report or a booking has to lie within the years 0 to 9999, in UTC.
- A qualification is 1 to 40 lower-case letters, digits or hyphens. Call signs are unique.
- Sizes: 20 vehicles, of 1 to 8 seats; 50 qualifications for a firefighter; 10,000 flights in an import; categories 1 to 99; up to 100 vehicles in a level; up to 1,000,000 whole liters; and standby of up to a day on each side, with at least a minute after.
