# Notes

## Open questions
SPEC.md is silent on these. Each has the answer that the service goes by until the owner says otherwise.

- **Who enters the flight schedule?** A fourth role, `scheduler`, or the chief.
- **How long is a flight's standby period?** The chief enters it with each level, as minutes before and after the flight's time.
- **Do flights that overlap add up?** No. One assignment of crews has to meet the level of each, as for one accident at a time.
- **How long does a crew take to change trucks?** No time. A firefighter may be on one truck until 10:00 and another from 10:00.
- **May a window touch a flight that is short anyway?** No, even if sparing the truck or firefighter makes it no worse.
- **Is an empty schedule a quiet airport?** Yes. The service can't tell a day with no flights from one that hasn't been entered, and offers windows in both.

## What must always hold
1. A truck counts only while it's serviceable and every seat has an on-duty firefighter who is qualified for it.
2. No firefighter counts on two trucks, or in two seats, at once.
3. A flight is called covered only if it has its trucks, water and foam at every moment of its standby period.
4. A window is offered only if every flight that it touches stays covered throughout its standby period.
5. Windows that are each safe alone can't be booked so that together they leave a flight short.
6. No shortfall is reported, and no window held back, when another choice of crews would have covered every flight.
7. Only the chief sets the levels, and nobody else changes the records of another trade.
