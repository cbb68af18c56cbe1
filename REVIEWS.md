# Reviews

## 2027-01-08, of 7f8364a
I ran the built program on Postgres, on four cores, and found two bugs. Both need a large fleet. I saw no unsafe booking, wrong report or lost record.

### Bugs
Both use this station. Times are UTC, in 2027.
- Category 7 needs 2 vehicles, 12,000 liters of water and 700 of foam, with 15 minutes of standby on each side. There's one flight at 10:00 on each day of March.
- There are 20 vehicles. Vehicle i, from 1 to 20, carries 5,000 + 500i of water and 1,500 − 50i of foam, and has the seats `driver`, `turret` and `hose`.
- There are 40 firefighters, on shift from 06:00 to 18:00 on each day of March. The odd ids have all three qualifications, and the even ids only `hose`. Nobody is posted.

**1. A window is offered, but booking it gets 503 every time.**
- Input: `GET /vehicles/1/windows` from March 1 to April 1 offers the whole month. Send that period to `POST /vehicles/1/bookings`, with nobody else calling.
- Right answer: 201. README.md says that a booking inside a window is accepted, and NOTES.md gives its check 20 seconds.
- What it did: 503 "it can't be done now" after about 6 s, on all four tries, and nothing was saved. 21 days got 503 after 4.1 s, and 14 days got 201 after 2.8 s. Every booking that I saw take between 4 and 15 s got 503, so the limit is about 3 s. On a faster machine, use the next case.
- One day is enough if arrivals are staggered. Let firefighter k + 1 start k minutes early and leave k minutes late. All of March 1 is then offered, and booking it got 503 after 5.1 s.

**2. Cutting a booking short can fail while one other caller tries such a booking.**
- Input: vehicle 1 is booked for March. One caller keeps sending `PATCH /bookings/:id`, with `ends_at` a minute earlier each time. Another asks eight times, one after the other, to book vehicle 2 for March.
- Right answer: 200 for every cut. The ticket and rule 12 say that a booking can always be cut short. README.md allows 503 only after 100 conflicts, and the other caller saved nothing.
- What it did: two cuts got 503, of 17,054, and the slowest took 4.3 s. The next cut worked. So it's rare, and sending it again gets past it.

### For the owner to decide
README.md or NOTES.md names each of these gaps. I saw each one, and each could hurt.
1. **Giving a truck back can leave more flights short.** Truck F carries 6,000 of water and 900 of foam, truck W carries 10,000 and 200, and there's one driver. W is booked from 09:00 to 13:00. Then three flights at 10:00 need one truck with 5,000 and 800, and one at 10:20 needs one with 9,000 and 100, with 15 minutes of standby on each side. The three are covered. Cut W's booking to end at 10:10, and all four are short: the driver is sent to W for a flight that's short anyway. Changing the end back gets `no_window`. With the fourth flight at 10:00, canceling the booking covers it at the cost of the other three. Should the choice count flights, and favor those that can be covered throughout?
2. **A booking that leaves flights short can still grow.** In the ticket's case 4, with both flights short, extending it to 16:00 gets 200, with no word of them.
3. **A day with no flights entered counts as quiet.** A truck can be booked for all of it, before its schedule has been imported.
4. **Importing a delayed flight leaves it at its old time too,** so it needs cover twice.
5. **A removed chief can keep their access,** through a token that they made for another chief's account.
6. **No history is kept.** Removing two firefighters turned the flights that they had covered into shortfalls, and that goes for past days too.
7. **Someone who is entered twice counts twice,** which can make a short flight look covered.
8. **Reports can be slower than README.md suggests.** With the staggered shifts above, no postings and one flight a day, `/coverage` took 2.4 s for a day and 19 s for a week, and got 504 for the month.

### What else I tried, and found right
- 1,888 random stations, against a model of my own that tries every seating: 49,000 bookings and changes among new outages, flights and cancellations, with assignments, moves, coverage and windows.
- Odd text, times and ids, nulls and unknown fields, the order of 404, 403 and 400, paging, a stranger, and repeated idempotency keys.
- 150 pairs of changes that were each safe alone, raced across two copies. Just one of each pair was saved, and all were there after a kill and a restart.
- Fleets of 8, 12 and 20 with staggered watches and postings, whose month's reports took at most half a second. A month of 160,000 flights took 3 s.
- 24 requests for a month's `/shortfalls` over 77,500 flights, four at a time. None got the 500 that the last session saw once.

## 2027-01-08, a second review, of 66c38f9
The code is the same, so I looked where the first review didn't, and the numbers go on from its lists. I ran the built program on Postgres, on four cores, and found one more bug. I saw no unsafe booking, wrong report or lost record. Bugs 1 and 2 are still open.

### Bugs
**3. The same shift, sent by several callers at once, can hold them all up for 30 s and not be saved.**
- Input: any station will do. Send `POST /firefighters/1/shifts` with one free period, on several connections at the same instant, with no `Idempotency-Key`. Repeat it with new periods, since only about one round in ten stalls.
- Right answer: one 201, and 409 for the rest, within milliseconds, as in the other rounds. The shift is valid, and NOTES.md only refuses one that overlaps another.
- What it did:

  | Requests at once | Rounds that stalled | For how long | Answers in those rounds |
  |-|-|-|-|
  | 2 | 20 of 223 | 1 s | Right |
  | 3 | 11 of 90 | 1 to 9 s | Right |
  | 4 | 10 of 75 | 12 to 14 s | Right |
  | 8 | 5 of 78 | 25 s | Right |
  | 16 | 2 of 25 | 30 s | All 16 got 503, and no shift was saved |

- Two callers are enough to notice it. A week's roster of 280 shifts, sent one at a time, took 0.6 s. When two watch officers each sent it at the same time, it took 17 to 23 s, on all three tries.
- Imports slow down too. One of 10,000 new flights took 0.2 s. With the same flights sent in different orders at once, two imports took up to 4 s, four took 13 s and eight took 28 s. All of those were saved correctly.

### For the owner to decide
I saw each of these. NOTES.md names the rules behind 9 to 12.

9. **A flight that's a little short can be given almost no water.** It needs one vehicle, 12,000 of water and 700 of foam. One truck carries 11,500 and 800, and has two `driver` seats. Two others carry 500 and 30 each, and have one. There are two drivers, both posted to the big truck. For just that flight's standby, `/assignments` moves them to the small ones, which give 1,000 and 60, since more vehicles win a tie. So it's missing 11,000 liters, where staying put would leave it missing 500. An outage of a small truck makes it 500 again. Should the choice be the one that comes nearest to the level? This matters more than bug 3.
10. **Changing trucks takes no time.** Take the trucks and the driver of gap 1, with no booking. A flight at 10:00 needs F, and one at 10:30 needs W. Both are called covered, with the driver on F until 10:15 and on W from 10:15.
11. **A mistyped level is believed.** Category 9 was set to need nothing while category 7 needed two trucks. Its flight was then covered at a station with no vehicles.
12. **`/healthz` answers 200 while the database is out of reach,** and reports get 503.
13. **Four slow bookings hold up other people's reports.** On bug 1's staggered station, four mechanics each asked to book a different truck for March 1 to 8, and each got 500 after 20 s. A watch officer's `/shortfalls` for one hour, which takes 0.3 s, waited 20 s for them. With three bookings it didn't wait.
14. **A misspelled query parameter is ignored,** though a misspelled field gets 400. With the ticket's three drivers posted to Crash 1, Crash 2's windows with `max_move=0` were the whole day, including times that move someone. `/flights` ignores `until` in the same way.

### What else I tried, and found right
- 382 random posted stations of 9 to 13 vehicles, with up to 99 levels and up to four flights at once. The tests only check the fewest moves on up to eight vehicles. All 11,460 moments agreed with a model of my own that seats every set of vehicles, in protection, moves, people on their own truck, `lowest` and `most_moved`.
- 498 posted fleets of 20 with scarce drivers. No report on one flight failed, but the slowest took 14 s, where README.md's worst for a whole day is 11 s.
- Dropping the database's connections 58 times, during 4,000 outages that were retried under their keys, 30 imports and 3,000 reports. Each outage was saved once, each import whole or not at all, and each report was unchanged or got 503. Two of the imports that got 503 had been saved.
- 150 races across two copies, in which a truck and a firefighter were removed while being booked, posted and reported on. None got 500 or left a record behind.
- Month-long bookings while four callers kept moving flights, and 36 firefighters booked on a course at once. Just the 24 who could be spared were taken.
- Up to 16 slow reports at once, and abandoned ones. Outages were still recorded at once, and the abandoned work stopped. The 500 from `/shortfalls` didn't recur in 58 tries over 77,500 flights.
- Paging through times a microsecond apart, a leap second and years outside 0 to 9999, reopening an outage, a qualification called `null`, the largest `minutes`, and a key used again after a refusal.
