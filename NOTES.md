# Notes

## Open questions about the spec
None.

## Rules that must always hold
1. Every stop that isn't over is on a stand that's wide enough and long enough for the size that its booking has now.
2. Two aircraft never have the same stand at the same time.
3. An aircraft's two short stops are reserved together or not at all, and are given up together.
4. Two short stops are offered or booked only if no stand is free for the whole stay, and each then lasts its stand's shortest stop. A pair that's already booked can be moved, and one that has landed can get a new size or a new pick-up.
5. Converting never loses the two stops. If someone else takes the full stay first, nothing changes.
6. Nobody gets a stand that's closed or out of use, or a stop that's shorter than the stand allows.
7. A stand is never shrunk, closed or taken out of use under an aircraft that's booked on it.
8. Only its own agency or a coordinator can change or cancel a booking, apart from the waiting list serving its entry. No booking is erased.
9. An agency never learns whose aircraft has a stand, or which aircraft it is. It sees only that the stand is taken.
10. Only a coordinator can change the stands, the agencies, or who works for which.
11. If any times within reach work, the nearest are suggested first.
12. Every suggestion can be booked as shown, unless the book has changed or its time has passed since.
13. Nothing is booked in the past, and a booking that's over or canceled is never changed or revived.
14. Canceling or a new arrival never frees a stop that's under way, unless someone confirmed that the aircraft isn't there.
15. The offer on a completed form can be saved as shown, unless the book has changed or time has passed.
16. No entry is left waiting while it could be served, so nobody who came later gets that room.
17. Waiting never costs a booking its stops, and gives an aircraft only what its entry asked for.
18. An agency learns nothing of another's entries, except that stands become taken or free.
19. A stand is closed and the bookings in its way are dealt with together, or nothing changes.
20. Closing moves and cancels only what the coordinator was shown. The waiting list is then served as usual.
21. The forms never save an aircraft with a size that's left over from another type.
22. A closure never frees the stand that an aircraft is due on at that moment, unless the coordinator confirms that it isn't there.
23. A form that's filled in shows an offer, or says why there's none.

## Who may see and do what
| Who | Sees | Does |
|-|-|-|
| A visitor | The sign-in form | Joins or signs in |
| Someone who has joined, and has no agency | That they're waiting | Changes their password |
| A handling agent | The stands, when each is taken or closed, and all of their agency's bookings and entries | Requests, converts, changes and cancels for their agency, and makes and withdraws its entries |
| A coordinator | Everything | All that for any agency. Also lists stands, sees what a closure would do and confirms it, moves a stop to another stand, adds agencies, and lets agents in |
| An admin | Everything | All that, and gives out roles |

## Other rules
- Times are typed and shown in Greek time, wherever the person is, and in whole minutes. A time that the clocks skip is refused, and one that they repeat means the first. A time in UTC names its day if that isn't the Greek one.
- Each stand has its own shortest stop, which applies to full stays too.
- A pair leaves at least 90 minutes between its stops, to fly away and come back.
- There's no gap between two aircraft on a stand, so one may arrive at the minute that another leaves.
- A departure at midnight is listed with the movements of the day that it ends.
- There's no season. A stay can be booked up to a year ahead, for up to 30 days.
- The agent books the other airport. This book only records where the aircraft will wait.
- A listed aircraft type fills in its size, whether it's picked or typed in full, even over one that was typed first. Retyping the same listed type leaves the size alone.
- Going back to edit a type that's filled in clears the size, even for a typo, unless the new type is listed. A size that's typed before any type is kept for an unlisted one.
- If two people change a booking's type or size at once, the later one keeps their own whole aircraft or takes the other's, which the form names.
- After a reload or Back, a type or a size that wasn't saved is quoted, and isn't filled in again.
- A size can be typed with a decimal point or a comma, in any language. One that can't be taken is marked as it's typed, with what to type instead. It's never rounded for the agent, so 19.60 is marked as 19.65 is.
- Of the stands that are free, an aircraft gets the smallest, which keeps the large ones for large aircraft.
- The drop-off begins at the arrival, and the pick-up ends at the departure. They may be on different stands.
- An offer holds nothing. Accepting it books the times that were shown, on another stand if need be, or else nothing.
- When a request or a change gets no offer, other times are suggested, even if the stay was just too short. Times that are past, out of order, not whole minutes, skipped by the clocks or over 30 days apart get none.
- Times work if asking for them would get an offer. The arrival and the departure may each move, in steps of 15 minutes, up to four hours either way. Once a visit has begun, and the agent has left its arrival alone, only the departure moves.
- The nearest times move the fewest minutes, adding the arrival's move to the departure's. Ties go to a full stay, then to the smaller move of the arrival, then the earlier arrival, then the earlier departure.
- Up to three others follow the nearest, nearer ones first. Each end can go earlier or later, and the nearest in each of those four ways is shown, so both sides of what's in the way are. An end that doesn't move counts as going either way.
- A move is measured in time that really passes, even when the clocks change. The second of two hours that they show alike is never suggested, since it can't be typed.
- Room that opens goes to the waiting list first. What no entry takes goes to whoever takes it first.
- A pair can be converted until its drop-off ends. Once the aircraft has landed, it can only stay on the stand that it's on.
- Changing a booking's times, or its aircraft's size before the arrival, gets a new offer, and the booking keeps what it has unless that's accepted. Changing its registration, type, note or waiting airport leaves its stops alone.
- Once a visit has begun, a new departure keeps the aircraft on the stand that it's on, or gives it a new pick-up if it's away. A late flight can be given a new arrival.
- Once a visit has begun, and its arrival is left alone, a new size gets the first of these that applies. A stop that's over stays as it was, whatever the size.
  - If a stop is under way on a stand that's too small, the change is refused, and nothing is suggested. A coordinator has to move the aircraft first.
  - If the departure is the same, and every stop that isn't over is on a stand that's large enough, the stops stay as they are, even if a stand's shortest stop has since been raised.
  - Otherwise it gets what a new departure would get for that size, or else the nearest departures that work.
- A pick-up that has begun can be stretched for as long as its stand is free, if it then lasts the stand's shortest stop.
- A booking can be canceled until its departure, since the aircraft may never have come. The book goes by the plan, and doesn't know where an aircraft really is.
- While one of a booking's stops is under way, canceling it or giving it a new arrival needs a ticked box that names the stand, even for a coordinator. The server goes by its own clock, and a tick for another stand doesn't count. The box starts unticked, and isn't shown at other times or for other changes. The history shows who confirmed it.
- Converting, moving and canceling are refused if the booking's stops, registration or size have changed since the person saw them. A new note, type or waiting airport doesn't stop them.
- A move keeps a stop's times, so the new stand has to be free for all of it and allow a stop that short. That goes for a parked aircraft too, and moving one by hand needs no tick.
- Raising a stand's shortest stop doesn't change the stops that are already booked.
- Accepting two short stops needs the name of the airport where the aircraft will wait.
- "Still to arrive today" counts visits that haven't begun, and not aircraft that are coming back for a pick-up.
- A history, an entry and a stand's name can be read in full on a screen that's 390 px wide or wider. Only a bar on the chart cuts its words short.
- Days are shown without their year, except in the apron's heading and in the forms.
- Someone who's made an agent again, after being a coordinator, is back in the agency that they had.
- An agency can't book one registration for two visits that overlap. Two agencies can, since a refusal would tell one about the other's customer.
- Once the form has the registration and the agency, a request or a change that overlaps the aircraft's other visit gets no offer. It's told so, and the nearest times that work are suggested. If its times are past, or its stand is too small for a new size, it's told that instead.
- A visit runs from its arrival to its departure, so an aircraft makes no other between its own two stops.
- No agency is limited in how much it books, or how many calls it makes.

### Closing a stand
- A stop is in a closure's way if it's on that stand, overlaps the closure and isn't over. A closure with none is saved at once. Otherwise the coordinator is shown what would become of each booking, and nothing is saved until they confirm.
- The bookings are taken one at a time, in the order in which their first stops in the way begin. Room that one gives up can go to a later one, and the waiting list is only served once the stand is closed.
- Each stop in the way moves to the smallest other stand that it could be moved to by hand, even if it's under way. If any can't, the whole booking is canceled with the closure's reason, and none of its stops moves.
- A closure never shortens a stay, since its agent has to agree. The coordinator changes that booking first.
- Confirming saves nothing, and shows the list afresh, if its bookings or their registrations, stops or fates have changed, even if nothing is in the way any longer. So it does if a stop that would be moved or canceled has begun or ended.
- Each stop that's under way, on any stand, and would be moved or canceled has its own box to tick, and the history shows who confirmed it. A pick-up that moves during its drop-off needs none. A list that's shown afresh starts unticked.
- Each booking gets one line in its history, even if both of its stops move.
- A booking that a closure cancels has its registration, the stops that it had, the reason and a link mailed to the people that the waiting list would mail. A move sends no mail, and nor does canceling by hand.

### The waiting list
- An entry is for exact times. It's a request that's offered no full stay, a booked pair that waits for its full stay, or a booking that waits for other times with the size that it has. A booking waits only if someone asks.
- A request, or a booking that waits for other times, can agree to a pair by naming where the aircraft would wait. That's a field of its own, which starts blank, so an airport that's elsewhere on the form isn't taken for agreement.
- A booking has one waiting entry at most, and can have another once that has ended. An entry reserves nothing, and can't be edited. Joining from the change form saves nothing else on that form.
- Joining is refused, saying why, if the entry would already have lapsed, if its times overlap the aircraft's other visit, or if asking would be refused even with every stand in use free and open. An aircraft's other entries don't stop it.
- The list is served in the same step as whatever opens room, and as a new entry. The oldest entry that can be served gets what asking would then be offered, if that's a full stay or it agreed to a pair. That repeats, from the oldest, until none can be served.
- An entry that can't be served keeps its place, and holds up nobody. One that overlaps its aircraft's other visit is passed over while it does, and shows why. A booking's entry goes by the registration that the booking has now.
- A served request becomes a booking. A served booking swaps its stops, and keeps its flight's details, except that a new pair waits where the entry said.
- An entry that's given a pair goes on waiting for that full stay, in the same place.
- A change that's offered a pair gets that pair, even if serving the list then opens a full stay in the same step. It can be converted.
- An entry ends when it gets its full stay, when its agency or a coordinator withdraws it, or when someone cancels its booking or gives that new times or a new size. A move, a conversion or new flight details don't end it.
- An entry lapses two hours before its arrival, or its booking's arrival if that's earlier. Once it has been given a pair, those are the same.
- Withdrawing leaves the booking as it is. It's refused if the entry has ended, or has been given a pair since the person saw it.
- Each time an entry is served, its agency's agents are each mailed the registration, the stops and a link to the booking. That leaves out coordinators, anyone who is disabled or hasn't accepted their invitation, and anyone who leaves before the mail can be sent.
- Mail from the waiting list or about a closure undoes nothing if it fails. Whatever the relay answers, it's tried for three days from its first try, and holds up no other agent's.
- The history says that stops came from the waiting list, and who made the entry. Neither it nor the mail names whoever freed the room.
- The Waiting list screen has the oldest entries first, and lists the ended ones apart. A booking's page shows its latest entry, even one that has ended.
