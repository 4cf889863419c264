# Notes

## Open questions about the spec
None.

## Rules that must always hold
1. Every stop that isn't over is on a stand that's wide enough and long enough for the size that its booking has now.
2. An aircraft's two short stops are reserved together or not at all, and are given up together.
3. Converting never loses the two stops. If someone else takes the full stay first, nothing changes.
4. Two aircraft never have the same stand at the same time.
5. Two short stops are offered or booked only if no stand is free for the whole stay, and each then lasts its stand's shortest stop. A pair that's already booked can be moved, and one that has landed can get a new size or a new pick-up.
6. Nobody gets a stand that's closed or out of use, or a stop that's shorter than the stand allows. Nor is a stand shrunk, closed or taken out of use under an aircraft that's booked on it.
7. Nothing is booked in the past. No booking is erased, and one that's over or canceled is never changed or revived.
8. Canceling, a new arrival or a closure never frees the stand that an aircraft is due on at that moment, unless someone ticks that it isn't there.
9. Only its own agency or a coordinator can change or cancel a booking, apart from the waiting list serving its entry.
10. Only a coordinator can change the stands, the agencies, or who works for which.
11. An agency learns nothing of another's aircraft or entries. It sees only when stands are taken or free.
12. A form that's filled in shows an offer, or says why there's none. If any times within reach work, the nearest are suggested first.
13. Every offer and every suggestion can be saved as shown, unless the book has changed or time has passed since.
14. The forms never save an aircraft with a size that's left over from another type.
15. No entry is left waiting while it could be served, so nobody who came later gets that room.
16. Waiting never costs a booking its stops, and gives an aircraft only what its entry asked for.
17. Closing a stand moves and cancels just what the coordinator was shown, in the same step, or else nothing changes.

## Other rules

### Times and stands
- Times are typed and shown in Greek time, wherever the person is, and in whole minutes. A time that the clocks skip is refused, and one that they repeat means the first. A time in UTC names its day if that isn't the Greek one.
- There's no season, so any day of the year can be booked.
- Each stand's shortest stop applies to full stays too. Raising it doesn't change the stops that are already booked.
- There's no gap between two aircraft on a stand, so one may arrive at the minute that another leaves.
- Of the stands that are free, an aircraft gets the smallest, which keeps the large ones for large aircraft.
- A pair's drop-off begins at the arrival, and its pick-up ends at the departure. They may be on different stands, and leave at least 90 minutes between them, to fly away and come back.

### An aircraft's type and size
- A listed type fills in its size, whether it's picked or typed in full, even over one that was typed first. Retyping the same listed type leaves the size alone. An unlisted type keeps a size that was typed before any type, but going back to edit it clears the size, even for a typo.
- A type stays with its size. If two people change either at once, the later one keeps their own whole aircraft or takes the other's, which the form names. After a reload or Back, one that wasn't saved is quoted, and isn't filled in again.
- A size can be typed with a decimal point or a comma, in any language. One that can't be taken is marked as it's typed, with what to type instead. It's never rounded for the agent, so 19.60 is marked as 19.65 is.

### Offers and suggestions
- An offer holds nothing. Accepting it books the times that were shown, on another stand if need be, or else nothing.
- An agency can't book one registration for two visits that overlap, and the form says so once it has the registration and the agency. If the times are also past, or the stand is too small for a new size, it says that instead. Two agencies can book such visits, since a refusal would tell one about the other's customer.
- When a request or a change gets no offer, other times are suggested, even if the stay was just too short or overlaps the aircraft's other visit. Times that are past, out of order, not whole minutes, skipped by the clocks or over 30 days apart get none.
- Times work if asking for them would get an offer. The arrival and the departure may each move, in steps of 15 minutes, up to four hours either way. Once a visit has begun, and the agent has left its arrival alone, only the departure moves.
- The nearest times move the fewest minutes, adding the arrival's move to the departure's. Ties go to a full stay, then to the smaller move of the arrival, then the earlier arrival, then the earlier departure.
- Up to three others follow the nearest, nearer ones first. Each end can go earlier or later, and the nearest in each of those four ways is shown, so both sides of what's in the way are. An end that doesn't move counts as going either way.
- A move is measured in time that really passes, even when the clocks change. The second of two hours that they show alike is never suggested, since it can't be typed.

### Changing and canceling
- Changing a booking's times, or its aircraft's size before the arrival, gets a new offer, and the booking keeps what it has unless that's accepted. A late flight can be given a new arrival.
- Once a visit has begun, a new departure keeps the aircraft on the stand that it's on, or gives it a new pick-up if it's away. A pick-up that has begun can be stretched for as long as its stand is free.
- Once a visit has begun, and its arrival is left alone, a new size gets the first of these that applies. A stop that's over stays as it was, whatever the size.
  - If a stop is under way on a stand that's too small, the change is refused, and nothing is suggested. A coordinator has to move the aircraft first.
  - If the departure is the same, and every stop that isn't over is on a stand that's large enough, the stops stay as they are, even if a stand's shortest stop has since been raised.
  - Otherwise it gets what a new departure would get for that size, or else the nearest departures that work.
- A new note, type or waiting airport doesn't stop someone who hasn't seen it from converting, moving or canceling.
- Each stop that rule 8 protects has its own box, which names the stand and starts unticked. Even a coordinator has to tick it. The server goes by its own clock, and a tick for another stand doesn't count. No other box is shown, so a pick-up that a closure moves during its drop-off needs none.

### Closing a stand
- A stop is in a closure's way if it's on that stand, overlaps the closure and isn't over. A closure with none is saved at once. Otherwise the coordinator is shown what would become of each booking, and nothing is saved until they confirm.
- The bookings are taken one at a time, in the order in which their first stops in the way begin. Room that one gives up can go to a later one, and the waiting list is only served once the stand is closed.
- Each stop in the way moves to the smallest other stand that it could be moved to by hand, even if it's under way. If any can't, the whole booking is canceled with the closure's reason, and none of its stops moves.
- Confirming saves nothing, and shows the list afresh and unticked, if its bookings or their registrations, stops or fates have changed, even if nothing is in the way any longer. So it does if a stop that would be moved or canceled has begun or ended.
- Each booking gets one line in its history, even if both of its stops move.

### The waiting list
- An entry is for exact times, and reserves nothing. It's a request that's offered no full stay, a booked pair that waits for its full stay, or a booking that waits for other times with the size that it has. A booking waits only if someone asks.
- A request, or a booking that waits for other times, can agree to a pair by naming where the aircraft would wait. That's a field of its own, which starts blank, so an airport that's elsewhere on the form isn't taken for agreement.
- A booking has one waiting entry at most, and can have another once that has ended. Joining from the change form saves nothing else on that form.
- Joining is refused, saying why, if the entry would already have lapsed, if its times overlap the aircraft's other visit, or if asking would be refused even with every stand in use free and open.
- The list is served in the same step as whatever opens room, and as a new entry. The oldest entry that can be served gets what asking would then be offered, if that's a full stay or it agreed to a pair. That repeats, from the oldest, until none can be served. What's left goes to whoever takes it first.
- An entry that can't be served keeps its place, and holds up nobody. One that overlaps its aircraft's other visit is passed over while it does, and shows why. A booking's entry goes by the registration that the booking has now.
- A served request becomes a booking. A served booking swaps its stops, and keeps its flight's details, except that a new pair waits where the entry said. An entry that's given a pair goes on waiting for that full stay, in the same place.
- A change that's offered a pair gets that pair, even if serving the list then opens a full stay in the same step. It can be converted.
- An entry ends when it gets its full stay, when its agency or a coordinator withdraws it, or when someone cancels its booking or gives that new times or a new size. A move, a conversion or new flight details don't end it.
- An entry lapses two hours before its arrival, or its booking's arrival if that's earlier. Once it has been given a pair, those are the same.
- Withdrawing leaves the booking as it is. It's refused if the entry has ended, or has been given a pair since the person saw it.
- The history says that stops came from the waiting list, and who made the entry. Neither it nor the mail names whoever freed the room.

### Mail
- Each time an entry is served, its agency's agents are each mailed the registration, the stops and a link to the booking. So they are when a closure cancels a booking, with the stops that it had and the reason. That leaves out coordinators, anyone who is disabled or hasn't accepted their invitation, and anyone who leaves before the mail can be sent.
- Such mail undoes nothing if it fails. Whatever the relay answers, it's tried for three days from its first try, and holds up no other agent's.

### People and screens
- Someone who's made an agent again, after being a coordinator, is back in the agency that they had.
- "Still to arrive today" counts visits that haven't begun, and not aircraft that are coming back for a pick-up.
- A departure at midnight is listed with the movements of the day that it ends.
- The Waiting list screen has the oldest entries first, and lists the ended ones apart. A booking's page shows its latest entry, even one that has ended.
- Days are shown without their year, except in the apron's heading and in the forms.
- A history, an entry and a stand's name can be read in full on a screen that's 390 px wide or wider. Only a bar on the chart cuts its words short.
