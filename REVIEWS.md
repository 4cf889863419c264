# Reviews

## 9 January 2027, after closing a stand in one step

### What I tried
- **The built server,** with six agents' and two coordinators' clients acting at once, killed three times. They booked, changed, converted, canceled, moved, waited and closed stands over the night that the clocks go back. No call failed with a 500, no confirmed booking was lost, each history ended with its booking's stops, and no stand was shared, too small or closed under an aircraft.
- **Size:** 6,000 bookings on one stand, and 1,700 entries. Moving 4,352 by a closure took 3.3 s, and a cancellation 0.2 s. A closure over all 6,000 is refused as too large, as README.md says.
- **The page:** two agents in one change form, a booking served while its form was open, reloading and going back in mid-form, odd sizes in English and Greek browsers, and odd addresses.
- Greek and markup in names and reasons, closures at the ends of the calendar, and the gaps that README.md and NOTES.md name.

I found two bugs, both in the request and change forms, and none in the server.

### Bugs
**1. "Keep mine" can save one aircraft with another's wingspan, on a stand that's too narrow.**
- *Input.* Stand 1 takes 20 × 25 m, and stand 2 takes 30 × 30 m. A Dassault Falcon 7X (26.3 × 23.4 m) is booked on stand 2. Ann opens Change and types "Dassault Falcon 8X", so her form shows 26.3 × 24.5 m. Before she saves, a colleague changes the booking to "Embraer Phenom 300". Ann presses "Change to this full stay", is told of the conflict, presses both "Keep mine" buttons, and saves.
- *Right answer.* A Falcon 8X of 26.3 × 24.5 m, on stand 2. She kept her own answer wherever she was asked, a listed type fills in its size (NOTES.md), and an aircraft gets only a stand that's large enough (SPEC.md).
- *What it did.* It saved "Dassault Falcon 8X · 16.0 × 24.5 m" on stand 1, which is 6.3 m too narrow. Her wingspan had become the Phenom's. That field was marked "This changed while you were editing", but it had no "Keep mine".

**2. A size such as 19.65 leaves the form with no offer, no button and no reason.**
- *Input.* Fill in every field of "Request a stand", with a wingspan of `19.65` or `19.60`, or of `19,6` in an English browser. Makers commonly give sizes to two decimals, and any type that isn't listed has to be typed in.
- *Right answer.* An offer, or else a message that says what's wrong with the size. The stand's form says "Enter a plain number such as 1.5, with at most 1 decimal place."
- *What it did.* It went on saying "Enter the aircraft's size and its times, and you'll see what's free." No field was marked, even after Tab or Enter, and there was nothing to press. In the change form, `28.65` takes away the Save button in the same way.

### For the owner to decide
These follow from README.md or NOTES.md, so they aren't counted as bugs. I saw each one. The stands are the ticket's.
1. **A closure next week gives away a parked aircraft's stand today.** SX-A is on stand 2 from Tuesday to next Monday. On Tuesday at 12:00, close stand 2 for next Monday. The list says only "Full stay moves to stand 3", with no warning that it's parked, no box and no mail. Another agency then booked stand 2 for 12:30 that day, though nobody had been told to tow SX-A.
2. **Replacing one unlisted type with another keeps the old size.** Change a "Cessna Citation M2" of 14.3 × 13.0 m to "Airbus A320", and Save keeps that size and its 16 m stand. Only leaving a listed type clears the size.
3. **A closure can cancel the pick-up of passengers who have already landed, over one minute.** SX-A's drop-off was on Tuesday, and its pick-up is on Wednesday 17:00–18:00. With no other stand free, a closure from 17:59 cancels it, and the list doesn't say that the visit has begun. The drop-off that took place also disappears from Tuesday's movements.
4. **A parked aircraft can't move to a stand that was used earlier in its stay.** SX-A has been on stand 2 since Tuesday 10:00, and stand 3 has been empty since 11:00 that day. On Wednesday, a closure offers only to cancel SX-A, by ticking that it isn't there. See the open question in NOTES.md.
5. **A closure's confirmation hides a mistyped year.** 4 March 2027 to 4 March 2028 is shown as "Thu 4 Mar, 08:00 – Sat 4 Mar, 20:00", and what it cancels can't be brought back.
6. **Canceling can book the same flight again.** Join the list twice for one flight, and cancel the booking that the first entry gets. The second is served at once.
7. **Converting doesn't end a wait for other times.** A pair that agreed to a pair at other times was converted to a full stay, and the list later swapped that for the two short stops.
8. **Two rules disagree about a late pick-up.** A pick-up of 17:00–18:00 is under way, its stand's shortest stop has since been raised to 90 minutes, and the stand is free until 18:20. Leaving at 18:15 is refused with "there's no room". NOTES.md says that it can be stretched while the stand is free, and rule 6 says that it can't be that short.

## 9 January 2027, a second look

### What I tried
I kept to what the review above didn't try. The code hasn't changed since, so its two bugs are still open.
- **Mail,** from the built server to a relay that refused some recipients in seven ways. Also Greek addresses, a closure that sent 250 mails, and a simulated outage of 70 hours.
- **Saved data:** starting on the data of two earlier versions, closing a stand on a full disk, a journal cut short, and a second server on the same folder. Nothing was lost without warning.
- **Accounts:** inviting an address twice, joining when invited, a coordinator acting on an invited admin, and an agent who is moved or disabled with a booking open.
- **The page:** on a phone, in other time zones, typed by key in Chromium over a slow connection, and printed with 1,212 movements. Also searching, double presses, withdrawing an entry as it's served, and random steps from eight screens.

I couldn't try a backup, since `stet deploy docker` needs a tool that wasn't installed.

I found three bugs. None gives an aircraft the wrong stand or loses a booking.

### Bugs
**1. Some mail is dropped after one try, so an agent never hears that a closure canceled their booking.**
- *Input.* Confirm a closure that cancels a booking. The relay answers one agent's address with `552 5.2.2 Mailbox full`, and 20 seconds later would accept it.
- *Right answer.* The mail is sent again, and arrives. NOTES.md says "Mail that fails undoes nothing, and is tried for three days."
- *What it did.* It logged "gave up on … after 1 tries", and hadn't tried again 13 minutes later. It did the same for `550 Sender rate limit exceeded, try later` and `550 relay not permitted`, which would affect every agent. Mail that was refused with `452 4.2.2`, `550 5.4.5` or `554 5.7.1` arrived within seven minutes.

**2. A cancellation's reason is cut off at one line, and the rest can't be read.**
- *Input.* As a coordinator, cancel a booking with the reason "Crew out of hours. Please rebook for Saturday 09:00". Open its page on a phone that's 390 px wide.
- *Right answer.* The whole reason. The form takes 500 characters, and canceling by hand sends no mail, so the history is the only place where the agency can read it.
- *What it did.* It showed "Crew out of hours. Please rebook for S…". Pressing it or hovering shows no more. A window of 1,280 px cuts a reason off at about 170 characters. These are cut off on the phone too:
  - The tick, as "Admin confirmed that the aircraft was …", which loses the "not" and the stand.
  - The departure in the history's lines, and an entry's "Lapses on …" on its booking's page.
  - Long stand names on the apron's chart. "Apron North1", "Apron North2" and "Apron North3" all read "Apron".

**3. Searching for SX-ABC doesn't find a booking that was typed as SXABC.**
- *Input.* Book `SXABC`, as a flight plan writes it. Type `SX-ABC` in "Search bookings".
- *Right answer.* That booking. The book takes the two for one aircraft: asking for `SX-ABC` at those times is told "This aircraft already has a booking", and searching for `dcawm` finds `D-CAWM`.
- *What it did.* "No results".

### For the owner to decide
These follow from NOTES.md, so they aren't counted as bugs. I saw each one. Stand 2 is the only one that fits.
1. **An agent who takes a pair while waiting loses the full stay to someone who asked later.** SX-A waits for Tuesday 10:00 to Thursday 18:00, and then SX-C waits for Wednesday 09:00–13:00. SX-A's agent asks again for the same times, and accepts the pair as a stopgap. When the stand is freed, SX-A's entry is passed over because of that very pair, and SX-C is booked.
2. **Removing a closure takes one press, with no question, and can't be undone.** A closure can't be edited, so a coordinator who wants to shorten one may well remove it first. The waiting list booked the stand at once, and the shorter closure then had to cancel that flight. Adding the new closure first would avoid this, but nothing says so.
3. **A closure ends a booking's wait for times that the closure doesn't touch.** SX-A has Wednesday, and waits for the next Tuesday. Closing the stand on Wednesday cancels the booking and ends its entry. Neither the coordinator's list nor the mail says that it has lost its place.
